{
  "employee": {
    "born": "1988-02-10",
    "last_day": "2026-12-31",
    "periods": [{"from": "2025-07-01"}],
    "pay": {"annual_salary": 104000},
    "unused_leave_days": 5
  },
  "statutory": {
    "averaging_weeks": 12,
    "severance": {"bands": [{"from_age": 0, "weeks": 1}], "minimum_years": 2},
    "notice": {"weeks_per_year": 1}
  },
  "employer": {
    "averaging_weeks": 12,
    "severance": {"bands": [{"from_age": 0, "weeks": 4}]},
    "notice": {"min_weeks": 12}
  },
  "tax": {"exempt_limit": 30000},
  "package_limit": 25000
}
