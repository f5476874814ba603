{
  "employee": {
    "born": "1980-06-15",
    "last_day": "2026-12-31",
    "periods": [{"from": "2016-06-01"}],
    "pay": {"weekly_salary": 500}
  },
  "statutory": {"averaging_weeks": 12, "severance": {"bands": [{"from_age": 0, "weeks": 1}]}},
  "tax": {"exempt_limit": 30000},
  "employer": {
    "averaging_weeks": 12,
    "severance": {"bands": [{"from_age": 0, "weeks": 2}]},
    "notice": {"min_weeks": 4}
  },
  "package_limit": 4000
}
