{
  "employee": {
    "born": "1970-09-01",
    "last_day": "2026-12-31",
    "periods": [{"from": "2016-10-03"}],
    "pay": {"monthly_salary": 6500},
    "notice_weeks_worked": 2
  },
  "statutory": {
    "averaging_weeks": 12,
    "severance": {"bands": [{"from_age": 0, "weeks": 1}], "max_weekly_pay": 700},
    "notice": {"weeks_per_year": 1}
  },
  "employer": {
    "averaging_weeks": 12,
    "severance": {"bands": [{"from_age": 0, "weeks": 3}]}
  },
  "tax": {"exempt_limit": 60000, "exempt_items": ["severance", "notice"]},
  "package_limit": 56999.99
}
