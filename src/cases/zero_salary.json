{
  "employee": {
    "born": "1975-04-10",
    "last_day": "2026-12-27",
    "periods": [{"from": "2016-01-04"}],
    "pay": {"weekly_salary": 0, "weeks": []}
  },
  "statutory": {"averaging_weeks": 4, "severance": {"bands": [{"from_age": 0, "weeks": 1}]}},
  "tax": {"exempt_limit": 30000}
}
