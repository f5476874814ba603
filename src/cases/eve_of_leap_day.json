{
  "employee": {
    "born": "1983-03-01",
    "last_day": "2028-02-28",
    "periods": [{"from": "2020-06-01"}],
    "pay": {"weekly_salary": 500}
  },
  "statutory": {
    "averaging_weeks": 12,
    "severance": {"bands": [{"from_age": 0, "weeks": 1}, {"from_age": 41, "weeks": 1.5}]}
  },
  "tax": {"exempt_limit": 30000}
}
