{
  "employee": {
    "born": "1975-04-10",
    "last_day": "2026-12-27",
    "periods": [
      {"from": "2001-01-01", "to": "2001-12-31"},
      {"from": "2001-07-01", "to": "2002-01-31"},
      {"from": "2019-12-01", "to": "2019-12-29"},
      {"from": "2020-01-01", "to": "2022-03-30"},
      {"from": "2022-04-01"}
    ],
    "pay": {"weekly_salary": 800}
  },
  "statutory": {
    "averaging_weeks": 12,
    "severance": {"bands": [{"from_age": 0, "weeks": 1}]},
    "breaks": {"longest_days": 1}
  },
  "tax": {"exempt_limit": 30000}
}
