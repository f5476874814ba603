{
  "employee": {
    "born": "1975-04-10",
    "last_day": "2026-12-27",
    "periods": [{"from": "2005-01-03", "to": "2025-06-27"}, {"from": "2025-06-30"}],
    "pay": {"weekly_salary": 800}
  },
  "statutory": {
    "averaging_weeks": 12,
    "severance": {"bands": [{"from_age": 0, "weeks": 1}]},
    "breaks": {"longest_days": 7, "counts_as_service": true}
  },
  "employer": {"averaging_weeks": 12, "severance": {"bands": [{"from_age": 0, "weeks": 3}]}},
  "tax": {"exempt_limit": 30000}
}
