{
  "employee": {
    "born": "1975-04-10",
    "last_day": "2026-12-31",
    "periods": [{"from": "2016-01-04"}],
    "pay": {
      "monthly_salary": 3380,
      "bonuses": [{"from": "2026-10-10", "to": "2026-12-31", "amount": 1000}]
    }
  },
  "statutory": {
    "averaging_weeks": 12,
    "severance": {"bands": [{"from_age": 0, "weeks": 1}]},
    "counts_bonuses": false
  },
  "tax": {"exempt_limit": 30000}
}
