{
  "employee": {
    "born": "1980-06-15",
    "last_day": "2026-12-31",
    "periods": [{"from": "2026-12-14"}],
    "pay": {
      "weekly_salary": 500,
      "bonuses": [{"from": "2026-10-01", "to": "2026-12-31", "amount": 200}]
    }
  },
  "statutory": {"averaging_weeks": 12, "severance": {"bands": [{"from_age": 0, "weeks": 1}]}},
  "tax": {"exempt_limit": 30000}
}
