{
  "employee": {
    "born": "1980-06-15",
    "last_day": "2026-12-31",
    "periods": [{"from": "2016-06-01", "to": "2023-06-30"}, {"from": "2023-07-11"}],
    "pay": {
      "weekly_salary": 500,
      "bonuses": [{"from": "2026-12-25", "to": "2027-12-24", "amount": 5200}]
    }
  },
  "statutory": {
    "averaging_weeks": 12,
    "severance": {
      "bands": [{"from_age": 0, "weeks": 1}, {"from_age": 41, "weeks": 1.5}],
      "max_years": 7
    },
    "counts_bonuses": false,
    "breaks": {"longest_days": 14}
  },
  "tax": {"exempt_limit": 30000},
  "package_limit": 4749.99
}
