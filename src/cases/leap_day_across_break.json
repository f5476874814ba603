{
  "employee": {
    "born": "1984-02-29",
    "last_day": "2028-02-28",
    "periods": [{"from": "2023-01-02", "to": "2027-06-30"}, {"from": "2027-07-02"}],
    "pay": {"weekly_salary": 500}
  },
  "statutory": {
    "averaging_weeks": 12,
    "severance": {
      "bands": [
        {"from_age": 0, "weeks": 1},
        {"from_age": 40, "weeks": 1.5},
        {"from_age": 41, "weeks": 2}
      ]
    },
    "breaks": {"longest_days": 1}
  },
  "tax": {"exempt_limit": 30000}
}
