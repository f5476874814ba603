{
  "employee": {
    "born": "1975-04-10",
    "last_day": "2026-06-30",
    "periods": [{"from": "2016-01-04"}],
    "pay": {
      "weekly_salary": 0,
      "annual_salary": 52000,
      "leave": [{"from": "2025-08-04", "to": "2025-08-17"}],
      "bonuses": [
        {"from": "2026-04-01", "to": "2026-09-30", "amount": 910},
        {"from": "2025-01-01", "to": "2025-12-31", "amount": 6000},
        {"from": "2026-07-01", "to": "2026-09-22", "amount": 250},
        {"from": "2025-01-01", "to": "2025-03-31", "amount": 1200.5}
      ]
    },
    "unused_leave_days": 2
  },
  "statutory": {
    "averaging_weeks": 12,
    "severance": {"bands": [{"from_age": 0, "weeks": 1}]},
    "notice": {"min_weeks": 4}
  },
  "employer": {
    "averaging_weeks": 12,
    "severance": {"bands": [{"from_age": 0, "weeks": 1.1}]},
    "counts_bonuses": false
  },
  "tax": {"exempt_limit": 30000}
}
