{
  "employee": {
    "born": "1975-04-10",
    "last_day": "2026-12-27",
    "periods": [{"from": "2016-01-04"}],
    "pay": {
      "weekly_salary": 500,
      "weeks": [
        {"ending": "2026-11-29", "variable": 80},
        {"ending": "2026-12-06", "is_leave": true},
        {"ending": "2026-12-13", "is_leave": true},
        {"ending": "2026-12-20", "is_leave": true},
        {"ending": "2026-12-27", "variable": 120}
      ],
      "bonuses": [{"from": "2026-09-28", "to": "2026-12-27", "amount": 1400}]
    }
  },
  "statutory": {"averaging_weeks": 2, "severance": {"bands": [{"from_age": 0, "weeks": 1}]}},
  "tax": {"exempt_limit": 30000}
}
