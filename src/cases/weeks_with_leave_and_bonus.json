{
  "employee": {
    "born": "1975-04-10",
    "last_day": "2026-12-27",
    "periods": [{"from": "2016-01-04"}],
    "pay": {
      "weekly_salary": 300,
      "payslips": [],
      "weeks": [
        {"ending": "2026-11-22", "variable": 500},
        {"ending": "2026-11-29", "variable": 620},
        {"ending": "2026-12-06", "variable": 480},
        {"ending": "2026-12-13", "variable": 0},
        {"ending": "2026-12-20", "variable": 400, "is_leave": true},
        {"ending": "2026-12-27", "variable": 650.01}
      ],
      "leave": [{"from": "2026-12-06", "to": "2026-12-14"}],
      "bonuses": [{"from": "2026-10-01", "to": "2026-12-27", "amount": 790}]
    }
  },
  "statutory": {"averaging_weeks": 4, "severance": {"bands": [{"from_age": 0, "weeks": 1}]}},
  "tax": {"exempt_limit": 30000}
}
