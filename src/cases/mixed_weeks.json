{
  "employee": {
    "born": "1975-04-10",
    "last_day": "2026-12-27",
    "periods": [{"from": "2016-01-04", "to": "2026-11-16"}, {"from": "2026-12-13"}],
    "pay": {
      "weekly_salary": 100,
      "weeks": [
        {"ending": "2026-12-13", "variable": 90},
        {"ending": "2026-12-06", "variable": 5000},
        {"ending": "2026-11-29", "is_leave": true},
        {"ending": "2026-11-22", "variable": 110},
        {"ending": "2026-12-20", "variable": 400.01},
        {"ending": "2006-12-24", "variable": 900}
      ]
    },
    "unused_leave_days": 3
  },
  "statutory": {
    "averaging_weeks": 4,
    "severance": {"bands": [{"from_age": 0, "weeks": 1}]},
    "breaks": {"longest_days": 30, "counts_as_service": true}
  },
  "employer": {
    "averaging_weeks": 2,
    "severance": {"bands": [{"from_age": 0, "weeks": 2}]},
    "breaks": {"longest_days": 30, "counts_as_service": true}
  },
  "tax": {"exempt_limit": 30000}
}
