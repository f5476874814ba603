{
  "employee": {
    "born": "1980-06-15",
    "last_day": "2026-12-31",
    "periods": [{"from": "2025-01-01"}],
    "pay": {
      "weekly_salary": 500,
      "weeks": [
        {"ending": "2026-12-13", "variable": 100},
        {"ending": "2026-12-20", "is_leave": true},
        {"ending": "2026-12-27", "variable": 50.01}
      ]
    }
  },
  "statutory": {"averaging_weeks": 12, "severance": {"bands": [{"from_age": 0, "weeks": 1}]}},
  "tax": {"exempt_limit": 30000},
  "package_limit": 1000
}
