{
  "employee": {
    "born": "1975-04-10",
    "last_day": "2026-12-27",
    "periods": [{"from": "2016-01-04", "to": "2026-11-29"}, {"from": "2026-12-14"}],
    "pay": {
      "weeks": [
        {"ending": "2026-11-22", "variable": 600},
        {"ending": "2026-11-29", "variable": 600},
        {"ending": "2026-12-06", "variable": 0},
        {"ending": "2026-12-13", "variable": 0},
        {"ending": "2026-12-20", "variable": 600},
        {"ending": "2026-12-27", "variable": 600}
      ]
    }
  },
  "statutory": {
    "averaging_weeks": 4,
    "severance": {"bands": [{"from_age": 0, "weeks": 1}]},
    "breaks": {"longest_days": 30, "counts_as_service": true}
  },
  "tax": {"exempt_limit": 30000}
}
