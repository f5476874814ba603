{
  "employee": {
    "born": "1980-06-15",
    "last_day": "2026-12-31",
    "periods": [{"from": "2016-06-01"}],
    "pay": {
      "weekly_salary": 500,
      "bonuses": [{"from": "2026-10-02", "to": "2026-12-31", "amount": 1300}]
    },
    "unused_leave_days": 5
  },
  "statutory": {
    "averaging_weeks": 12,
    "severance": {"bands": [{"from_age": 0, "weeks": 1}]},
    "counts_bonuses": false,
    "notice": {"min_weeks": 2}
  },
  "tax": {"exempt_limit": 30000},
  "employer": {
    "averaging_weeks": 12,
    "severance": {"bands": [{"from_age": 0, "weeks": 2}]},
    "notice": {"min_weeks": 4}
  },
  "package_limit": 6540
}
