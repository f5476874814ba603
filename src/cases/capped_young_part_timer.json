{
  "employee": {
    "born": "2000-06-15",
    "last_day": "2026-12-31",
    "periods": [{"from": "2016-06-01"}],
    "pay": {"weekly_salary": 500},
    "notice_weeks_worked": 6,
    "unused_leave_days": 3,
    "days_per_week": 2.5
  },
  "statutory": {
    "averaging_weeks": 12,
    "severance": {
      "bands": [{"from_age": 18, "weeks": 1}, {"from_age": 22, "weeks": 2}],
      "max_amount": 5500
    },
    "notice": {"min_weeks": 4}
  },
  "tax": {"exempt_limit": 30000, "exempt_items": []}
}
