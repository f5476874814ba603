{
  "employee": {
    "born": "1975-04-10",
    "last_day": "2026-12-31",
    "periods": [{"from": "2016-01-04"}],
    "pay": {
      "annual_salary": 41000,
      "payslips": [
        {"from": "2026-08-01", "to": "2026-08-31", "variable": 3100},
        {"from": "2026-09-01", "to": "2026-09-30", "variable": 2600},
        {"from": "2026-10-01", "to": "2026-10-31", "variable": 2480.5},
        {"from": "2026-11-01", "to": "2026-11-30", "variable": 1400},
        {"from": "2026-12-01", "to": "2026-12-31", "variable": 2750}
      ],
      "leave": [{"from": "2026-11-09", "to": "2026-11-22"}],
      "bonuses": [{"from": "2026-01-01", "to": "2026-12-31", "amount": 5200}]
    },
    "notice_weeks_worked": 4,
    "unused_leave_days": 6.5
  },
  "statutory": {
    "averaging_weeks": 12,
    "severance": {"bands": [{"from_age": 0, "weeks": 1.5}], "max_weekly_pay": 700},
    "counts_bonuses": false,
    "notice": {"weeks_per_year": 1, "max_weeks": 12}
  },
  "employer": {
    "averaging_weeks": 26,
    "severance": {"bands": [{"from_age": 0, "weeks": 2}]},
    "notice": {"min_weeks": 8}
  },
  "tax": {"exempt_limit": 30000}
}
