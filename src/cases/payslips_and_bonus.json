{
  "employee": {
    "born": "1980-06-15",
    "last_day": "2026-12-31",
    "periods": [{"from": "2026-01-01"}],
    "pay": {
      "monthly_salary": 2600,
      "payslips": [
        {"from": "2026-11-01", "to": "2026-11-30", "variable": 900},
        {"from": "2026-12-01", "to": "2026-12-31", "variable": 480}
      ],
      "leave": [{"from": "2026-12-07", "to": "2026-12-13"}],
      "bonuses": [{"from": "2026-10-02", "to": "2026-12-31", "amount": 840}]
    }
  },
  "statutory": {"averaging_weeks": 4, "severance": {"bands": [{"from_age": 0, "weeks": 1}]}},
  "tax": {"exempt_limit": 30000}
}
