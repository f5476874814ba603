{
  "employee": {
    "born": "1980-06-15",
    "last_day": "2026-12-31",
    "periods": [{"from": "2016-06-01"}],
    "pay": {
      "weekly_salary": 500,
      "payslips": [
        {"from": "2026-11-01", "to": "2026-12-01"},
        {"from": "2026-12-01", "to": "2026-12-31"}
      ],
      "leave": [{"from": "2026-05-02", "to": "2026-05-01"}]
    }
  },
  "statutory": {"averaging_weeks": 12, "severance": {"bands": [{"from_age": 0, "weeks": 1}]}},
  "tax": {"exempt_limit": 30000}
}
