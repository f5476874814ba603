{
  "employee": {
    "born": "1975-04-10",
    "last_day": "2026-12-31",
    "periods": [{"from": "2016-01-04"}],
    "pay": {
      "annual_salary": 41000,
      "payslips": [
        {"from": "2026-12-01", "to": "2026-12-31", "variable": 300},
        {"from": "2027-01-01", "to": "2027-01-31", "variable": 2600}
      ],
      "leave": [{"from": "2026-06-01", "to": "2026-12-31"}]
    }
  },
  "statutory": {"averaging_weeks": 12, "severance": {"bands": [{"from_age": 0, "weeks": 1}]}},
  "tax": {"exempt_limit": 30000}
}
