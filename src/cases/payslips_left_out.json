{
  "employee": {
    "born": "1975-04-10",
    "last_day": "2026-12-31",
    "periods": [{"from": "2016-01-04"}],
    "pay": {
      "payslips": [
        {"from": "2027-01-01", "to": "2027-01-31", "variable": 9000},
        {"from": "2026-12-19", "to": "2026-12-31"},
        {"from": "2026-12-10", "to": "2026-12-10", "variable": 75},
        {"from": "2026-11-01", "to": "2026-11-30", "variable": 1000},
        {"from": "2026-10-01", "to": "2026-10-31", "variable": 4000},
        {"from": "2026-03-02", "to": "2026-03-02", "variable": 50}
      ],
      "leave": [
        {"from": "2026-03-02", "to": "2026-03-02"},
        {"from": "2026-10-05", "to": "2026-10-11"}
      ],
      "bonuses": [{"from": "2015-01-01", "to": "2015-12-31", "amount": 800}]
    }
  },
  "statutory": {"averaging_weeks": 3, "severance": {"bands": [{"from_age": 0, "weeks": 1}]}},
  "tax": {"exempt_limit": 30000}
}
