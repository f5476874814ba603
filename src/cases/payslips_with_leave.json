{
  "employee": {
    "born": "1975-04-10",
    "last_day": "2026-12-15",
    "periods": [{"from": "2016-01-04", "to": "2026-10-09"}, {"from": "2026-10-19"}],
    "pay": {
      "monthly_salary": 2000,
      "weeks": [],
      "payslips": [
        {"from": "2026-12-01", "to": "2026-12-31", "variable": 1300},
        {"from": "2026-10-01", "to": "2026-10-31", "variable": 2000},
        {"from": "2026-11-15", "to": "2026-11-30", "variable": 1100},
        {"from": "2026-11-01", "to": "2026-11-14", "variable": 800},
        {"from": "2026-09-01", "to": "2026-09-30", "variable": 3000}
      ],
      "leave": [
        {"from": "2026-11-12", "to": "2026-11-19"},
        {"from": "2026-11-09", "to": "2026-11-15"},
        {"from": "2026-10-08", "to": "2026-10-12"},
        {"from": "2026-12-14", "to": "2027-01-03"}
      ]
    }
  },
  "statutory": {
    "averaging_weeks": 4,
    "severance": {"bands": [{"from_age": 0, "weeks": 1}]},
    "breaks": {"longest_days": 30, "counts_as_service": true}
  },
  "employer": {
    "averaging_weeks": 10,
    "severance": {"bands": [{"from_age": 0, "weeks": 2}]},
    "breaks": {"longest_days": 30, "counts_as_service": true}
  },
  "tax": {"exempt_limit": 30000}
}
