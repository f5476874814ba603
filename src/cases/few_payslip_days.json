{
  "employee": {
    "born": "1980-06-15",
    "last_day": "2027-01-01",
    "periods": [{"from": "2016-06-01"}],
    "pay": {
      "weekly_salary": 500,
      "payslips": [{"from": "2027-01-01", "to": "2027-01-31", "variable": 2600}]
    }
  },
  "statutory": {"averaging_weeks": 12, "severance": {"bands": [{"from_age": 0, "weeks": 1}]}},
  "tax": {"exempt_limit": 30000}
}
