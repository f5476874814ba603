{
  "employee": {
    "born": "1980-06-15",
    "last_day": "2027-01-28",
    "periods": [{"from": "2016-06-01"}],
    "pay": {
      "weekly_salary": 500,
      "payslips": [{"from": "2027-01-22", "to": "2027-02-04", "variable": 600}],
      "bonuses": [{"from": "2027-01-01", "to": "2028-01-06", "amount": 400}]
    }
  },
  "statutory": {"averaging_weeks": 12, "severance": {"bands": [{"from_age": 0, "weeks": 1}]}},
  "tax": {"exempt_limit": 30000}
}
