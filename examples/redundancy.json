{
  "employee": {
    "born": "1980-06-15",
    "last_day": "2026-12-31",
    "periods": [
      {"from": "2008-09-01", "to": "2010-08-31"},
      {"from": "2014-03-03", "to": "2019-06-28"},
      {"from": "2019-07-01"},
      {"from": "2021-01-04", "to": "2022-12-23"}
    ],
    "pay": {
      "weekly_salary": 780,
      "weeks": [
        {"ending": "2026-11-22", "variable": 95.50},
        {"ending": "2026-11-29", "variable": 140},
        {"ending": "2026-12-06", "variable": 210.25},
        {"ending": "2026-12-13", "is_leave": true},
        {"ending": "2026-12-20", "variable": 120},
        {"ending": "2026-12-27", "is_leave": true}
      ]
    },
    "notice_weeks_worked": 4,
    "unused_leave_days": 6.5
  },
  "statutory": {
    "averaging_weeks": 4,
    "breaks": {"longest_days": 7, "counts_as_service": true},
    "severance": {
      "bands": [
        {"from_age": 0, "weeks": 0.5},
        {"from_age": 22, "weeks": 1},
        {"from_age": 41, "weeks": 1.5}
      ],
      "minimum_years": 2,
      "max_years": 20,
      "max_weekly_pay": 700
    },
    "notice": {"weeks_per_year": 1, "min_weeks": 1, "max_weeks": 12}
  },
  "employer": {
    "averaging_weeks": 3,
    "breaks": {"longest_days": 30},
    "severance": {
      "bands": [{"from_age": 0, "weeks": 3}, {"from_age": 45, "weeks": 4}],
      "max_weeks": 35
    },
    "notice": {"min_weeks": 8}
  },
  "tax": {"exempt_limit": 30000}
}
