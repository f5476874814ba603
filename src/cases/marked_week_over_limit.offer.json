{
  "statutory": {
    "service": {
      "start": "2025-01-01",
      "days_employed": 730,
      "break_days": 0,
      "counted_from": "2025-01-01",
      "years": 2,
      "year_starts": [
        "2025-01-01",
        "2026-01-01"
      ]
    },
    "weeks_pay": {
      "salary": 500.00,
      "variable": {
        "weeks": [
          {
            "ending": "2026-12-13",
            "variable": 100.00,
            "is_leave": false
          },
          {
            "ending": "2026-12-27",
            "variable": 50.01,
            "is_leave": false
          }
        ],
        "total": 150.01,
        "per_week": 75.01
      },
      "amount": 575.01,
      "weeks_without_job": []
    },
    "severance": {
      "years": [
        {
          "age": 44,
          "weeks": 1.0000
        },
        {
          "age": 45,
          "weeks": 1.0000
        }
      ],
      "weeks_earned": 2.0000,
      "weeks_paid": 2.0000,
      "weekly_pay": 575.01,
      "amount_earned": 1150.02,
      "amount": 1150.02
    },
    "notice": {
      "weeks_due": 0.0000,
      "weeks_paid": 0.0000,
      "amount": 0.00
    },
    "leave_pay": 0.00
  },
  "lines": [
    {
      "item": "severance",
      "source": "statutory",
      "amount": 1150.02
    },
    {
      "item": "notice",
      "source": "statutory",
      "amount": 0.00
    },
    {
      "item": "leave",
      "source": "statutory",
      "amount": 0.00
    }
  ],
  "total": 1150.02,
  "exempt": 1150.02,
  "taxable": 0.00,
  "over_limit": 150.02
}
