{
  "statutory": {
    "service": {
      "start": "2026-01-01",
      "days_employed": 365,
      "break_days": 0,
      "counted_from": "2026-01-01",
      "years": 1,
      "year_starts": [
        "2026-01-01"
      ]
    },
    "weeks_pay": {
      "salary": 600.00,
      "variable": {
        "weeks": [],
        "total": 600.00,
        "per_week": 150.00
      },
      "amount": 820.00,
      "weeks_without_job": [],
      "leave_weeks": 0,
      "payslips": {
        "shares": [
          {
            "payslip": {
              "from": "2026-11-01",
              "to": "2026-11-30",
              "variable": 900.00
            },
            "earning_days": 30,
            "leave_days": 0,
            "days_taken": 4,
            "amount": 120.00
          },
          {
            "payslip": {
              "from": "2026-12-01",
              "to": "2026-12-31",
              "variable": 480.00
            },
            "earning_days": 24,
            "leave_days": 7,
            "days_taken": 24,
            "amount": 480.00
          }
        ],
        "leave_days": 7,
        "days_wanted": 28,
        "days_taken": 28,
        "total": 600.00,
        "per_week": 150.00
      },
      "bonuses": {
        "entries": [
          {
            "bonus": {
              "from": "2026-10-02",
              "to": "2026-12-31",
              "amount": 840.00
            },
            "is_counted": true
          }
        ],
        "total": 840.00,
        "earning_days": 84,
        "per_week": 70.00
      }
    },
    "severance": {
      "years": [
        {
          "age": 45,
          "weeks": 1.0000
        }
      ],
      "weeks_earned": 1.0000,
      "weeks_paid": 1.0000,
      "weekly_pay": 820.00,
      "amount_earned": 820.00,
      "amount": 820.00
    },
    "notice": {
      "weeks_due": 0.0000,
      "weeks_paid": 0.0000,
      "amount": 0.00
    },
    "leave_pay": 0.00
  },
  "lines": [
    {
      "item": "severance",
      "source": "statutory",
      "amount": 820.00
    },
    {
      "item": "notice",
      "source": "statutory",
      "amount": 0.00
    },
    {
      "item": "leave",
      "source": "statutory",
      "amount": 0.00
    }
  ],
  "total": 820.00,
  "exempt": 820.00,
  "taxable": 0.00
}
