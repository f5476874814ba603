Severance offer: born 1984-02-29, last day 2028-02-28

STATUTORY FORMULA
Continuous service
  Employed since 2023-01-02, overlaps counted once     1,883 days
  Short breaks, not counted as service                      1 day
  Whole years from 2023-01-03                             5 years
A week's pay
  Salary                                                   500.00
  Total                                                    500.00
Severance
  Aged 38, from 2023-02-28: 1 year x 1 week                1 week
  Aged 40, from 2024-02-29: 2 years x 1.5 weeks           3 weeks
  Aged 41 to 42, from 2026-02-28: 2 years x 2 weeks       4 weeks
  8 weeks x 500.00                                       4,000.00
Notice pay
  Due: a fixed period                                     0 weeks
  Worked                                                  0 weeks
  0 weeks x 500.00                                           0.00
Unused leave
  0 days / 5 a week x 500.00                                 0.00

OFFER
  Severance, by the statutory formula                    4,000.00
  Notice pay, by the statutory formula                       0.00
  Unused leave, by the statutory formula                     0.00
Package                                                  4,000.00
  Exempt: severance up to 30,000.00                      4,000.00
  Taxable                                                    0.00
