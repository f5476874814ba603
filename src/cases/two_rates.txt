Severance offer: born 1980-06-15, last day 2026-12-31

STATUTORY FORMULA
Continuous service
  Employed since 2016-06-01, overlaps counted once     3,866 days
  Whole years from 2016-06-01                            10 years
A week's pay
  Salary                                                   500.00
  Total                                                    500.00
Severance
  Aged 36 to 40, from 2017-01-01: 5 years x 1 week        5 weeks
  Aged 41 to 45, from 2022-01-01: 5 years x 1.5 weeks   7.5 weeks
  12.5 weeks x 500.00                                    6,250.00
Notice pay
  Due: a fixed period                                     0 weeks
  Worked                                                  0 weeks
  0 weeks x 500.00                                           0.00
Unused leave
  0 days / 5 a week x 500.00                                 0.00

OFFER
  Severance, by the statutory formula                    6,250.00
  Notice pay, by the statutory formula                       0.00
  Unused leave, by the statutory formula                     0.00
Package                                                  6,250.00
  Exempt: severance up to 30,000.00                      6,250.00
  Taxable                                                    0.00
