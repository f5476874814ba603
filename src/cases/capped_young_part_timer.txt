Severance offer: born 2000-06-15, last day 2026-12-31

STATUTORY FORMULA
Continuous service
  Employed since 2016-06-01, overlaps counted once     3,866 days
  Whole years from 2016-06-01                            10 years
A week's pay
  Salary                                                   500.00
  Total                                                    500.00
Severance
  Aged 16 to 17, from 2017-01-01: 2 years x 0 weeks       0 weeks
  Aged 18 to 21, from 2019-01-01: 4 years x 1 week        4 weeks
  Aged 22 to 25, from 2023-01-01: 4 years x 2 weeks       8 weeks
  12 weeks x 500.00                                      6,000.00
  Capped at                                              5,500.00
Notice pay
  Due: a fixed period                                     4 weeks
  Worked                                                  6 weeks
  0 weeks x 500.00                                           0.00
Unused leave
  3 days / 2.5 a week x 500.00                             600.00

OFFER
  Severance, by the statutory formula                    5,500.00
  Notice pay, by the statutory formula                       0.00
  Unused leave, by the statutory formula                   600.00
Package                                                  6,100.00
  Exempt                                                     0.00
  Taxable                                                6,100.00
