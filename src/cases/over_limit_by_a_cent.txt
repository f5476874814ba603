Severance offer: born 1980-06-15, last day 2026-12-31

STATUTORY FORMULA
Continuous service
  Employed since 2016-06-01, overlaps counted once         3,856 days
  Short breaks, not counted as service                        10 days
  Whole years from 2016-06-11                                10 years
A week's pay
  Salary                                                       500.00
  Bonuses, under this formula                                left out
  Total                                                        500.00
Severance
  Capped at the latest                                        7 years
  Aged 39 to 40, from 2019-12-22: 2 years x 1 week            2 weeks
  Aged 41 to 45, from 2021-12-22: 5 years x 1.5 weeks       7.5 weeks
  9.5 weeks x 500.00                                         4,750.00
Notice pay
  Due: a fixed period                                         0 weeks
  Worked                                                      0 weeks
  0 weeks x 500.00                                               0.00
Unused leave
  0 days / 5 a week x 500.00                                     0.00

OFFER
  Severance, by the statutory formula                        4,750.00
  Notice pay, by the statutory formula                           0.00
  Unused leave, by the statutory formula                         0.00
Package                                                      4,750.00
  Exempt: severance up to 30,000.00                          4,750.00
  Taxable                                                        0.00
Over the limit of 4,749.99, to meet the statutory formula        0.01
