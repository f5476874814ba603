Severance offer: born 1975-04-10, last day 2026-12-27

STATUTORY FORMULA
Continuous service
  Employed since 2016-01-04, overlaps counted once     3,997 days
  Short breaks, counted as service                        14 days
  Whole years from 2016-01-04                            10 years
A week's pay
  Salary                                                     0.00
    Variable pay, week ending 2026-11-22                   600.00
    Variable pay, week ending 2026-11-29                   600.00
    Variable pay, week ending 2026-12-20                   600.00
    Variable pay, week ending 2026-12-27                   600.00
    No job in the week ending 2026-12-06                 left out
    No job in the week ending 2026-12-13                 left out
  Average variable pay, 2,400.00 / 4                       600.00
  Total                                                    600.00
Severance
  Aged 41 to 50, from 2016-12-28: 10 years x 1 week      10 weeks
  10 weeks x 600.00                                      6,000.00
Notice pay
  Due: a fixed period                                     0 weeks
  Worked                                                  0 weeks
  0 weeks x 600.00                                           0.00
Unused leave
  0 days / 5 a week x 600.00                                 0.00

OFFER
  Severance, by the statutory formula                    6,000.00
  Notice pay, by the statutory formula                       0.00
  Unused leave, by the statutory formula                     0.00
Package                                                  6,000.00
  Exempt: severance up to 30,000.00                      6,000.00
  Taxable                                                    0.00
