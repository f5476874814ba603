Severance offer: born 1975-04-10, last day 2026-12-27

STATUTORY FORMULA
Continuous service
  Left out: employment through 2019-12-29                425 days
  Break that followed, over the limit of 1 day             2 days
  Employed since 2020-01-01, overlaps counted once     2,552 days
  Short breaks, not counted as service                      1 day
  Whole years from 2020-01-02                             6 years
A week's pay
  Salary                                                   800.00
  Total                                                    800.00
Severance
  Aged 45 to 50, from 2020-12-27: 6 years x 1 week        6 weeks
  6 weeks x 800.00                                       4,800.00
Notice pay
  Due: a fixed period                                     0 weeks
  Worked                                                  0 weeks
  0 weeks x 800.00                                           0.00
Unused leave
  0 days / 5 a week x 800.00                                 0.00

OFFER
  Severance, by the statutory formula                    4,800.00
  Notice pay, by the statutory formula                       0.00
  Unused leave, by the statutory formula                     0.00
Package                                                  4,800.00
  Exempt: severance up to 30,000.00                      4,800.00
  Taxable                                                    0.00
