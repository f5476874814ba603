Severance offer: born 1975-04-10, last day 2026-12-27

STATUTORY FORMULA
Continuous service
  Employed since 2005-01-03, overlaps counted once     8,027 days
  Short breaks, counted as service                         2 days
  Whole years from 2005-01-03                            21 years
A week's pay
  Salary                                                   800.00
  Total                                                    800.00
Severance
  Aged 30 to 50, from 2005-12-28: 21 years x 1 week      21 weeks
  21 weeks x 800.00                                     16,800.00
Notice pay
  Due: a fixed period                                     0 weeks
  Worked                                                  0 weeks
  0 weeks x 800.00                                           0.00
Unused leave
  0 days / 5 a week x 800.00                                 0.00

EMPLOYER'S FORMULA
Continuous service
  Left out: employment through 2025-06-27              7,481 days
  Break that followed, over the limit of 0 days            2 days
  Employed since 2025-06-30, overlaps counted once       546 days
  Whole years from 2025-06-30                              1 year
A week's pay
  Salary                                                   800.00
  Total                                                    800.00
Severance
  Aged 50, from 2025-12-28: 1 year x 3 weeks              3 weeks
  3 weeks x 800.00                                       2,400.00
Notice pay
  Due: a fixed period                                     0 weeks
  Worked                                                  0 weeks
  0 weeks x 800.00                                           0.00
Unused leave
  0 days / 5 a week x 800.00                                 0.00

OFFER
  Severance, by the statutory formula                   16,800.00
  Notice pay, by the statutory formula                       0.00
  Unused leave, by the statutory formula                     0.00
Package                                                 16,800.00
  Exempt: severance up to 30,000.00                     16,800.00
  Taxable                                                    0.00
