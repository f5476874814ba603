Severance offer: born 1975-04-10, last day 2026-06-30

STATUTORY FORMULA
Continuous service
  Employed since 2016-01-04, overlaps counted once      3,831 days
  Whole years from 2016-01-04                             10 years
A week's pay
  Salary, 52,000.00 a year / 52                           1,000.00
    Bonus 2025-01-01 to 2025-12-31                        6,000.00
    Bonus 2025-01-01 to 2025-03-31                        1,200.50
    Bonus 2026-04-01 to 2026-09-30                          910.00
    Bonus 2026-07-01 to 2026-09-22                        left out
  Average bonus, 8,110.50 x 7 / 442 days                    128.45
  Total                                                   1,128.45
Severance
  Aged 41 to 50, from 2016-07-01: 10 years x 1 week       10 weeks
  10 weeks x 1,128.45                                    11,284.50
Notice pay
  Due: a fixed period                                      4 weeks
  Worked                                                   0 weeks
  4 weeks x 1,128.45                                      4,513.80
Unused leave
  2 days / 5 a week x 1,128.45                              451.38

EMPLOYER'S FORMULA
Continuous service
  Employed since 2016-01-04, overlaps counted once      3,831 days
  Whole years from 2016-01-04                             10 years
A week's pay
  Salary, 52,000.00 a year / 52                           1,000.00
  Bonuses, under this formula                             left out
  Total                                                   1,000.00
Severance
  Aged 41 to 50, from 2016-07-01: 10 years x 1.1 weeks    11 weeks
  11 weeks x 1,000.00                                    11,000.00
Notice pay
  Due: a fixed period                                      0 weeks
  Worked                                                   0 weeks
  0 weeks x 1,000.00                                          0.00
Unused leave
  2 days / 5 a week x 1,000.00                              400.00

OFFER
  Severance, by the statutory formula                    11,284.50
  Notice pay, by the statutory formula                    4,513.80
  Unused leave, by the statutory formula                    451.38
Package                                                  16,249.68
  Exempt: severance up to 30,000.00                      11,284.50
  Taxable                                                 4,965.18
