Severance offer: born 1980-06-15, last day 2026-12-31

STATUTORY FORMULA
Continuous service
  Left out: employment through 2010-08-31                730 days
  Break that followed, over the limit of 7 days        1,279 days
  Employed since 2014-03-03, overlaps counted once     4,685 days
  Short breaks, counted as service                         2 days
  Whole years from 2014-03-03                            12 years
A week's pay
  Salary                                                   780.00
    Variable pay, week ending 2026-11-22                    95.50
    Variable pay, week ending 2026-11-29                   140.00
    Variable pay, week ending 2026-12-06                   210.25
    Variable pay, week ending 2026-12-20                   120.00
    Leave left out                                        2 weeks
  Average variable pay, 565.75 / 4                         141.44
  Total                                                    921.44
Severance
  Aged 34 to 40, from 2015-01-01: 7 years x 1 week        7 weeks
  Aged 41 to 45, from 2022-01-01: 5 years x 1.5 weeks   7.5 weeks
  A week's pay capped at                                   700.00
  14.5 weeks x 700.00                                   10,150.00
Notice pay
  Due: 12 years x 1 week, at least 1, at most 12         12 weeks
  Worked                                                  4 weeks
  8 weeks x 921.44                                       7,371.52
Unused leave
  6.5 days / 5 a week x 921.44                           1,197.88

EMPLOYER'S FORMULA
Continuous service
  Left out: employment through 2010-08-31                730 days
  Break that followed, over the limit of 30 days       1,279 days
  Employed since 2014-03-03, overlaps counted once     4,685 days
  Short breaks, not counted as service                     2 days
  Whole years from 2014-03-05                            12 years
A week's pay
  Salary                                                   780.00
    Variable pay, week ending 2026-11-29                   140.00
    Variable pay, week ending 2026-12-06                   210.25
    Variable pay, week ending 2026-12-20                   120.00
    Leave left out                                        2 weeks
  Average variable pay, 470.25 / 3                         156.75
  Total                                                    936.75
Severance
  Aged 34 to 44, from 2014-12-30: 11 years x 3 weeks     33 weeks
  Aged 45, from 2026-01-01: 1 year x 4 weeks              4 weeks
  37 weeks capped at                                     35 weeks
  35 weeks x 936.75                                     32,786.25
Notice pay
  Due: a fixed period                                     8 weeks
  Worked                                                  4 weeks
  4 weeks x 936.75                                       3,747.00
Unused leave
  6.5 days / 5 a week x 936.75                           1,217.78

OFFER
  Severance, by the employer's formula                  32,786.25
  Notice pay, by the statutory formula                   7,371.52
  Unused leave, by the employer's formula                1,217.78
Package                                                 41,375.55
  Exempt: severance up to 30,000.00                     30,000.00
  Taxable                                               11,375.55
