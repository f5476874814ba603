Severance offer: born 1975-04-10, last day 2026-12-27

STATUTORY FORMULA
Continuous service
  Employed since 2016-01-04, overlaps counted once     3,985 days
  Short breaks, counted as service                        26 days
  Whole years from 2016-01-04                            10 years
A week's pay
  Salary                                                   100.00
    Variable pay, week ending 2026-11-22                   110.00
    Variable pay, week ending 2026-12-13                    90.00
    Variable pay, week ending 2026-12-20                   400.01
    No job in the week ending 2006-12-24                 left out
    No job in the week ending 2026-12-06                 left out
    Leave left out                                         1 week
    Supplied: only 3 of 4 working weeks
  Average variable pay, 600.01 / 3                         200.01
  Total                                                    300.01
Severance
  Aged 41 to 50, from 2016-12-28: 10 years x 1 week      10 weeks
  10 weeks x 300.01                                      3,000.10
Notice pay
  Due: a fixed period                                     0 weeks
  Worked                                                  0 weeks
  0 weeks x 300.01                                           0.00
Unused leave
  3 days / 5 a week x 300.01                               180.01

EMPLOYER'S FORMULA
Continuous service
  Employed since 2016-01-04, overlaps counted once     3,985 days
  Short breaks, counted as service                        26 days
  Whole years from 2016-01-04                            10 years
A week's pay
  Salary                                                   100.00
    Variable pay, week ending 2026-12-13                    90.00
    Variable pay, week ending 2026-12-20                   400.01
    No job in the week ending 2006-12-24                 left out
    No job in the week ending 2026-12-06                 left out
    Leave left out                                         1 week
  Average variable pay, 490.01 / 2                         245.01
  Total                                                    345.01
Severance
  Aged 41 to 50, from 2016-12-28: 10 years x 2 weeks     20 weeks
  20 weeks x 345.01                                      6,900.20
Notice pay
  Due: a fixed period                                     0 weeks
  Worked                                                  0 weeks
  0 weeks x 345.01                                           0.00
Unused leave
  3 days / 5 a week x 345.01                               207.01

OFFER
  Severance, by the employer's formula                   6,900.20
  Notice pay, by the statutory formula                       0.00
  Unused leave, by the employer's formula                  207.01
Package                                                  7,107.21
  Exempt: severance up to 30,000.00                      6,900.20
  Taxable                                                  207.01
