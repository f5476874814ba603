Severance offer: born 1975-04-10, last day 2026-12-27

STATUTORY FORMULA
Continuous service
  Employed since 2016-01-04, overlaps counted once     4,011 days
  Whole years from 2016-01-04                            10 years
A week's pay
  Salary                                                   500.00
    Variable pay, week ending 2026-11-29                    80.00
    Variable pay, week ending 2026-12-27                   120.00
    Leave left out                                        3 weeks
  Average variable pay, 200.00 / 2                         100.00
    Bonus 2026-09-28 to 2026-12-27                       1,400.00
  Average bonus, 1,400.00 x 7 / 70 days                    140.00
  Total                                                    740.00
Severance
  Aged 41 to 50, from 2016-12-28: 10 years x 1 week      10 weeks
  10 weeks x 740.00                                      7,400.00
Notice pay
  Due: a fixed period                                     0 weeks
  Worked                                                  0 weeks
  0 weeks x 740.00                                           0.00
Unused leave
  0 days / 5 a week x 740.00                                 0.00

OFFER
  Severance, by the statutory formula                    7,400.00
  Notice pay, by the statutory formula                       0.00
  Unused leave, by the statutory formula                     0.00
Package                                                  7,400.00
  Exempt: severance up to 30,000.00                      7,400.00
  Taxable                                                    0.00
