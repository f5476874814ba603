Severance offer: born 1975-04-10, last day 2026-12-27

STATUTORY FORMULA
Continuous service
  Employed since 2016-01-04, overlaps counted once     4,011 days
  Whole years from 2016-01-04                            10 years
A week's pay
  Salary                                                   300.00
    Variable pay, week ending 2026-11-22                   500.00
    Variable pay, week ending 2026-11-29                   620.00
    Variable pay, week ending 2026-12-27                   650.01
    Leave left out                                        3 weeks
    Supplied: only 3 of 4 working weeks
  Average variable pay, 1,770.01 / 3                       590.01
    Bonus 2026-10-01 to 2026-12-27                         790.00
  Average bonus, 790.00 x 7 / 73 days                       75.76
  Total                                                    965.77
Severance
  Aged 41 to 50, from 2016-12-28: 10 years x 1 week      10 weeks
  10 weeks x 965.77                                      9,657.70
Notice pay
  Due: a fixed period                                     0 weeks
  Worked                                                  0 weeks
  0 weeks x 965.77                                           0.00
Unused leave
  0 days / 5 a week x 965.77                                 0.00

OFFER
  Severance, by the statutory formula                    9,657.70
  Notice pay, by the statutory formula                       0.00
  Unused leave, by the statutory formula                     0.00
Package                                                  9,657.70
  Exempt: severance up to 30,000.00                      9,657.70
  Taxable                                                    0.00
