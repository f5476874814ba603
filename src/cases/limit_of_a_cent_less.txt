Severance offer: born 1970-09-01, last day 2026-12-31

STATUTORY FORMULA
Continuous service
  Employed since 2016-10-03, overlaps counted once     3,742 days
  Whole years from 2016-10-03                            10 years
A week's pay
  Salary, 6,500.00 a month x 12 / 52                     1,500.00
  Total                                                  1,500.00
Severance
  Aged 46 to 55, from 2017-01-01: 10 years x 1 week      10 weeks
  A week's pay capped at                                   700.00
  10 weeks x 700.00                                      7,000.00
Notice pay
  Due: 10 years x 1 week                                 10 weeks
  Worked                                                  2 weeks
  8 weeks x 1,500.00                                    12,000.00
Unused leave
  0 days / 5 a week x 1,500.00                               0.00

EMPLOYER'S FORMULA
Continuous service
  Employed since 2016-10-03, overlaps counted once     3,742 days
  Whole years from 2016-10-03                            10 years
A week's pay
  Salary, 6,500.00 a month x 12 / 52                     1,500.00
  Total                                                  1,500.00
Severance
  Aged 46 to 55, from 2017-01-01: 10 years x 3 weeks     30 weeks
  30 weeks x 1,500.00                                   45,000.00
Notice pay
  Due: a fixed period                                     0 weeks
  Worked                                                  2 weeks
  0 weeks x 1,500.00                                         0.00
Unused leave
  0 days / 5 a week x 1,500.00                               0.00

OFFER
  Severance, by the employer's formula                  45,000.00
    Less, for the package limit of 56,999.99                -0.01
  Notice pay, by the statutory formula                  12,000.00
  Unused leave, by the statutory formula                     0.00
Package                                                 56,999.99
  Exempt: severance and notice pay up to 60,000.00      56,999.99
  Taxable                                                    0.00
