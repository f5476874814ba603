Severance offer: born 1980-06-15, last day 2026-12-31

STATUTORY FORMULA
Continuous service
  Employed since 2016-06-01, overlaps counted once         3,866 days
  Whole years from 2016-06-01                                10 years
A week's pay
  Salary                                                       500.00
  Total                                                        500.00
Severance
  Aged 36 to 45, from 2017-01-01: 10 years x 1 week          10 weeks
  10 weeks x 500.00                                          5,000.00
Notice pay
  Due: a fixed period                                         0 weeks
  Worked                                                      0 weeks
  0 weeks x 500.00                                               0.00
Unused leave
  0 days / 5 a week x 500.00                                     0.00

EMPLOYER'S FORMULA
Continuous service
  Employed since 2016-06-01, overlaps counted once         3,866 days
  Whole years from 2016-06-01                                10 years
A week's pay
  Salary                                                       500.00
  Total                                                        500.00
Severance
  Aged 36 to 45, from 2017-01-01: 10 years x 2 weeks         20 weeks
  20 weeks x 500.00                                         10,000.00
Notice pay
  Due: a fixed period                                         4 weeks
  Worked                                                      0 weeks
  4 weeks x 500.00                                           2,000.00
Unused leave
  0 days / 5 a week x 500.00                                     0.00

OFFER
  Severance, by the employer's formula                      10,000.00
    Less, for the package limit of 4,000.00                 -5,000.00
  Notice pay, by the employer's formula                      2,000.00
    Less, for the package limit of 4,000.00                 -2,000.00
  Unused leave, by the statutory formula                         0.00
Package                                                      5,000.00
  Exempt: severance up to 30,000.00                          5,000.00
  Taxable                                                        0.00
Over the limit of 4,000.00, to meet the statutory formula    1,000.00
