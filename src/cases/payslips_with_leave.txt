Severance offer: born 1975-04-10, last day 2026-12-15

STATUTORY FORMULA
Continuous service
  Employed since 2016-01-04, overlaps counted once             3,990 days
  Short breaks, counted as service                                 9 days
  Whole years from 2016-01-04                                    10 years
A week's pay
  Salary, 2,000.00 a month x 12 / 52                               461.54
    Payslip 2026-11-01 to 2026-11-14, 800.00 x 4 / 8 days          400.00
    Payslip 2026-11-15 to 2026-11-30, 1,100.00 x 11 / 11 days    1,100.00
    Payslip 2026-12-01 to 2026-12-31, 1,300.00 x 13 / 13 days    1,300.00
    Leave left out                                                13 days
  Average variable pay, 2,800.00 x 7 / 28 days                     700.00
  Total                                                          1,161.54
Severance
  Aged 41 to 50, from 2016-12-16: 10 years x 1 week              10 weeks
  10 weeks x 1,161.54                                           11,615.40
Notice pay
  Due: a fixed period                                             0 weeks
  Worked                                                          0 weeks
  0 weeks x 1,161.54                                                 0.00
Unused leave
  0 days / 5 a week x 1,161.54                                       0.00

EMPLOYER'S FORMULA
Continuous service
  Employed since 2016-01-04, overlaps counted once             3,990 days
  Short breaks, counted as service                                 9 days
  Whole years from 2016-01-04                                    10 years
A week's pay
  Salary, 2,000.00 a month x 12 / 52                               461.54
    Payslip 2026-09-01 to 2026-09-30, 3,000.00 x 18 / 30 days    1,800.00
    Payslip 2026-10-01 to 2026-10-31, 2,000.00 x 20 / 20 days    2,000.00
    Payslip 2026-11-01 to 2026-11-14, 800.00 x 8 / 8 days          800.00
    Payslip 2026-11-15 to 2026-11-30, 1,100.00 x 11 / 11 days    1,100.00
    Payslip 2026-12-01 to 2026-12-31, 1,300.00 x 13 / 13 days    1,300.00
    Leave left out                                                15 days
  Average variable pay, 7,000.00 x 7 / 70 days                     700.00
  Total                                                          1,161.54
Severance
  Aged 41 to 50, from 2016-12-16: 10 years x 2 weeks             20 weeks
  20 weeks x 1,161.54                                           23,230.80
Notice pay
  Due: a fixed period                                             0 weeks
  Worked                                                          0 weeks
  0 weeks x 1,161.54                                                 0.00
Unused leave
  0 days / 5 a week x 1,161.54                                       0.00

OFFER
  Severance, by the employer's formula                          23,230.80
  Notice pay, by the statutory formula                               0.00
  Unused leave, by the statutory formula                             0.00
Package                                                         23,230.80
  Exempt: severance up to 30,000.00                             23,230.80
  Taxable                                                            0.00
