Severance offer: born 1975-04-10, last day 2026-12-31

STATUTORY FORMULA
Continuous service
  Employed since 2016-01-04, overlaps counted once             4,015 days
  Whole years from 2016-01-04                                    10 years
A week's pay
  Salary, 41,000.00 a year / 52                                    788.47
    Payslip 2026-09-01 to 2026-09-30, 2,600.00 x 6 / 30 days       520.00
    Payslip 2026-10-01 to 2026-10-31, 2,480.50 x 31 / 31 days    2,480.50
    Payslip 2026-11-01 to 2026-11-30, 1,400.00 x 16 / 16 days    1,400.00
    Payslip 2026-12-01 to 2026-12-31, 2,750.00 x 31 / 31 days    2,750.00
    Leave left out                                                14 days
  Average variable pay, 7,150.50 x 7 / 84 days                     595.88
  Bonuses, under this formula                                    left out
  Total                                                          1,384.35
Severance
  Aged 41 to 50, from 2017-01-01: 10 years x 1.5 weeks           15 weeks
  A week's pay capped at                                           700.00
  15 weeks x 700.00                                             10,500.00
Notice pay
  Due: 10 years x 1 week, at most 12                             10 weeks
  Worked                                                          4 weeks
  6 weeks x 1,384.35                                             8,306.10
Unused leave
  6.5 days / 5 a week x 1,384.35                                 1,799.66

EMPLOYER'S FORMULA
Continuous service
  Employed since 2016-01-04, overlaps counted once             4,015 days
  Whole years from 2016-01-04                                    10 years
A week's pay
  Salary, 41,000.00 a year / 52                                    788.47
    Payslip 2026-08-01 to 2026-08-31, 3,100.00 x 31 / 31 days    3,100.00
    Payslip 2026-09-01 to 2026-09-30, 2,600.00 x 30 / 30 days    2,600.00
    Payslip 2026-10-01 to 2026-10-31, 2,480.50 x 31 / 31 days    2,480.50
    Payslip 2026-11-01 to 2026-11-30, 1,400.00 x 16 / 16 days    1,400.00
    Payslip 2026-12-01 to 2026-12-31, 2,750.00 x 31 / 31 days    2,750.00
    Leave left out                                                14 days
    Supplied: only 139 of 182 earning days
  Average variable pay, 12,330.50 x 7 / 139 days                   620.97
    Bonus 2026-01-01 to 2026-12-31                               5,200.00
  Average bonus, 5,200.00 x 7 / 351 days                           103.71
  Total                                                          1,513.15
Severance
  Aged 41 to 50, from 2017-01-01: 10 years x 2 weeks             20 weeks
  20 weeks x 1,513.15                                           30,263.00
Notice pay
  Due: a fixed period                                             8 weeks
  Worked                                                          4 weeks
  4 weeks x 1,513.15                                             6,052.60
Unused leave
  6.5 days / 5 a week x 1,513.15                                 1,967.10

OFFER
  Severance, by the employer's formula                          30,263.00
  Notice pay, by the statutory formula                           8,306.10
  Unused leave, by the employer's formula                        1,967.10
Package                                                         40,536.20
  Exempt: severance up to 30,000.00                             30,000.00
  Taxable                                                       10,536.20
