Severance offer: born 1975-04-10, last day 2026-12-31

STATUTORY FORMULA
Continuous service
  Employed since 2016-01-04, overlaps counted once            4,015 days
  Whole years from 2016-01-04                                   10 years
A week's pay
  Salary                                                            0.00
    Payslip 2026-03-02 to 2026-03-02                            left out
    Payslip 2026-11-01 to 2026-11-30, 1,000.00 x 7 / 30 days      233.34
    Payslip 2026-12-10 to 2026-12-10, 75.00 x 1 / 1 day            75.00
    Payslip 2026-12-19 to 2026-12-31, 0.00 x 13 / 13 days           0.00
    Payslip 2027-01-01 to 2027-01-31                            left out
    Leave left out                                                 1 day
  Average variable pay, 308.34 x 7 / 21 days                      102.78
    Bonus 2015-01-01 to 2015-12-31                              left out
  Total                                                           102.78
Severance
  Aged 41 to 50, from 2017-01-01: 10 years x 1 week             10 weeks
  10 weeks x 102.78                                             1,027.80
Notice pay
  Due: a fixed period                                            0 weeks
  Worked                                                         0 weeks
  0 weeks x 102.78                                                  0.00
Unused leave
  0 days / 5 a week x 102.78                                        0.00

OFFER
  Severance, by the statutory formula                           1,027.80
  Notice pay, by the statutory formula                              0.00
  Unused leave, by the statutory formula                            0.00
Package                                                         1,027.80
  Exempt: severance up to 30,000.00                             1,027.80
  Taxable                                                           0.00
