Severance offer: born 1980-06-15, last day 2027-01-28

STATUTORY FORMULA
Continuous service
  Employed since 2016-06-01, overlaps counted once         3,894 days
  Whole years from 2016-06-01                                10 years
A week's pay
  Salary                                                       500.00
    Payslip 2027-01-22 to 2027-02-04, 600.00 x 7 / 7 days      600.00
    Supplied: only 7 of 84 earning days
  Average variable pay, 600.00 x 7 / 7 days                    600.00
    Bonus 2027-01-01 to 2028-01-06                             400.00
  Average bonus, 400.00 x 7 / 28 days                          100.00
  Total                                                      1,200.00
Severance
  Aged 36 to 45, from 2017-01-29: 10 years x 1 week          10 weeks
  10 weeks x 1,200.00                                       12,000.00
Notice pay
  Due: a fixed period                                         0 weeks
  Worked                                                      0 weeks
  0 weeks x 1,200.00                                             0.00
Unused leave
  0 days / 5 a week x 1,200.00                                   0.00

OFFER
  Severance, by the statutory formula                       12,000.00
  Notice pay, by the statutory formula                           0.00
  Unused leave, by the statutory formula                         0.00
Package                                                     12,000.00
  Exempt: severance up to 30,000.00                         12,000.00
  Taxable                                                        0.00
