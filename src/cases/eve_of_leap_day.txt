Severance offer: born 1983-03-01, last day 2028-02-28

STATUTORY FORMULA
Continuous service
  Employed since 2020-06-01, overlaps counted once     2,829 days
  Whole years from 2020-06-01                             7 years
A week's pay
  Salary                                                   500.00
  Total                                                    500.00
Severance
  Aged 38 to 40, from 2021-03-01: 3 years x 1 week        3 weeks
  Aged 41 to 44, from 2024-03-01: 4 years x 1.5 weeks     6 weeks
  9 weeks x 500.00                                       4,500.00
Notice pay
  Due: a fixed period                                     0 weeks
  Worked                                                  0 weeks
  0 weeks x 500.00                                           0.00
Unused leave
  0 days / 5 a week x 500.00                                 0.00

OFFER
  Severance, by the statutory formula                    4,500.00
  Notice pay, by the statutory formula                       0.00
  Unused leave, by the statutory formula                     0.00
Package                                                  4,500.00
  Exempt: severance up to 30,000.00                      4,500.00
  Taxable                                                    0.00
