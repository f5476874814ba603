Severance offer: born 1988-02-10, last day 2026-12-31

STATUTORY FORMULA
Continuous service
  Employed since 2025-07-01, overlaps counted once      549 days
  Whole years from 2025-07-01                             1 year
A week's pay
  Salary, 104,000.00 a year / 52                        2,000.00
  Total                                                 2,000.00
Severance
  Needs 2 years of service                                  0.00
Notice pay
  Due: 1 year x 1 week                                    1 week
  Worked                                                 0 weeks
  1 week x 2,000.00                                     2,000.00
Unused leave
  5 days / 5 a week x 2,000.00                          2,000.00

EMPLOYER'S FORMULA
Continuous service
  Employed since 2025-07-01, overlaps counted once      549 days
  Whole years from 2025-07-01                             1 year
A week's pay
  Salary, 104,000.00 a year / 52                        2,000.00
  Total                                                 2,000.00
Severance
  Aged 37, from 2026-01-01: 1 year x 4 weeks             4 weeks
  4 weeks x 2,000.00                                    8,000.00
Notice pay
  Due: a fixed period                                   12 weeks
  Worked                                                 0 weeks
  12 weeks x 2,000.00                                  24,000.00
Unused leave
  5 days / 5 a week x 2,000.00                          2,000.00

OFFER
  Severance, by the employer's formula                  8,000.00
    Less, for the package limit of 25,000.00           -8,000.00
  Notice pay, by the employer's formula                24,000.00
    Less, for the package limit of 25,000.00           -1,000.00
  Unused leave, by the statutory formula                2,000.00
Package                                                25,000.00
  Exempt: severance up to 30,000.00                         0.00
  Taxable                                              25,000.00
