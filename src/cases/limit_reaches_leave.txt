Severance offer: born 1980-06-15, last day 2026-12-31

STATUTORY FORMULA
Continuous service
  Employed since 2016-06-01, overlaps counted once     3,866 days
  Whole years from 2016-06-01                            10 years
A week's pay
  Salary                                                   500.00
  Bonuses, under this formula                            left out
  Total                                                    500.00
Severance
  Aged 36 to 45, from 2017-01-01: 10 years x 1 week      10 weeks
  10 weeks x 500.00                                      5,000.00
Notice pay
  Due: a fixed period                                     2 weeks
  Worked                                                  0 weeks
  2 weeks x 500.00                                       1,000.00
Unused leave
  5 days / 5 a week x 500.00                               500.00

EMPLOYER'S FORMULA
Continuous service
  Employed since 2016-06-01, overlaps counted once     3,866 days
  Whole years from 2016-06-01                            10 years
A week's pay
  Salary                                                   500.00
    Bonus 2026-10-02 to 2026-12-31                       1,300.00
  Average bonus, 1,300.00 x 7 / 91 days                    100.00
  Total                                                    600.00
Severance
  Aged 36 to 45, from 2017-01-01: 10 years x 2 weeks     20 weeks
  20 weeks x 600.00                                     12,000.00
Notice pay
  Due: a fixed period                                     4 weeks
  Worked                                                  0 weeks
  4 weeks x 600.00                                       2,400.00
Unused leave
  5 days / 5 a week x 600.00                               600.00

OFFER
  Severance, by the employer's formula                  12,000.00
    Less, for the package limit of 6,540.00             -7,000.00
  Notice pay, by the employer's formula                  2,400.00
    Less, for the package limit of 6,540.00             -1,400.00
  Unused leave, by the employer's formula                  600.00
    Less, for the package limit of 6,540.00                -60.00
Package                                                  6,540.00
  Exempt: severance up to 30,000.00                      5,000.00
  Taxable                                                1,540.00
