# Reviews

## 2027-01-07, at af02dde
**No bug found.** The cases for the owner, below, all follow the rules as they're written.

### What was tried
- 20,000 random cases against a separate day-by-day model, with leap days, overlaps, breaks at their
  limit, tied formulas, and package limits within a cent of the full and the statutory package. The
  amounts, the warning and which cases are refused all agreed. The statement's products and averages
  worked out as printed. Repeating periods or leave, giving marked weeks as `leave`, or dropping a
  limit that took nothing, left the statement the same.
- About 90 odd documents: spellings of numbers and dates, nulls, repeated and misspelled names, the
  edge of 64 bits, and a case cut short or given twice. Also wrong options, a full disk, and the
  command piped into itself. Each was read rightly or refused, and none panicked.
- 9,999-year careers with 80,000 periods, pay weeks, payslips, or leave ranges and bonuses. Each
  took under a second, and 80,000 age bands took under four.
- A library caller in another project, with README.md's sample, a limit of 0, and a case and an
  offer written to JSON and read back.

### For the owner to decide
Unless it says otherwise, each case is this one, whose package is 5,000.00, and gives no warning:

    {"employee": {"born": "1980-06-15", "last_day": "2026-12-31",
                  "periods": [{"from": "2016-06-01"}], "pay": {"weekly_salary": 500}},
     "statutory": {"averaging_weeks": 12, "severance": {"bands": [{"from_age": 0, "weeks": 1}]}},
     "tax": {"exempt_limit": 30000}}

1. **A payment with few earning days can multiply the package.** A bonus's 84-day minimum counts
   calendar days, but it's divided by earning days. Should too few of those be refused or flagged?
   - A bonus of 5,200 for all of 2026, with `leave` from 2026-01-02 to 2026-12-31, gives
     **369,000.00**. README.md warns of this one.
   - With no leave and a last day of 2027-01-07, a bonus of 5,200 for all of 2027 gives
     **57,000.00**, where the same bonus for 2026 gives 5,997.30. README.md doesn't warn of this.
   - Nor of a last day of 2027-01-01 with one payslip, of 2,600 for January: **187,000.00**.
2. **Leave can lower average pay, by taking a payment out with it.** SPEC.md says that excluded
   leave weeks never drag it down. You settled that a well-paid leave week is left out. Are these
   wanted too?
   - Give 24 pay weeks of 0 through 2026-12-27, and a bonus of 1,200 for 2026-10-05 to 2026-12-27.
     The package is 6,000.00. With the last 11 weeks marked as leave it's 17,000.00, and with 12
     it's **5,000.00**, since the bonus is then left out.
   - Give 13 pay weeks through 2026-12-27, of which the last paid 6,000 and the rest 0. The package
     is 10,000.00. One day of `leave`, on 2026-12-24, makes it **5,000.00**. Someone with a day of
     leave in every pay week is refused.
3. **A statement that's over its limit doesn't say so** (open in NOTES.md). With an employer's
   formula of 2 weeks a year and 4 weeks' notice, and a limit of 4,000, it twice says "Less, for the
   package limit of 4,000.00", and then "Package 5,000.00". The only warning is on standard error,
   the exit code is 0, and the JSON has no flag.
4. **Short breaks can cost all severance** (settled, and in README.md). One-year contracts from
   2023-02-01 and 2024-03-01, with a last day of 2025-02-28, `longest_days` 31 and `minimum_years`
   2, give 0.00. So does a move from Friday 2026-06-26 to Monday the 29th with no `breaks`.
5. **Part weeks and weekends can lower the average.** Take someone with no salary who earns 100 a
   day. If one of four pay weeks has a single day of employment, a week's pay is 550.00, not 700.00.
   With payslips for 8 weeks of work and 4 of leave, giving the leave as Mondays to Fridays makes it
   612.50. README.md says to include the weekends.
6. **Some likely slips are accepted,** and show only in the statement's working:

   | Input | Package |
   |-|-|
   | three month-end commissions of 2,600 as pay weeks (10,940.90 as payslips) | 31,000.00 |
   | one pay week, of 900, ending 2016-12-25 | 14,000.00 |
   | a bonus of 9,000 for the first quarter of 2005, in a job that service leaves out | 12,000.00 |
   | a bonus of 5,200 for 2026, entered twice | 6,994.60 |
   | `"bands": []` in the statutory formula | 0.00 |

## 2027-01-07, second review, at 8483397
**No bug found.** This one looked where the review above didn't. Its cases for the owner also
follow the rules as they're written.

### What was tried
- The program as it stood after each of three earlier tickets, on 13,000 random cases that later
  tickets weren't meant to change. The amounts and which cases are refused agreed, and for the last
  two, so did the whole statement and the JSON.
- 4,700 random cases, each with one thing changed at a time. With rates that rise by age, the
  package never fell for an older employee, a kinder rule on breaks, a cap removed, a higher limit
  or more pay. Nor did it for a later last day, which was tried without payslips or bonuses.
  Shuffling the lists, splitting a period, moving every date by 1,600 years, or swapping the two
  formulas where there's no limit, left it the same. Adding a bonus could lower it (case 7).
- 1,449 combinations of birth, hiring and last day around February 29, with 2100 and the year 4
  among them. The years of service were right. For the ages, see case 9.
- Each of 59 places in a case, given each of 55 odd values. Also numbers with millions of digits,
  deep nesting, a byte-order mark, UTF-16, and the example cut at every byte. None panicked.
- A case reached through a link, a named pipe or a slow pipe, odd file names, and closed streams.
- A library caller that used each step by itself, read offers saved by the three earlier versions,
  and made 100,000 statements in under two seconds. 200,000 equal periods, or as many equal bonuses
  and leave ranges, took under a second. `stet release --scripts` passes.

### For the owner to decide
Each case changes the 5,000.00 case above, and gives no warning.

7. **One more bonus can lower the package,** and the statutory floor with it. A bonus of 5,200 for
   2026 gives 5,997.30. Add a long-service award of 500 for 2016-06-01 to 2026-05-31, and it's
   **5,103.30**, since both are now spread over 3,866 days. So being paid 500 more costs 894.00.
   README.md gives the formula, but warns only of bonuses that come out high. Should each bonus be
   spread over its own days, or should README.md warn of this?
8. **The statement's ages can't be worked out from the date that it gives.** With 1 week a year, and
   1.5 from age 41, it says "Whole years from 2016-06-01", and then "Aged 36 to 40" and "Aged 41 to
   45", for 6,250.00. But the employee was 35 on that date, and counting from it gives 6,000.00. The
   years are counted back from the last day, so they began on 2017-01-01. NOTES.md says so, but the
   statement doesn't, and the officer has to explain each line. Should it give that date?
9. **An age can be paid twice, and the next one skipped, in unbroken service.** It takes a birthday
   of March 1 and a last day of February 28 in a leap year. With case 8's bands, take someone born
   1983-03-01, employed from 2020-06-01 through 2028-02-28. The statement says "Aged 38 to 40: 4
   years" and "Aged 42 to 44: 3 years", for **4,250.00**. One year is taken to begin on 2024-02-29,
   and the rest on March 1. If all began on March 1, it would be 4,500.00.
10. **Where rates fall with age, `max_years` keeps the worst years.** Give 1 week a year, 0 from age
    65, and `max_years` 10, to someone born 1957-01-01 and employed from 2002-01-01. A last day of
    2021-12-31 gives 5,000.00, and five more years of work give **2,500.00**. README.md does say
    that the latest years are kept. Should a year that earns nothing use up the cap?
11. **Leave that raises a bonus can be missing from the statement.** With a bonus of 5,200 for 2026
    and `leave` from 2026-07-01 on, it says "5,200.00 x 7 / 181 days", for 7,011.10. With no pay
    weeks or payslips, no line says that any leave was taken, so a wrong date there is easy to miss.
12. **Case 3's warning can be lost.** If standard error is closed or its disk is full, the command
    still prints the offer that's over its limit, and exits with 0.
