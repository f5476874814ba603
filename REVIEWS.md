# Reviews

## 2027-01-07, at af02dde
**No bug found.** The cases for the owner, below, all follow the rules as they're written.

### What was tried
- 20,000 random cases against a separate day-by-day model, with leap days, overlaps, breaks at their
  limit, tied formulas, and package limits within a cent of the full and the statutory package. The
  amounts, the warning and which cases are refused all agreed. The statement's products and averages
  worked out as printed. Repeating periods or leave, giving marked weeks as `leave`, or dropping a
  limit that took nothing, left the statement the same.
- About 90 odd documents: spellings of numbers and dates, nulls, repeated and misspelled names, the
  edge of 64 bits, and a case cut short or given twice. Also wrong options, a full disk, and the
  command piped into itself. Each was read rightly or refused, and none panicked.
- 9,999-year careers with 80,000 periods, pay weeks, payslips, or leave ranges and bonuses. Each
  took under a second, and 80,000 age bands took under four.
- A library caller in another project, with README.md's sample, a limit of 0, and a case and an
  offer written to JSON and read back.

### For the owner to decide
Unless it says otherwise, each case is this one, whose package is 5,000.00, and gives no warning:

    {"employee": {"born": "1980-06-15", "last_day": "2026-12-31",
                  "periods": [{"from": "2016-06-01"}], "pay": {"weekly_salary": 500}},
     "statutory": {"averaging_weeks": 12, "severance": {"bands": [{"from_age": 0, "weeks": 1}]}},
     "tax": {"exempt_limit": 30000}}

1. **A payment with few earning days can multiply the package.** A bonus's 84-day minimum counts
   calendar days, but it's divided by earning days. Should too few of those be refused or flagged?
   - A bonus of 5,200 for all of 2026, with `leave` from 2026-01-02 to 2026-12-31, gives
     **369,000.00**. README.md warns of this one.
   - With no leave and a last day of 2027-01-07, a bonus of 5,200 for all of 2027 gives
     **57,000.00**, where the same bonus for 2026 gives 5,997.30. README.md doesn't warn of this.
   - Nor of a last day of 2027-01-01 with one payslip, of 2,600 for January: **187,000.00**.
2. **Leave can lower average pay, by taking a payment out with it.** SPEC.md says that excluded
   leave weeks never drag it down. You settled that a well-paid leave week is left out. Are these
   wanted too?
   - Give 24 pay weeks of 0 through 2026-12-27, and a bonus of 1,200 for 2026-10-05 to 2026-12-27.
     The package is 6,000.00. With the last 11 weeks marked as leave it's 17,000.00, and with 12
     it's **5,000.00**, since the bonus is then left out.
   - Give 13 pay weeks through 2026-12-27, of which the last paid 6,000 and the rest 0. The package
     is 10,000.00. One day of `leave`, on 2026-12-24, makes it **5,000.00**. Someone with a day of
     leave in every pay week is refused.
3. **A statement that's over its limit doesn't say so** (open in NOTES.md). With an employer's
   formula of 2 weeks a year and 4 weeks' notice, and a limit of 4,000, it twice says "Less, for the
   package limit of 4,000.00", and then "Package 5,000.00". The only warning is on standard error,
   the exit code is 0, and the JSON has no flag.
4. **Short breaks can cost all severance** (settled, and in README.md). One-year contracts from
   2023-02-01 and 2024-03-01, with a last day of 2025-02-28, `longest_days` 31 and `minimum_years`
   2, give 0.00. So does a move from Friday 2026-06-26 to Monday the 29th with no `breaks`.
5. **Part weeks and weekends can lower the average.** Take someone with no salary who earns 100 a
   day. If one of four pay weeks has a single day of employment, a week's pay is 550.00, not 700.00.
   With payslips for 8 weeks of work and 4 of leave, giving the leave as Mondays to Fridays makes it
   612.50. README.md says to include the weekends.
6. **Some likely slips are accepted,** and show only in the statement's working:

   | Input | Package |
   |-|-|
   | three month-end commissions of 2,600 as pay weeks (10,940.90 as payslips) | 31,000.00 |
   | one pay week, of 900, ending 2016-12-25 | 14,000.00 |
   | a bonus of 9,000 for the first quarter of 2005, in a job that service leaves out | 12,000.00 |
   | a bonus of 5,200 for 2026, entered twice | 6,994.60 |
   | `"bands": []` in the statutory formula | 0.00 |
