# severance

When a job is eliminated, a personnel officer has to make the employee an offer and explain it line
by line. This program does the sums. The officer supplies a *case*, which has the employee's dates
and pay, the statutory formula and, if there is one, the employer's own. The program prints a
*statement* of the severance, notice pay and unused leave that are due, and of how much is taxable.

It's a small command for the officer, and a library for programmers who want the same figures. No
country's law is built in. You supply the formulas, and those on this page are only illustrations.

## A first offer
This case is for someone who worked for ten years at 500 a week. The formula gives a week's pay for
each year, or a week and a half from age 41, and four weeks' notice. Save it as case.json:

```json
{
  "employee": {
    "born": "1980-06-15",
    "last_day": "2026-12-31",
    "periods": [{"from": "2017-01-01"}],
    "pay": {"weekly_salary": 500},
    "unused_leave_days": 3
  },
  "statutory": {
    "averaging_weeks": 12,
    "severance": {"bands": [{"from_age": 0, "weeks": 1}, {"from_age": 41, "weeks": 1.5}]},
    "notice": {"min_weeks": 4}
  },
  "tax": {"exempt_limit": 30000}
}
```

Then build the command in this folder, and run it:

    stet build
    tmp/main case.json

It prints this statement:

```text
Severance offer: born 1980-06-15, last day 2026-12-31

STATUTORY FORMULA
Continuous service
  Employed since 2017-01-01, overlaps counted once     3,652 days
  Whole years from 2017-01-01                            10 years
A week's pay
  Salary                                                   500.00
  Total                                                    500.00
Severance
  Aged 36 to 40, from 2017-01-01: 5 years x 1 week        5 weeks
  Aged 41 to 45, from 2022-01-01: 5 years x 1.5 weeks   7.5 weeks
  12.5 weeks x 500.00                                    6,250.00
Notice pay
  Due: a fixed period                                     4 weeks
  Worked                                                  0 weeks
  4 weeks x 500.00                                       2,000.00
Unused leave
  3 days / 5 a week x 500.00                               300.00

OFFER
  Severance, by the statutory formula                    6,250.00
  Notice pay, by the statutory formula                   2,000.00
  Unused leave, by the statutory formula                   300.00
Package                                                  8,550.00
  Exempt: severance up to 30,000.00                      6,250.00
  Taxable                                                2,300.00
```

With `--json`, the command prints every figure as JSON instead. With no file, it reads the case from
standard input. It exits with 1 if the case is refused, 2 for a wrong option or a file that it can't
read, and 3 if the output was lost.

[examples/redundancy.json](examples/redundancy.json) is a fuller case, with several jobs, variable
pay and an employer's formula. Its statement is [beside it](examples/redundancy.txt).

## How an offer is worked out
Each formula goes through the first three steps by itself.

1. **Continuous service** reaches back from the last day to the latest break that's too long for the
   formula. A day with two jobs counts once.
2. **A week's pay** is the salary, plus average variable pay, plus the average bonus if the formula
   counts it. Variable pay is the mean of the latest working weeks, or comes from payslips.
3. **There are three items.** Severance gives weeks of pay for each whole year of service, by age
   and within the caps. Notice pay is for the weeks of notice that were due and weren't worked.
   Unused leave is paid by the employee's own working week.
4. **The package** has each item at the higher of the two formulas, less anything that a package
   limit takes off. What's paid for the exempt items is exempt up to the tax limit, and the rest is
   taxable.

## A case
Dates are YYYY-MM-DD. A range needs `from` and `to`, and both ends of a range or a period are
included. Lists come in any order. Money has up to two decimal places, and weeks and days of pay up
to four. Nothing may be negative, and an unknown field is refused. Part of a cent is rounded up.

| Field | Meaning | Default |
|-|-|-|
| `employee.born`, `.last_day` | the date of birth, and the last day of employment | required |
| `employee.periods` | each has `from`, and `to` unless it runs through the last day | required |
| `employee.pay.weekly_salary` | fixed pay for a week. With no pay weeks or payslips, one salary must be above 0 | 0 |
| `employee.pay.monthly_salary`, `.annual_salary` | either may replace it, as x 12 / 52 or as / 52 | 0 |
| `employee.pay.weeks` | each has `ending`, and may have `variable` pay and `is_leave` | none |
| `employee.pay.payslips` | in place of `weeks`: ranges that don't overlap, and may have `variable` pay | none |
| `employee.pay.leave` | ranges, which may overlap. They don't affect service | none |
| `employee.pay.bonuses` | ranges of 84 to 371 days, each with an `amount`. They may overlap | none |
| `employee.notice_weeks_worked` | notice that was already worked | 0 |
| `employee.unused_leave_days`, `.days_per_week` | leave to pay out, and the working week | 0, 5 |
| `statutory`, `employer` | the two formulas, as below | required, none |
| `tax.exempt_limit` | how much of the tax-free allowance is left | required |
| `tax.exempt_items` | which of `"severance"`, `"notice"` and `"leave"` share it | `["severance"]` |
| `package_limit` | the most that's approved for the whole package, as below | none |

| In a formula | Meaning | Default |
|-|-|-|
| `averaging_weeks` | how many of the latest working weeks are averaged, or 7 times as many earning days | required |
| `counts_bonuses` | whether bonuses are part of a week's pay | true |
| `breaks.longest_days` | the longest gap between periods that keeps service continuous | 0 |
| `breaks.counts_as_service` | whether the days of such a gap count | false |
| `severance.bands` | each has `from_age`, and the `weeks` that a year begun at that age earns | required |
| `severance.minimum_years` | shorter service earns no severance | 0 |
| `severance.max_years`, `.max_weeks`, `.max_weekly_pay`, `.max_amount` | caps, in that order. The latest years are kept | none |
| `notice.weeks_per_year`, `.min_weeks`, `.max_weeks` | the notice that's due | 0, 0, none |

A working week is one that isn't marked as leave or touched by any `leave`, and in which a period
covers at least one day. The statement lists the weeks with no job, so that a wrong date gets
noticed.

Without `breaks`, even a weekend between two jobs ends continuous service. Under each formula, the
statement says how much earlier employment was left out, and which break was over the limit.

**A leap day in a break can cost a year.** A break that doesn't count as service moves the start
later by its days. So one-year contracts from 2023-02-01 and 2024-03-01 count as service from
2023-03-02, which is a day short of two years.

**Across a break that doesn't count, a leap day can repeat one age and skip another,** since the
break moves the earlier years back by its days. For someone born 1984-02-29, with a last day of
2028-02-28 and a day's break in July 2027, the last five years begin at 38, 40, 40, 41 and 42.

[NOTES.md](NOTES.md) has the finer rules.

## The package limit
Where the package would be over `package_limit`, the excess comes off severance, then notice pay,
then unused leave. The exempt and taxable portions are worked out from what's left. With a limit of
40,000, the statement for examples/redundancy.json ends:

    OFFER
      Severance, by the employer's formula                  32,786.25
        Less, for the package limit of 40,000.00            -1,375.55
      Notice pay, by the statutory formula                   7,371.52
      Unused leave, by the employer's formula                1,217.78
    Package                                                 40,000.00
      Exempt: severance up to 30,000.00                     30,000.00
      Taxable                                               10,000.00

**No item goes below what the statutory formula gives for it.** So if the limit is below the
statutory package, that package is offered, and it's over the limit. The command then warns on
standard error, and still exits with 0. Whether or not anything was reduced, the statement ends with
the excess:

    Over the limit of 10,000.00, to meet the statutory formula    8,719.40

## Payslips, leave and bonuses
Enter monthly pay as payslips, and never as pay weeks, which would count a month's pay as a week's.
[src/cases/monthly_payroll.json](src/cases/monthly_payroll.json) is an example, with its statement
beside it.

An *earning day* is any calendar day, through the last day, that a period covers, and that isn't
in `leave` or in a pay week with `is_leave` true. A payslip or a bonus with no earning day is listed
as left out.

- **Payslips** may lie past the last day. Each formula takes the latest 7 x `averaging_weeks`
  earning days that they cover, or all if there are fewer. A payslip's share is its pay x its days
  taken / its earning days. Average variable pay is the shares' total x 7 / the days taken.
- **Bonuses** count however old they are. A week's pay gains their total x 7 / the earning days that
  they cover, with overlaps counted once. One for under 84 days belongs in variable pay. For one
  that covers over 371, enter a year's share over the dates of the other bonuses.

**All of a payslip or bonus is taken as earned by the last day,** so enter only the part that was.
A few earning days would multiply it, so payslips need at least 7 between them. Bonuses need 28,
with overlaps counted once, if either formula counts them, unless they have none at all.

**Someone who was hired too lately to have those earning days is refused.** In place of the
payslips, enter what they paid as one pay week that ends on the last day, or give a salary alone.
Leave the bonuses out of the case.

**A bonus that adds days can still lower the average,** so supply every bonus for the whole time
that they cover. One of 5,200 for 2026 averages 99.73 a week, and with one of 500 for 2025 it's
54.66.

**Recording leave can lower a week's pay,** by leaving out a well-paid week, or a payslip or bonus
that has no earning day left. To count a commission that arrived during leave, don't mark its week
as leave or give `leave` that touches it.

**Give leave through the day before the return, weekends included.** Two weeks off from Monday the
9th run through Sunday the 22nd. Odd days off are only approximate, since each takes out a seventh
of a week, whatever the working week is.

**A bonus that wasn't reduced for long leave comes out high,** since all of it is spread over the
days that were left. `is_leave` takes out all seven days of a pay week, and `leave` only the days
that it covers.

## The library
Add this folder to your project with `stet add DIR acme/severance`, using any scope for `acme`. The
library does no input or output. A `Case` is a plain record with the fields above, so you can build
it, as [test/library.sh](test/library.sh) does, or read it from JSON and change it.

```stet
import acme/severance
import acme/severance/statement

fn explain_with_more_leave(source: [u8]) -> Text {
  var case = severance.read_case(source)  // may fail with a json.Error
  case.employee.unused_leave_days += 2
  statement.explain(case)  // may fail with a Refusal
}
```

For the figures behind that statement, `severance.calculate(case)` returns an `Offer`, which is also
what `--json` prints. Under each formula, `weeks_pay.weeks_without_job` has the weeks with no job,
and `service.left_out` has the employment before continuous service: its last day as `through`, its
`days_employed`, and the `break_days` that followed. If there was none, the JSON omits `left_out`.

In the offer's `lines`, each `amount` is what's paid. If the package limit took something off it,
the line also has that `reduction`, as a positive figure. If `total` is still over the limit, the
offer has the excess as `over_limit`, which the JSON otherwise omits.

`weeks_pay.salary` is a week's salary, and `weeks_pay.variable` has the `total` and `per_week` of
pay weeks or payslips alike. These parts of `weeks_pay` are there only if they apply:

| Field | When | What it has |
|-|-|-|
| `leave_weeks` | `leave` was given | how many pay weeks are marked as leave or touched by it |
| `payslips` | payslips were given | `shares`, `leave_days`, `days_wanted`, `days_taken`, `total` and `per_week`. Each share has its `payslip`, `earning_days` (0 if it's left out), `leave_days`, `days_taken` and `amount` |
| `bonuses` | bonuses were given, and the formula counts them | `entries`, `total`, `earning_days` and `per_week`. Each entry has its `bonus` and `is_counted` |

## What's proved, and what's tested
The proofs start at a `Case` and stop at its `Offer`. They show that the figures follow the four
steps above, the order in which the package limit takes its excess, and the rules for averaging
payslips and bonuses. They also show these things of every offer:

- The employee gets at least the statutory amount for each item, whatever the package limit. The
  limit takes no more than the package was over it, and `over_limit` is exactly any excess that's
  left.
- The items add up to the package to the cent, and so do the taxable and exempt portions.
- Each day of employment is either in continuous service or counted as left out, and never both. In
  unbroken service, each year is paid at the next age.
- No week or day is averaged twice, and payslips or bonuses never give more for a week than all that
  they paid. Payslips that paid the same for each earning day average exactly seven times that, if
  seven days come to a whole number of cents.
- Adding leave weeks to the pay weeks never changes variable pay. Nor does it lower a week's pay, so
  long as each bonus that counted keeps an earning day.
- Weeks with no job, and payslips and bonuses with no earning day, change no amount. Marking a week
  as leave gives the same amounts as giving its days in `leave`.

The last two compare two cases, and are proved where both get an offer. It's also proved that
`calculate` never panics, that it refuses every case with one of the mistakes in its periods, pay or
age bands that this page or NOTES.md gives, and that it refuses any other only as too large.

The rest is only tested:

- Every line of the statement is compared with a separate, slow model, on generated cases of up to
  51 years. The layout of its columns is checked only on fixed cases, including the one above.
- Tests cover the JSON's names, defaults and ranges, and the command's exit codes and warning.
- They cover which mistake a refusal names, that "too large" means over 64 bits, and that a marked
  week and its days in `leave` are refused alike.
- Scripts run careers of 9,999 years, and call the library from another project.

Each field's range is checked as a case is read, and each figure's size as it's worked out. To run
all of this, use `stet prove` and `stet test --scripts`.
