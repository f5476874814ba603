# severance

A library, with a small command, that works out a departing employee's severance, notice pay and
unused leave, and explains them line by line. It applies a statutory formula and the employer's own,
pays the higher for each item, and splits the package into exempt and taxable portions. No country's
law is built in: you supply the formulas, and the example's are only an illustration.

## The command

    stet build
    tmp/main examples/redundancy.json           # the statement, as in examples/redundancy.txt
    tmp/main --json < examples/redundancy.json  # every figure, as JSON

The statement shows each formula's working, and ends:

    OFFER
      Severance, by the employer's formula                  32,786.25
      Notice pay, by the statutory formula                   7,371.52
      Unused leave, by the employer's formula                1,217.78
    Package                                                 41,375.55
      Exempt: severance up to 30,000.00                     30,000.00
      Taxable                                               11,375.55

It exits with 1 if the case is refused, 2 for a wrong option or a file that it can't read, and 3 if
the output was lost.

## A case
Start from [examples/redundancy.json](examples/redundancy.json). Dates are YYYY-MM-DD. A range needs
`from` and `to`, and both ends of a range or a period are included. Lists come in any order. Money
has up to two decimal places, and weeks and days of pay up to four. Nothing may be negative, and an
unknown field is refused. Part of a cent is rounded up.

| Field | Meaning | Default |
|-|-|-|
| `employee.born`, `.last_day` | the date of birth, and the last day of employment | required |
| `employee.periods` | each has `from`, and `to` unless it runs through the last day | required |
| `employee.pay.weekly_salary` | fixed pay for a week. With no pay weeks or payslips, one salary must be above 0 | 0 |
| `employee.pay.monthly_salary`, `.annual_salary` | either may replace it, as x 12 / 52 or as / 52 | 0 |
| `employee.pay.weeks` | each has `ending`, and may have `variable` pay and `is_leave` | none |
| `employee.pay.payslips` | in place of `weeks`: ranges that don't overlap, and may have `variable` pay | none |
| `employee.pay.leave` | ranges, which may overlap. They don't affect service | none |
| `employee.pay.bonuses` | ranges of 84 to 371 days, each with an `amount`. They may overlap | none |
| `employee.notice_weeks_worked` | notice that was already worked | 0 |
| `employee.unused_leave_days`, `.days_per_week` | leave to pay out, and the working week | 0, 5 |
| `statutory`, `employer` | the two formulas, as below | required, none |
| `tax.exempt_limit` | how much of the tax-free allowance is left | required |
| `tax.exempt_items` | which of `"severance"`, `"notice"` and `"leave"` share it | `["severance"]` |
| `package_limit` | the most that's approved for the whole package, as below | none |

| In a formula | Meaning | Default |
|-|-|-|
| `averaging_weeks` | how many of the latest working weeks are averaged, or 7 times as many earning days | required |
| `counts_bonuses` | whether bonuses are part of a week's pay | true |
| `breaks.longest_days` | the longest gap between periods that keeps service continuous | 0 |
| `breaks.counts_as_service` | whether the days of such a gap count | false |
| `severance.bands` | each has `from_age`, and the `weeks` that a year begun at that age earns | required |
| `severance.minimum_years` | shorter service earns no severance | 0 |
| `severance.max_years`, `.max_weeks`, `.max_weekly_pay`, `.max_amount` | caps, in that order. The latest years are kept | none |
| `notice.weeks_per_year`, `.min_weeks`, `.max_weeks` | the notice that's due | 0, 0, none |

A working week is one that isn't marked as leave or touched by any `leave`, and in which a period
covers at least one day. The statement lists the weeks with no job, so that a wrong date gets
noticed.

Without `breaks`, even a weekend between two jobs ends continuous service. Under each formula, the
statement says how much earlier employment was left out, and which break was over the limit.

**A leap day in a break can cost a year.** A break that doesn't count as service moves the start
later by its days. So one-year contracts from 2023-02-01 and 2024-03-01 count as service from
2023-03-02, which is a day short of two years.

**Across a break that doesn't count, a leap day can repeat one age and skip another,** since the
break moves the earlier years back by its days. For someone born 1984-02-29, with a last day of
2028-02-28 and a day's break in July 2027, the last five years begin at 38, 40, 40, 41 and 42.

[NOTES.md](NOTES.md) has the finer rules.

## The package limit
Where the package would be over `package_limit`, the excess comes off severance, then notice pay,
then unused leave. The exempt and taxable portions are worked out from what's left. With a limit of
40,000, the example ends:

    OFFER
      Severance, by the employer's formula                  32,786.25
        Less, for the package limit of 40,000.00            -1,375.55
      Notice pay, by the statutory formula                   7,371.52
      Unused leave, by the employer's formula                1,217.78
    Package                                                 40,000.00
      Exempt: severance up to 30,000.00                     30,000.00
      Taxable                                               10,000.00

**No item goes below what the statutory formula gives for it.** So if the limit is below the
statutory package, that package is offered, and it's over the limit. The command then warns on
standard error, and still exits with 0. Whether or not anything was reduced, the statement ends with
the excess:

    Over the limit of 10,000.00, to meet the statutory formula    8,719.40

## Payslips, leave and bonuses
Enter monthly pay as payslips, and never as pay weeks, which would count a month's pay as a week's.
[src/cases/monthly_payroll.json](src/cases/monthly_payroll.json) is an example, with its statement
beside it.

An *earning day* is any calendar day, through the last day, that a period covers, and that isn't
in `leave` or in a pay week with `is_leave` true. A payslip or a bonus with no earning day is listed
as left out.

- **Payslips** may lie past the last day. Each formula takes the latest 7 x `averaging_weeks`
  earning days that they cover, or all if there are fewer. A payslip's share is its pay x its days
  taken / its earning days. Average variable pay is the shares' total x 7 / the days taken.
- **Bonuses** count however old they are. A week's pay gains their total x 7 / the earning days that
  they cover, with overlaps counted once. One for under 84 days belongs in variable pay. For one
  that covers over 371, enter a year's share over the dates of the other bonuses.

**All of a payslip or bonus is taken as earned by the last day,** so enter only the part that was.
A few earning days would multiply it, so payslips need at least 7 between them. Bonuses need 28,
with overlaps counted once, if either formula counts them, unless they have none at all.

**Someone who was hired too lately to have those earning days is refused.** In place of the
payslips, enter what they paid as one pay week that ends on the last day, or give a salary alone.
Leave the bonuses out.

**A bonus that adds days can still lower the average,** so supply every bonus for the whole time
that they cover. One of 5,200 for 2026 averages 99.73 a week, and with one of 500 for 2025 it's
54.66.

**Recording leave can lower a week's pay,** by leaving out a well-paid week, or a payslip or bonus
that has no earning day left. To count a commission that arrived during leave, don't mark its week
as leave or give `leave` that touches it.

**Give leave through the day before the return, weekends included.** Two weeks off from Monday the
9th run through Sunday the 22nd. Odd days off are only approximate, since each takes out a seventh
of a week, whatever the working week is.

**A bonus that wasn't reduced for long leave comes out high,** since all of it is spread over the
days that were left. `is_leave` takes out all seven days of a pay week, and `leave` only the days
that it covers.

## The library
Add this folder to your project with `stet add DIR acme/severance`, using any scope for `acme`. The
library does no input or output. A `Case` is a plain record with the fields above, so you can build
it, as [test/library.sh](test/library.sh) does, or read it from JSON and change it.

```stet
import acme/severance
import acme/severance/statement

fn explain_with_more_leave(source: [u8]) -> Text {
  var case = severance.read_case(source)  // may fail with a json.Error
  case.employee.unused_leave_days += 2
  statement.explain(case)  // may fail with a Refusal
}
```

For the figures behind that statement, `severance.calculate(case)` returns an `Offer`, which is also
what `--json` prints. Under each formula, `weeks_pay.weeks_without_job` has the weeks with no job,
and `service.left_out` has the employment before continuous service: its last day as `through`, its
`days_employed`, and the `break_days` that followed. If there was none, the JSON omits `left_out`.

In the offer's `lines`, each `amount` is what's paid. If the package limit took something off it,
the line also has that `reduction`, as a positive figure. If `total` is still over the limit, the
offer has the excess as `over_limit`, which the JSON otherwise omits.

`weeks_pay.salary` is a week's salary, and `weeks_pay.variable` has the `total` and `per_week` of
pay weeks or payslips alike. These parts of `weeks_pay` are there only if they apply:

| Field | When | What it has |
|-|-|-|
| `leave_weeks` | `leave` was given | how many pay weeks are marked as leave or touched by it |
| `payslips` | payslips were given | `shares`, `leave_days`, `days_wanted`, `days_taken`, `total` and `per_week`. Each share has its `payslip`, `earning_days` (0 if it's left out), `leave_days`, `days_taken` and `amount` |
| `bonuses` | bonuses were given, and the formula counts them | `entries`, `total`, `earning_days` and `per_week`. Each entry has its `bonus` and `is_counted` |

## What's proved, and what's tested
The proofs start at a `Case` and stop at its `Offer`. The rules below hold for every offer that's
made. A rule that compares two cases is proved where both get an offer, and one of them may be
refused: for example, a case whose only pay week has no job.

**The package**
- The employee gets at least what the statutory formula works out to, for each item and in total,
  whatever the package limit. Each item is paid once, at the higher of the two formulas less its
  reduction. It's credited to the employer's formula only if that gives more before the reduction.
- The package limit never takes away more than the package was over it, and the items less their
  reductions add up to the package. An item is reduced only once those before it are down to their
  statutory amounts, and the package stays over the limit only if all three are.
- The offer has `over_limit` exactly when the package is over its limit, and it's the excess. That
  the statement then ends with it is only tested.
- The taxable and exempt portions add up to the package exactly. The exempt portion is what's paid
  for the exempt items, up to `tax.exempt_limit`.

**Service, under each formula**
- A day counts once however many of the given periods cover it, and continuous service reaches back
  to the latest break that's too long. Shorter breaks count only if the formula says so, and
  otherwise move the start later by their days. Years of service are the anniversaries of that start
  that have come by the morning after the last day.
- Every day of employment through the last day is either in continuous service or counted as left
  out, and never both. What's left out has the right last day, and the right length for the break
  that followed, which was longer than the formula allows.

**A week's pay, under each formula**
- A week's pay is a 52nd of a year's salary, rounded up, plus variable pay, plus the average bonus
  if the formula counts it. It's 0.00 only if a working week or a payslip with an earning day paid
  nothing.
- From pay weeks, variable pay is the mean of the latest working weeks, each used once, rounded up.
  It's never below the worst of them.
- Adding leave weeks to the pay weeks never changes variable pay. Nor does it lower a week's pay, so
  long as each bonus that counted keeps an earning day.
- Marking a pay week as leave gives the same amounts as giving its seven days in `leave`. That the
  two cases are refused alike is only tested.
- Weeks with no job make no difference to any amount that's offered. Each is listed once, oldest
  first, unless it counts as leave, and no other week is listed as having no job.
- Payslips and bonuses are averaged as "Payslips, leave and bonuses" describes. Neither average uses
  a day twice, and no payslip's share is more than it paid.
- A week's average from payslips is never more than all that they paid, and one from bonuses is
  never more than a quarter of all that they paid, rounded up.
- If the payslips paid the same for each earning day, average variable pay is exactly seven times
  that, however they were cut and whatever leave was taken. That's for any rate at which seven days
  come to a whole number of cents.
- Payslips and bonuses with no earning day make no difference to any amount that's offered.

**Each formula's items, before the package limit takes anything off**
- Each year that counts earns the weeks of the band for the employee's age on the day it began, and
  the caps take away no more than they must. Years are counted back from the last day. Unless breaks
  count as service, no year is paid at an age at which the employee had no job.
- If continuous service has no break, or breaks count as service, each year is paid at an age one
  more than the year before.
- The notice that's due is the rate for every year of service, within the formula's limits. Each
  week of it is worked or paid, and never both.
- Notice and unused leave are paid at the uncapped week's pay, and leave goes by the employee's own
  working week. Rounding either of them adds less than a cent.

It's also proved that `calculate` never panics, and which cases it refuses: those with one of the
mistakes in their periods, pay or age bands that this page or NOTES.md lists.
The only other refusal is that a figure is too large. That a case gets this refusal only when a
figure doesn't fit in 64 bits is only tested.

These are only tested:
- **The statement.** On generated cases, every line is compared with a separate, slow model, which
  also checks the offer's amounts and the date on each "Aged" line. Its people serve up to 51 years,
  and may work part days. The layout of the columns is checked on the example and the cases in
  src/cases/ alone.
- **JSON.** Each field's name, default and range, and that `--json` prints the whole offer.
- **The package.** Another project can add the library and call it.
- **The command.** Which mistake a refusal names, each exit code, the warning for a package over its
  limit, and 9,999-year careers: one unbroken, also with bonuses and a limit, one with a break in
  every month, and two with a payslip, leave and a bonus for every month.

These are checked at run time: the range of each field as a case is read, and that each figure fits
in 64 bits.
