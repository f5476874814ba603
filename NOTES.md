# Notes

## Open questions
- **What should be entered for someone who was hired too lately to have enough earning days?** With
  under 7 for payslips, or under 28 for bonuses, there are no earlier ones to supply. The case is
  refused like any other, until they're left out or the pay is given as a pay week.
- **Should rule 16 also hold across a break that doesn't count?** It doesn't. The break moves
  earlier years back by its days, so a leap day can still put two of them at one age and skip
  another. For someone born 1984-02-29, with a last day of 2028-02-28 and a day's break in July
  2027, the last five years begin at 38, 40, 40, 41 and 42.

## Rules that must always hold
1. I never get less than the statutory formula gives me, for any item, whatever the package limit.
2. A day on which I held two jobs counts once, and no day of my continuous service is lost.
3. My weeks on leave never drag down my average pay.
4. Each year of my service earns the weeks for my age in that year, and only a cap takes any away.
5. My taxable and exempt portions add up to my package, to the cent.
6. No more of my package is called exempt than the tax rule allows.
7. A week in which I had no job never changes an amount that I'm offered.
8. Under each formula, every day on which I was employed, up to my last day, is either in my
   continuous service or reported as left out, and never both.
9. If my payslips paid the same amount for each earning day, my average variable pay is exactly
   seven times that, however payroll cut them and whatever leave I took.
10. No day is averaged twice, and no payslip's share is more than it paid.
11. A payslip or bonus with no earning day never changes an amount that I'm offered.
12. The package limit never takes away more than my package was over it.
13. My items, less their reductions, add up to my package to the cent.
14. Marking a pay week as leave gives me the same amounts as giving its seven days in `leave`.
15. My average from payslips, or from bonuses, is never more for a week than all that they paid.
16. In unbroken service, each of my years is paid at an age one more than the year before.
17. My statement says that my package is over its limit exactly when it is, and by how much.

## Other rules that a user would notice
- A period that runs past the last day counts through the last day. One that starts after it or
  before birth, or ends before it starts, is refused. So is a case with no period on the last day.
- Where continuous service leaves out earlier employment, the statement gives its last day, all its
  days with overlaps counted once and gaps not counted, the formula's longest break, and the length
  of the break that followed. Where nothing is left out, those lines don't appear.
- Only whole years earn severance or notice. In a common year, February 29's anniversary is March 1.
- A year earns the rate for the age on the day that it really began. Years are counted back from the
  last day, passing over any break that doesn't count. Each "Aged" line of the statement gives that
  day for the first of its years.
- If the last day is February 28 of a leap year, every year is counted back to March 1, before any
  break is passed over. That doesn't change the number of years.
- A break that doesn't count moves the start later by its days, even where a leap day then costs a
  year.
- A year below the lowest age band earns nothing. Two bands that start at one age are refused.
- A case with no salary above zero, pay week or payslip is refused, even if it has bonuses. So is
  one with two salaries above zero, or with both pay weeks and payslips. An empty list is none.
- Leave, a payslip or a bonus that ends before it starts is refused. So is a bonus that covers under
  84 or over 371 calendar days, even if it has no earning day or the formula ignores bonuses.
- Pay weeks are taken as supplied: a missing week isn't a zero, and a working week of zero counts.
  Weeks that overlap or end after the last day are refused, even if they're leave or have no job.
- A week has no job if no period covers any of its seven days. It's left out of the average,
  whatever it paid, and earlier working weeks take its place. One covered day is enough for a week
  to count in full, even in a period from before continuous service.
- A pay week that any `leave` touches counts as a leave week, even if that day had no job. But a
  bonus loses only the days that `leave` covers, and all seven only if `is_leave` is true.
- A well-paid leave week is left out too, so a commission that arrived during leave doesn't raise
  the average. To count it, don't mark that week as leave or give `leave` that touches it.
- If there are too few working weeks, those that were supplied are averaged, and the statement says
  so. If weeks were supplied and each is leave or has no job, the case is refused, even with a
  salary.
- The statement's "Leave left out" counts every leave week that was supplied, however old, with or
  without a job. Before it, every other week with no job is listed, however old, oldest first.
- Payslips are taken as supplied: a day that none covers isn't a zero, and a payslip of zero counts.
  An earning day may be in a period from before continuous service.
- Payslips that overlap are refused, even where they have no earning day. If payslips were supplied
  and have under 7 earning days between them, the case is refused, even with a salary.
- Bonuses that have 1 to 27 earning days between them, with overlaps counted once, are refused if
  either formula counts bonuses, even if they paid nothing.
- The statement lists payslips oldest first: those with a day taken, and every one with no earning
  day, however old. "Leave left out" is the days of employment on leave within those, and "Supplied:
  only" follows if days fell short.
- Bonuses are listed by `from`, with ties as supplied, and their average only if one counted. A
  bonus of zero counts, and adds its days. A formula that ignores supplied bonuses says so instead.
- The cap on a week's pay applies to severance only. Notice and leave are paid at the full rate.
- Notice that was worked beyond what's due isn't deducted from anything.
- The formulas are compared item by item, so generous severance can't make up for short notice.
- If the two formulas tie on an item, the statement credits the statutory one.
- Severance gives way to the package limit only down to its statutory amount, and then notice pay
  does, even though some severance is left.
- An item that the package limit reduces is still credited to the employer's formula, even if only
  its statutory amount is left. A limit of 0 is a limit.
- A figure that doesn't fit in 64 bits is refused, even if a cap or the package limit would have
  brought it down. With payslips, 7 x `averaging_weeks` is such a figure.
