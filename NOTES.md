# Notes

## Rules that must always hold
1. I never get less than the statutory formula gives me, for any item, whatever the package limit.
2. Under each formula, every day on which I was employed, up to my last day, counts once, however
   many jobs I held. It's either in my continuous service or reported as left out, and never both.
   No day of my continuous service is lost.
3. My weeks on leave never drag down my average pay, and marking a pay week as leave gives me the
   same amounts as giving its seven days in `leave`.
4. Each year of my service earns the weeks for my age in that year, and only a cap takes any away.
   In unbroken service, that age is one more than the year before.
5. A week in which I had no job, or a payslip or bonus with no earning day, never changes an amount
   that I'm offered.
6. If my payslips paid the same amount for each earning day, my average variable pay is exactly
   seven times that, however payroll cut them and whatever leave I took.
7. No day is averaged twice. No payslip's share is more than it paid, and my average from payslips,
   or from bonuses, is never more for a week than all that they paid.
8. The package limit never takes away more than my package was over it. My statement says that my
   package is still over the limit exactly when it is, and by how much.
9. My items, less their reductions, add up to my package to the cent, and so do my taxable and
   exempt portions. No more is called exempt than the tax rule allows.

## Other rules that a user would notice

**A case is also refused if:**
- A period starts after the last day or before birth, no period covers the last day, or the last day
  is 9999-12-31.
- A period, leave, a payslip or a bonus ends before it starts, or two age bands start at one age.
- It has two salaries above zero, or both pay weeks and payslips. An empty list counts as none.
- Pay weeks overlap or end after the last day, even ones that are leave or have no job. Or pay weeks
  were supplied and none is a working week, even with a salary.
- A figure doesn't fit in 64 bits, even if a cap or the package limit would have brought it down.
  With payslips, 7 x `averaging_weeks` is such a figure.

**Service and age**
- A period that runs past the last day counts through the last day.
- Only whole years earn severance or notice. In a common year, February 29's anniversary is March 1.
- Years are counted back from the last day, passing over any break that doesn't count, and each goes
  by the age on the day that it really began. Below the lowest age band, it earns nothing.
- If the last day is February 28 of a leap year, every year is counted back to March 1, before any
  break is passed over. That doesn't change the number of years.

**A week's pay**
- Pay is taken as supplied. A missing week, or a day that no payslip covers, isn't a zero. A working
  week, payslip or bonus of zero counts, and adds its days. If there are too few working weeks,
  those that were supplied are averaged.
- A job from before continuous service gives working weeks and earning days too. A working week
  counts in full, however few of its days had a job.
- `leave` makes a leave week of any pay week that it touches, even on a day with no job.
- The limits on payslips and bonuses have no exceptions. A salary doesn't lift them, and a bonus's
  amount doesn't matter. Overlapping payslips, and a bonus that's too short or too long, are refused
  even if they have no earning day or the formula ignores bonuses.

**The offer**
- The cap on a week's pay applies to severance only. Notice and leave are paid at the full rate.
- Notice that was worked beyond what's due isn't deducted from anything.
- If the two formulas tie on an item, the statutory one is credited. An item that the package limit
  reduces is still credited to the employer's, even if only its statutory amount is left.
- A package limit of 0 is a limit.

**The statement**
- Employment that's left out of continuous service is given with overlaps counted once and gaps not
  counted. Where there is none, its lines don't appear.
- Each "Aged" line gives the day on which the first of its years began.
- Weeks with no job are listed oldest first, however old, unless they're leave. "Leave left out"
  then counts every leave week, however old, with or without a job.
- Payslips are listed oldest first: those with a day taken, and every one with no earning day,
  however old. "Leave left out" is the days of employment on leave within those.
- "Supplied: only" follows if the working weeks or the payslips' earning days fell short.
- Bonuses are listed by `from`, with ties as supplied, and their average only if one counted. A
  formula that ignores supplied bonuses says so instead.
