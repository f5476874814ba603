# Notes

## Open questions
- **Should a salaried case be refused if its only pay weeks have no job?** It is, as one with only
  leave weeks is. Without those weeks it would get an offer on the salary, so rule 7 is taken to
  mean that such a week can hold an offer up, but never changes an amount. The alternative is to
  make that offer and list the weeks, though a wrong date could then cost all of the variable pay.

## Rules that must always hold
1. I never get less than the statutory formula gives me.
2. A day on which I held two jobs counts once, and no day of my continuous service is lost.
3. My weeks on leave never drag down my average pay.
4. Each year of my service earns the weeks for my age in that year, and only a cap takes any away.
5. My taxable and exempt portions add up to my package, to the cent.
6. No more of my package is called exempt than the tax rule allows.
7. A week in which I had no job never changes my offer.
8. Under each formula, every day on which I was employed, up to my last day, is either in my
   continuous service or reported as left out, and never both.

## Other rules that a user would notice
- A period that runs past the last day counts through the last day. One that starts after it or
  before birth, or ends before it starts, is refused. So is a case with no period on the last day.
- Where continuous service leaves out earlier employment, the statement gives its last day, all its
  days with overlaps counted once and gaps not counted, the formula's longest break, and the length
  of the break that followed. Where nothing is left out, those lines don't appear.
- Only whole years earn severance or notice. In a common year, February 29's anniversary is March 1.
- A year earns the rate for the age on the day that it really began. Years are counted back from the
  last day, passing over any break that doesn't count.
- A break that doesn't count moves the start later by its days, even where a leap day then costs a
  year.
- A year below the lowest age band earns nothing. Two bands that start at one age are refused.
- A case with neither a salary above zero nor any pay week is refused.
- Pay weeks are taken as supplied: a missing week isn't a zero, and a working week of zero counts.
  Weeks that overlap or end after the last day are refused, even if they're leave or have no job.
- A week has no job if no period covers any of its seven days. It's left out of the average,
  whatever it paid, and earlier working weeks take its place. One covered day is enough for a week
  to count in full, even in a period from before continuous service.
- A well-paid leave week is left out too, so a commission that arrived during leave doesn't raise
  the average. To count it, don't mark that week as leave.
- If there are too few working weeks, those that were supplied are averaged, and the statement says
  so. If weeks were supplied and each is leave or has no job, the case is refused, even with a
  salary.
- The statement's "Leave left out" counts every leave week that was supplied, however old, with or
  without a job. Before it, every other week with no job is listed, however old, oldest first.
- The cap on a week's pay applies to severance only. Notice and leave are paid at the full rate.
- Notice that was worked beyond what's due isn't deducted from anything.
- The formulas are compared item by item, so generous severance can't make up for short notice.
- If the two formulas tie on an item, the statement credits the statutory one.
- A figure that doesn't fit in 64 bits is refused, even if a cap would have brought it down.
