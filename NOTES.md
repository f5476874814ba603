# Notes

## Open questions
SPEC.md names no country, so every rate, cap and limit is input. These choices are ours:

- **Is a well-paid leave week left out too?** Yes. A leave week counts neither way, so a commission
  that arrived during leave doesn't raise the average. To count it, don't mark that week as leave.
- **Are the formulas compared in total, or item by item?** Item by item. Severance, notice pay and
  leave pay are each the higher of the two, so generous severance can't make up for short notice.
- **Which age decides a year's award?** The age that the employee had reached when that year began.
  Years are counted back from the last day.

## Rules that must always hold
1. I never get less than the statutory formula gives me.
2. A day on which I held two jobs counts once, and no day of my continuous service is lost.
3. My weeks on leave never drag down my average pay.
4. Each year of my service earns the weeks for my age in that year, and only a cap takes any away.
5. My taxable and exempt portions add up to my package, to the cent.
6. No more of my package is called exempt than the tax rule allows.
