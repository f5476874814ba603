// The lemmas behind the claims on pay weeks.

part of pay_week

proof fn some_week_is_at_most(weeks: [Week], mean: Int) {
  require weeks.size > 0, weeks.sum(week => week.variable.units) <= mean * weeks.size

  claim any week in weeks { week.variable.units <= mean }
}

// Taking out the leave, or the weeks with no job, takes out no week that was worked.
internal proof fn worked_weeks_are_kept(weeks: [Week], periods: [Period], leave: [Range]) {
  spec worked = weeks.filter(week => week.was_worked(periods, leave))

  claim weeks
      .filter(week => not week.was_leave(leave))
      .filter(week => week.was_worked(periods, leave))
    == worked
  claim weeks.filter(week => week.had_job(periods)).filter(week => week.was_worked(periods, leave))
    == worked
}
