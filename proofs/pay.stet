// The lemmas behind the claims on a week's pay.

part of pay

// The claims on payslips and bonuses call `range` too, so they wouldn't notice a slip in it.
claim every slip: Payslip { slip.range() == Range { from: slip.from, to: slip.to } }
claim every paid: Bonus { paid.range() == Range { from: paid.from, to: paid.to } }

// Marking a week as leave is the same as giving its seven days in `leave`.
internal proof fn marking_is_the_same_work(
  marked: Pay,
  ranged: Pay,
  at: Int,
  range: Range,
  periods: [Period],
  last_day: Date,
) {
  require ranged.gives_as_leave(marked, at, range)
  require marked.is_usable(periods, last_day)

  claim marked.has_same_work(ranged, periods, last_day)

  prove every day: Int {
    calendar.is_in(ranged.leave, day)
      == (calendar.is_in(marked.leave, day)
        or time.epoch_day(range.from) <= day <= time.epoch_day(range.to))
  }

  // So the two have the same earning days.
  prove every day: Int {
    marked.earns(periods, last_day, day) == ranged.earns(periods, last_day, day)
  }

  same_days_are_same_bonus_days(marked, ranged, periods, last_day)

  // No other week has any of those days.
  prove every week in marked.weeks { week.was_leave(marked.leave) == week.was_leave(ranged.leave) }
  filter_same(
    marked.weeks,
    week => week.was_worked(periods, marked.leave),
    week => week.was_worked(periods, ranged.leave),
  )
  prove not marked.weeks[at].was_worked(periods, ranged.leave)
    and not ranged.weeks[at].was_worked(periods, ranged.leave)
}

// A week with no job has no earning day to lose.
internal proof fn weeks_with_no_job_are_no_work(a: Pay, b: Pay, periods: [Period], last_day: Date) {
  require b == Pay { ..a, weeks: b.weeks }
  require a.weeks.filter(week => week.had_job(periods))
    == b.weeks.filter(week => week.had_job(periods))

  claim a.has_same_work(b, periods, last_day)

  pay_week.worked_weeks_are_kept(a.weeks, periods, a.leave)
  pay_week.worked_weeks_are_kept(b.weeks, periods, a.leave)
  prove every day: Int {
    if service.has_job(periods, day) {
      pay_week.is_marked(a.weeks, day)
        == pay_week.is_marked(a.weeks.filter(week => week.had_job(periods)), day)
    }
  }

  // The same goes for `b`, so the two have the same earning days.
  prove every day: Int {
    a.earns(periods, last_day, day) == b.earns(periods, last_day, day)
  }

  same_days_are_same_bonus_days(a, b, periods, last_day)
}

// Of the pay weeks, payslips and bonuses, only those that were worked affect a week's pay.
internal proof fn same_work_pays_the_same(
  a: Pay,
  b: Pay,
  periods: [Period],
  last_day: Date,
  count: WeekCount,
  counts_bonuses: Bool,
) {
  require a.has_same_work(b, periods, last_day)
  require weeks_pay(a, periods, last_day, count, counts_bonuses) succeeds
  require weeks_pay(b, periods, last_day, count, counts_bonuses) succeeds

  claim weeks_pay(a, periods, last_day, count, counts_bonuses).amount
    == weeks_pay(b, periods, last_day, count, counts_bonuses).amount

  prove a.payslips.is_empty() == b.payslips.is_empty()

  if not a.payslips.is_empty() {
    calendar_agrees(a, periods, last_day)
    calendar_agrees(b, periods, last_day)
    payslip.only_earned_ones_count(
      a.payslips,
      b.payslips,
      Calendar.new(periods, a.leave, last_day),
      count,
    )
  }

  fewer_bonus_days_pay_no_less(a, b, periods, last_day, count, counts_bonuses)
  fewer_bonus_days_pay_no_less(b, a, periods, last_day, count, counts_bonuses)
}

// A bonus is spread over fewer days only to its gain.
proof fn fewer_bonus_days_pay_no_less(
  a: Pay,
  b: Pay,
  periods: [Period],
  last_day: Date,
  count: WeekCount,
  counts_bonuses: Bool,
) {
  require a.has_bonus_days_of(b, periods, last_day)
  require weeks_pay(a, periods, last_day, count, counts_bonuses) succeeds
  require weeks_pay(b, periods, last_day, count, counts_bonuses) succeeds

  claim (weeks_pay(a, periods, last_day, count, counts_bonuses).bonuses?.per_week.units else 0)
    <= (weeks_pay(b, periods, last_day, count, counts_bonuses).bonuses?.per_week.units else 0)

  if counts_bonuses and not a.bonuses.is_empty() {
    calendar_agrees(a, periods, last_day)
    days = Calendar.new(periods, a.all_leave(), last_day)
    if b.bonuses.is_empty() {
      bonus.unearned_ones_pay_nothing(a.bonuses, days)
    } else {
      calendar_agrees(b, periods, last_day)
      bonus.fewer_days_pay_no_less(
        a.bonuses,
        b.bonuses,
        days,
        Calendar.new(periods, b.all_leave(), last_day),
      )
    }
  }
}

proof fn same_days_are_same_bonus_days(a: Pay, b: Pay, periods: [Period], last_day: Date) {
  require a.bonuses == b.bonuses
  require every day: Int {
    a.earns(periods, last_day, day) == b.earns(periods, last_day, day)
  }

  claim a.has_bonus_days_of(b, periods, last_day) and b.has_bonus_days_of(a, periods, last_day)

  prove every paid in a.bonuses {
    a.has_earned(paid, periods, last_day) == b.has_earned(paid, periods, last_day)
  }

  filter_same(
    a.bonuses,
    paid => a.has_earned(paid, periods, last_day),
    paid => b.has_earned(paid, periods, last_day),
  )
}

// A Calendar finds the same days, payslips and bonuses as a search of the periods, leave and weeks
// would.
proof fn calendar_agrees(pay: Pay, periods: [Period], last_day: Date) {
  require Calendar.new(periods, pay.all_leave(), last_day) succeeds

  spec days = Calendar.new(periods, pay.all_leave(), last_day)

  claim every day: Int { days.earns(day) == pay.earns(periods, last_day, day) }
  claim if pay.weeks.is_empty() {
    pay.payslips.filter(slip => slip.range().has_earning_day(periods, pay.leave, last_day))
      == pay.payslips.filter(slip => days.count_earning_days(slip.range()) > 0)
  }

  claim pay.earned_bonuses(periods, last_day)
    == pay.bonuses.filter(paid => days.count_earning_days(paid.range()) > 0)

  filter_same(
    pay.bonuses,
    paid => pay.has_earned(paid, periods, last_day),
    paid => days.count_earning_days(paid.range()) > 0,
  )
}

// So it counts as many earning days for the payslips, and for the bonuses.
proof fn payslip_days_agree(pay: Pay, periods: [Period], last_day: Date, days: Calendar) {
  require every day: Int {
    days.earns(day) == calendar.is_at_work(periods, pay.leave, last_day, day)
  }

  claim pay.payslips.sum(slip => days.count_earning_days(slip.range()))
    == pay.payslip_days(periods, last_day)

  prove every slip in pay.payslips {
    days.count_earning_days(slip.range())
      == slip.range().count_earning_days(periods, pay.leave, last_day)
  } by {
    calendar.counts_agree(days, slip.range(), periods, pay.leave, last_day)
  }
}

proof fn bonus_days_agree(pay: Pay, periods: [Period], last_day: Date, days: Calendar) {
  require bonus.have_good_dates(pay.bonuses)
  require every day: Int { days.earns(day) == pay.earns(periods, last_day, day) }

  spec found = days.list_earning_days(pay.bonuses.map(paid => paid.range()))

  claim found.size == pay.bonus_days(periods, last_day)

  calendar.each_day_is_counted_once(
    found,
    timeline.calendar_start,
    time.epoch_day(last_day) + 1,
    day => bonus.cover(pay.bonuses, day) and pay.earns(periods, last_day, day),
  )
}
