// What's promised when one pay history is compared with another, or when pay was steady.

part of pay

pub spec fn Pay.earned_bonuses(self, periods: [Period], last_day: Date) -> [Bonus] {
  @bonuses.filter(paid => @has_earned(paid, periods, last_day))
}

spec fn Pay.has_earned(self, paid: Bonus, periods: [Period], last_day: Date) -> Bool {
  any day in time.epoch_day(paid.from)..=time.epoch_day(paid.to) { @earns(periods, last_day, day) }
}

// The same bonuses count in both, and `other` gives them no earning day that this doesn't.
pub spec fn Pay.has_bonus_days_of(self, other: Pay, periods: [Period], last_day: Date) -> Bool {
  @earned_bonuses(periods, last_day) == other.earned_bonuses(periods, last_day) and every day: Int {
    if other.earns(periods, last_day, day) and bonus.cover(other.bonuses, day) {
      @earns(periods, last_day, day)
    }
  }
}

// The two differ only in weeks that weren't worked, in payslips and bonuses with no earning day,
// and in leave that changes no payslip's or bonus's earning days.
pub spec fn Pay.has_same_work(self, other: Pay, periods: [Period], last_day: Date) -> Bool {
  @weekly_salary == other.weekly_salary
    and @monthly_salary == other.monthly_salary
    and @annual_salary == other.annual_salary
    and (@leave == other.leave or @payslips.is_empty() and other.payslips.is_empty())
    and @weeks.filter(week => week.was_worked(periods, @leave))
      == other.weeks.filter(week => week.was_worked(periods, other.leave))
    and @payslips.filter(slip => slip.range().has_earning_day(periods, @leave, last_day))
      == other.payslips.filter(slip => slip.range().has_earning_day(periods, @leave, last_day))
    and @has_bonus_days_of(other, periods, last_day)
    and other.has_bonus_days_of(self, periods, last_day)
}

// This is `marked`, except that one of its leave weeks isn't marked, and has its seven days in
// `leave` instead.
pub spec fn Pay.gives_as_leave(self, marked: Pay, at: Int, range: Range) -> Bool {
  0 <= at < marked.weeks.size
    and marked.weeks[at].is_leave
    and range.to == marked.weeks[at].ending
    and time.epoch_day(range.from) == time.epoch_day(range.to) - 6
    and self == Pay { ..marked, weeks: @weeks, leave: @leave }
    and @weeks == marked.weeks.with_item_at(at, Week { ..marked.weeks[at], is_leave: false })
    and every other: Range {
      @leave.has(other) == (other == range or marked.leave.has(other))
    }
}

// Adding, removing or changing leave weeks makes no difference to a week's pay, except through the
// earning days of a bonus.
pub proof fn leave_is_ignored(
  a: Pay,
  b: Pay,
  periods: [Period],
  last_day: Date,
  count: WeekCount,
  counts_bonuses: Bool,
) {
  require b == Pay { ..a, weeks: b.weeks }
  require a.weeks.filter(week => not week.was_leave(a.leave))
    == b.weeks.filter(week => not week.was_leave(a.leave))
  require weeks_pay(a, periods, last_day, count, counts_bonuses) succeeds
  require weeks_pay(b, periods, last_day, count, counts_bonuses) succeeds

  spec first = weeks_pay(a, periods, last_day, count, counts_bonuses)
  spec second = weeks_pay(b, periods, last_day, count, counts_bonuses)

  claim first.salary == second.salary and first.variable.per_week == second.variable.per_week
  claim if not counts_bonuses { first.amount == second.amount }

  // Leave that costs a bonus some of its earning days, or none of them, never lowers a week's pay.
  claim if a.has_bonus_days_of(b, periods, last_day) { first.amount <= second.amount }

  pay_week.worked_weeks_are_kept(a.weeks, periods, a.leave)
  pay_week.worked_weeks_are_kept(b.weeks, periods, a.leave)
  if a.has_bonus_days_of(b, periods, last_day) {
    fewer_bonus_days_pay_no_less(a, b, periods, last_day, count, counts_bonuses)
  }
}

// If payslips paid the same for each earning day, their average is exactly seven times that,
// however they were cut and whatever leave was taken.
pub proof fn steady_pay_is_kept(
  pay: Pay,
  periods: [Period],
  last_day: Date,
  count: WeekCount,
  counts_bonuses: Bool,
  weekly: Amount,
) {
  require weeks_pay(pay, periods, last_day, count, counts_bonuses) succeeds
  require not pay.payslips.is_empty()
  require payslip.are_steady(pay.payslips, Calendar.new(periods, pay.leave, last_day), weekly)

  claim weeks_pay(pay, periods, last_day, count, counts_bonuses).variable.per_week == weekly

  payslip.steady_pay_is_its_average(
    pay.payslips,
    Calendar.new(periods, pay.leave, last_day),
    count,
    weekly,
  )
}
