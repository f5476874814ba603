// Works out a week's pay: the salary, plus the averages of variable pay and bonuses.

pub module

import time { Date }
import ./bonus { Bonus }
import ./calendar { Calendar, Range }
import ./money { Amount }
import ./payslip { Payslip }
import ./refusal { Refusal }
import ./service { Period, Timeline }

// The seven days through `ending`, and what they earned on top of any salary.
pub data Week { ending: Date, variable: Amount = 0, is_leave: Bool = false }

// At most one salary may be above zero. The lists may come in any order.
pub data Pay {
  weekly_salary: Amount = 0,
  monthly_salary: Amount = 0,
  annual_salary: Amount = 0,
  weeks: List<Week> = [],        // none for someone who only has a salary
  payslips: List<Payslip> = [],  // in place of weeks
  leave: List<Range> = [],       // these may overlap
  bonuses: List<Bonus> = [],     // and so may these
}

pub type WeekCount = Int where it >= 1

pub data Average {
  weeks: List<Week>,  // the weeks that were averaged, oldest first, or none with payslips
  total: Amount,
  per_week: Amount,
}

pub data WeeksPay {
  salary: Amount,
  variable: Average,
  amount: Amount,
  weeks_without_job: List<Week> = [],  // oldest first, and none that counts as leave
  leave_weeks: Size? = none,  // the weeks that count as leave, if any ranges of leave were given
  payslips: payslip.Average? = none,  // how they gave `variable`, if any were supplied
  bonuses: bonus.Average? = none,  // if any were supplied, and the formula counts them
}

pub spec fn Week.had_job(self, periods: [Period]) -> Bool {
  any day in time.epoch_day(@ending) - 6..=time.epoch_day(@ending) { service.has_job(periods, day) }
}

pub spec fn Week.was_leave(self, leave: [Range]) -> Bool {
  @is_leave or any day in time.epoch_day(@ending) - 6..=time.epoch_day(@ending) {
    calendar.is_in(leave, day)
  }
}

pub spec fn Week.was_worked(self, periods: [Period], leave: [Range]) -> Bool {
  not @was_leave(leave) and @had_job(periods)
}

// No week runs past the last day, and no two weeks share a day.
spec fn has_good_dates(weeks: [Week], last_day: Date) -> Bool {
  (every week in weeks { week.ending <= last_day }) and every i, a in weeks {
    every j, b in weeks { i == j or are_apart(a, b) }
  }
}

spec fn are_apart(a: Week, b: Week) -> Bool {
  not -7 < time.epoch_day(a.ending) - time.epoch_day(b.ending) < 7
}

// Each week ends after all those before it in the list, so none is there twice.
spec fn is_oldest_first(weeks: [Week]) -> Bool {
  every at, week in weeks {
    every before in 0..at { weeks[before].ending < week.ending }
  }
}

spec fn Pay.salary_count(self) -> Int {
  (if @weekly_salary > 0 { 1 } else { 0 })
    + (if @monthly_salary > 0 { 1 } else { 0 })
    + (if @annual_salary > 0 { 1 } else { 0 })
}

// There's some pay, and nothing is given in two ways.
spec fn Pay.has_one_of_each(self) -> Bool {
  @salary_count() <= 1
    and (@weeks.is_empty() or @payslips.is_empty())
    and (@salary_count() == 1 or not @weeks.is_empty() or not @payslips.is_empty())
}

pub spec fn Pay.is_usable(self, periods: [Period], last_day: Date) -> Bool {
  @has_one_of_each()
    and has_good_dates(@weeks, last_day)
    and payslip.have_good_dates(@payslips)
    and bonus.have_good_dates(@bonuses)
    and (every range in @leave { range.from <= range.to })
    and (@weeks.is_empty() or any week in @weeks { week.was_worked(periods, @leave) })
    and (@payslips.is_empty() or @payslip_days(periods, last_day) >= 7)
}

// Only a formula that counts bonuses asks for this.
pub spec fn Pay.can_spread_bonuses(self, periods: [Period], last_day: Date) -> Bool {
  not 1 <= @bonus_days(periods, last_day) <= 27
}

// How many earning days the payslips have between them.
spec fn Pay.payslip_days(self, periods: [Period], last_day: Date) -> Int {
  claim if result > 0 {
    any slip in @payslips { slip.range().has_earning_day(periods, @leave, last_day) }
  }

  @payslips.sum(slip => slip.range().count_earning_days(periods, @leave, last_day))
}

// The same for the bonuses, with overlaps counted once.
spec fn Pay.bonus_days(self, periods: [Period], last_day: Date) -> Int {
  range_list(service.calendar_start, time.epoch_day(last_day) + 1)
    .count(day => bonus.cover(@bonuses, day) and @earns(periods, last_day, day))
}

// A week or a payslip that was worked paid nothing.
pub spec fn Pay.has_unpaid_work(self, periods: [Period], last_day: Date) -> Bool {
  (any week in @weeks { week.was_worked(periods, @leave) and week.variable == 0 })
    or any slip in @payslips {
      slip.range().has_earning_day(periods, @leave, last_day) and slip.variable == 0
    }
}

// The day has a job, and is neither in `leave` nor in a week that's marked as leave.
pub spec fn Pay.earns(self, periods: [Period], last_day: Date, day: Int) -> Bool {
  calendar.is_earning_day(periods, @leave, last_day, day) and not is_marked(@weeks, day)
}

spec fn is_marked(weeks: [Week], day: Int) -> Bool {
  any week in weeks {
    week.is_leave and time.epoch_day(week.ending) - 6 <= day <= time.epoch_day(week.ending)
  }
}

pub spec fn Pay.earned_bonuses(self, periods: [Period], last_day: Date) -> [Bonus] {
  @bonuses.filter(paid => @has_earned(paid, periods, last_day))
}

spec fn Pay.has_earned(self, paid: Bonus, periods: [Period], last_day: Date) -> Bool {
  any day in time.epoch_day(paid.from)..=time.epoch_day(paid.to) { @earns(periods, last_day, day) }
}

// The same bonuses count in both, and `other` gives them no earning day that this doesn't.
pub spec fn Pay.has_bonus_days_of(self, other: Pay, periods: [Period], last_day: Date) -> Bool {
  @earned_bonuses(periods, last_day) == other.earned_bonuses(periods, last_day) and every day: Int {
    if other.earns(periods, last_day, day) and bonus.cover(other.bonuses, day) {
      @earns(periods, last_day, day)
    }
  }
}

// The two differ only in weeks that weren't worked, in payslips and bonuses with no earning day,
// and in leave that changes no payslip's or bonus's earning days.
pub spec fn Pay.has_same_work(self, other: Pay, periods: [Period], last_day: Date) -> Bool {
  @weekly_salary == other.weekly_salary
    and @monthly_salary == other.monthly_salary
    and @annual_salary == other.annual_salary
    and (@leave == other.leave or @payslips.is_empty() and other.payslips.is_empty())
    and @weeks.filter(week => week.was_worked(periods, @leave))
      == other.weeks.filter(week => week.was_worked(periods, other.leave))
    and @payslips.filter(slip => slip.range().has_earning_day(periods, @leave, last_day))
      == other.payslips.filter(slip => slip.range().has_earning_day(periods, @leave, last_day))
    and @has_bonus_days_of(other, periods, last_day)
    and other.has_bonus_days_of(self, periods, last_day)
}

// This is `marked`, except that one of its leave weeks isn't marked, and has its seven days in
// `leave` instead.
pub spec fn Pay.gives_as_leave(self, marked: Pay, at: Int, range: Range) -> Bool {
  0 <= at < marked.weeks.size
    and marked.weeks[at].is_leave
    and range.to == marked.weeks[at].ending
    and time.epoch_day(range.from) == time.epoch_day(range.to) - 6
    and self == Pay { ..marked, weeks: @weeks, leave: @leave }
    and @weeks == marked.weeks.with_item_at(at, Week { ..marked.weeks[at], is_leave: false })
    and every other: Range {
      @leave.has(other) == (other == range or marked.leave.has(other))
    }
}

// Averages the latest `count` weeks that were worked, or as many weeks' worth of the payslips'
// earning days, or all of them if there are fewer.
pub fn weeks_pay(
  pay: Pay,
  periods: [Period],
  last_day: Date,
  count: WeekCount,
  counts_bonuses: Bool = true,
) -> WeeksPay fails Refusal {
  claim if succeeds {
    result.amount.units
      == result.salary.units
        + result.variable.per_week.units
        + (result.bonuses?.per_week.units else 0)
  }

  claim if succeeds and pay.payslips.is_empty() {
    result.payslips is none
      and result.variable
        == average(pay.weeks.filter(week => week.was_worked(periods, pay.leave)), count)
  }

  claim if succeeds and not pay.payslips.is_empty() {
    taken = payslip.average(pay.payslips, Calendar.new(periods, pay.leave, last_day), count)
    result.payslips == taken
      and result.variable.weeks.is_empty()
      and result.variable.total == taken.total
      and result.variable.per_week == taken.per_week
  }

  claim if succeeds {
    if counts_bonuses and not pay.bonuses.is_empty() {
      result.bonuses == bonus.average(pay.bonuses, Calendar.new(periods, pay.all_leave(), last_day))
    } else {
      result.bonuses is none
    }
  }

  claim if succeeds and result.amount == 0 { pay.has_unpaid_work(periods, last_day) }

  // A week's salary is a 52nd of a year's, rounded up to a whole cent.
  claim if succeeds {
    result.salary.units
      == (
        52 * pay.weekly_salary.units + 12 * pay.monthly_salary.units + pay.annual_salary.units
      ).ceil_div(52)
  }

  // However much leave was taken, variable pay isn't put below the worst week of real work.
  claim if succeeds and not pay.weeks.is_empty() {
    any week in pay.weeks {
      week.was_worked(periods, pay.leave) and week.variable <= result.variable.per_week
    }
  }

  // However few days earned it, no pay is worth more for a week than all of it came to.
  claim if succeeds and not pay.payslips.is_empty() {
    result.variable.per_week.units <= pay.payslips.sum(slip => slip.variable.units)
  }

  claim if succeeds and result.bonuses is some(spread) {
    spread.per_week.units <= pay.bonuses.sum(paid => paid.amount.units)
  }

  // No week is averaged twice.
  claim if succeeds { is_oldest_first(result.variable.weeks) }

  // The weeks with no job are listed once each, unless they're leave, and no others are.
  claim if succeeds {
    every week: Week {
      result.weeks_without_job.has(week)
        == (pay.weeks.has(week) and not week.was_leave(pay.leave) and not week.had_job(periods))
    }
  }

  claim if succeeds { is_oldest_first(result.weeks_without_job) }

  claim if succeeds and result.leave_weeks is some(weeks) {
    weeks == pay.weeks.count(week => week.was_leave(pay.leave))
  }

  spec is_usable = pay.is_usable(periods, last_day)
    and (not counts_bonuses or pay.can_spread_bonuses(periods, last_day))

  // Bad dates and too few days are always refused, and a usable history only if a figure is too
  // large.
  claim if succeeds { is_usable }
  claim if is_usable and service.are_usable(periods, last_day) {
    succeeds or fails Refusal.too_large
  }

  pay.check_kinds()
  check_dates(pay.weeks, last_day)
  bonus.check_dates(pay.bonuses)

  // Only a bonus needs the days of the marked weeks, and they take time to sort.
  days = Calendar.new(
    periods,
    if pay.bonuses.is_empty() { pay.leave } else { pay.all_leave() },
    last_day,
  )
  prove if pay.weeks.is_empty() {
    pay.payslips.sum(slip => days.earning_days(slip.range())) == pay.payslip_days(periods, last_day)
  } by {
    payslip_days_agree(pay, periods, last_day, days)
  }

  prove if not pay.bonuses.is_empty() {
    days.earning_days_in(pay.bonuses.map(paid => paid.range())).size
      == pay.bonus_days(periods, last_day)
  } by {
    bonus_days_agree(pay, periods, last_day, days)
  }

  Calendar { jobs, leave } = days

  // The timelines give the same answer for each week as a search of the periods and leave would.
  prove every week in pay.weeks { week.falls_in(jobs) == week.had_job(periods) }
  prove every week in pay.weeks { week.counts_as_leave(leave) == week.was_leave(pay.leave) }
  worked = pay.weeks.filter(week => not week.counts_as_leave(leave) and week.falls_in(jobs))
  prove worked == pay.weeks.filter(week => week.was_worked(periods, pay.leave)) by {
    filter_same(
      pay.weeks,
      week => not week.counts_as_leave(leave) and week.falls_in(jobs),
      week => week.was_worked(periods, pay.leave),
    )
  }

  without_job =
    pay.weeks.filter(week => not week.counts_as_leave(leave) and not week.falls_in(jobs))

  // An average of nothing would be zero, and then leave or a break would have cost all of the
  // variable pay.
  if worked.is_empty() and not pay.weeks.is_empty() {
    fail if without_job.is_empty() { Refusal.only_leave_weeks } else { Refusal.no_working_weeks }
  }

  // Weeks that passed `check_dates` end on different days, so neither list repeats one.
  prove pay.weeks.all_distinct(week => week.ending)
  prove worked.all_distinct(week => week.ending)
  prove without_job.all_distinct(week => week.ending)
  payslips = if pay.payslips.is_empty() { none } else { payslip.average(pay.payslips, days, count) }
  variable = if payslips is some(taken) {
    Average { weeks: [], total: taken.total, per_week: taken.per_week }
  } else {
    average(worked, count)
  }

  bonuses = if counts_bonuses and not pay.bonuses.is_empty() {
    bonus.average(pay.bonuses, days)
  } else {
    none
  }

  salary = pay.salary_for_week()
  WeeksPay {
    salary,
    variable,
    amount: money.total([salary, variable.per_week, bonuses?.per_week else 0]),
    weeks_without_job: without_job.sorted_by(week => week.ending),
    leave_weeks: if pay.leave.is_empty() {
      none
    } else {
      pay.weeks.count(week => week.counts_as_leave(leave))
    },
    payslips,
    bonuses,
  }
}

fn Pay.check_kinds(self) {
  claim succeeds == @has_one_of_each()

  salaries = [@weekly_salary, @monthly_salary, @annual_salary].count(salary => salary > 0)
  if salaries > 1 { fail Refusal.several_salaries }
  if not @weeks.is_empty() and not @payslips.is_empty() { fail Refusal.weeks_and_payslips }
  if salaries == 0 and @weeks.is_empty() and @payslips.is_empty() { fail Refusal.no_pay }
}

fn Pay.salary_for_week(self) -> Amount {
  if @annual_salary > 0 { return @annual_salary.div(52, :ceiling) }
  if @monthly_salary > 0 { return @monthly_salary.mul_div(12, 52, :ceiling) else never }
  @weekly_salary
}

// A week that's marked as leave is seven more days of it.
fn Pay.all_leave(self) -> List<Range> {
  claim if @weeks.is_empty() { result == @leave }
  claim (every range in result { range.from <= range.to })
    == (every range in @leave { range.from <= range.to })
  claim every day: Int {
    calendar.is_in(result, day)
      == (calendar.is_in(@leave, day) or day >= service.calendar_start and is_marked(@weeks, day))
  }

  @leave + @weeks.filter(week => week.is_leave).map(week => week.range())
}

// A week may begin before the calendar does, and nobody had a job then.
fn Week.range(self) -> Range {
  claim result.to == @ending and result.from <= result.to
  claim time.epoch_day(result.from) == max(time.epoch_day(@ending) - 6, service.calendar_start)

  Range { from: @ending.plus_days(-6) else Date { year: 0, month: 1, day: 1 }, to: @ending }
}

// One day is enough.
fn Week.falls_in(self, days: Timeline) -> Bool {
  last: Int = @ending.day_number()
  days.covers_any(last - 6, last)
}

fn Week.counts_as_leave(self, leave: Timeline) -> Bool { @is_leave or @falls_in(leave) }

// Adding, removing or changing leave weeks makes no difference to a week's pay, except through the
// earning days of a bonus.
pub proof fn leave_is_ignored(
  a: Pay,
  b: Pay,
  periods: [Period],
  last_day: Date,
  count: WeekCount,
  counts_bonuses: Bool,
) {
  require b == Pay { ..a, weeks: b.weeks }
  require a.weeks.filter(week => not week.was_leave(a.leave))
    == b.weeks.filter(week => not week.was_leave(a.leave))
  require weeks_pay(a, periods, last_day, count, counts_bonuses) succeeds
  require weeks_pay(b, periods, last_day, count, counts_bonuses) succeeds

  spec first = weeks_pay(a, periods, last_day, count, counts_bonuses)
  spec second = weeks_pay(b, periods, last_day, count, counts_bonuses)

  claim first.salary == second.salary and first.variable.per_week == second.variable.per_week
  claim if not counts_bonuses { first.amount == second.amount }

  // Leave that costs a bonus some of its earning days, or none of them, never lowers a week's pay.
  claim if a.has_bonus_days_of(b, periods, last_day) { first.amount <= second.amount }

  worked_weeks_are_kept(a.weeks, periods, a.leave)
  worked_weeks_are_kept(b.weeks, periods, a.leave)
  if a.has_bonus_days_of(b, periods, last_day) {
    fewer_bonus_days_pay_no_less(a, b, periods, last_day, count, counts_bonuses)
  }
}

// Marking a week as leave is the same as giving its seven days in `leave`.
internal proof fn marking_is_the_same_work(
  marked: Pay,
  ranged: Pay,
  at: Int,
  range: Range,
  periods: [Period],
  last_day: Date,
) {
  require ranged.gives_as_leave(marked, at, range)
  require marked.is_usable(periods, last_day)

  claim marked.has_same_work(ranged, periods, last_day)

  prove every day: Int {
    calendar.is_in(ranged.leave, day)
      == (calendar.is_in(marked.leave, day)
        or time.epoch_day(range.from) <= day <= time.epoch_day(range.to))
  }

  // So the two have the same earning days.
  prove every day: Int {
    marked.earns(periods, last_day, day) == ranged.earns(periods, last_day, day)
  }

  same_days_are_same_bonus_days(marked, ranged, periods, last_day)

  // No other week has any of those days.
  prove every week in marked.weeks { week.was_leave(marked.leave) == week.was_leave(ranged.leave) }
  filter_same(
    marked.weeks,
    week => week.was_worked(periods, marked.leave),
    week => week.was_worked(periods, ranged.leave),
  )
  prove not marked.weeks[at].was_worked(periods, ranged.leave)
    and not ranged.weeks[at].was_worked(periods, ranged.leave)
}

// If payslips paid the same for each earning day, their average is exactly seven times that,
// however they were cut and whatever leave was taken.
pub proof fn steady_pay_is_kept(
  pay: Pay,
  periods: [Period],
  last_day: Date,
  count: WeekCount,
  counts_bonuses: Bool,
  weekly: Amount,
) {
  require weeks_pay(pay, periods, last_day, count, counts_bonuses) succeeds
  require not pay.payslips.is_empty()
  require payslip.are_steady(pay.payslips, Calendar.new(periods, pay.leave, last_day), weekly)

  claim weeks_pay(pay, periods, last_day, count, counts_bonuses).variable.per_week == weekly

  payslip.steady_pay_is_its_average(
    pay.payslips,
    Calendar.new(periods, pay.leave, last_day),
    count,
    weekly,
  )
}

// Of the pay weeks, payslips and bonuses, only those that were worked affect a week's pay.
internal proof fn same_work_pays_the_same(
  a: Pay,
  b: Pay,
  periods: [Period],
  last_day: Date,
  count: WeekCount,
  counts_bonuses: Bool,
) {
  require a.has_same_work(b, periods, last_day)
  require weeks_pay(a, periods, last_day, count, counts_bonuses) succeeds
  require weeks_pay(b, periods, last_day, count, counts_bonuses) succeeds

  claim weeks_pay(a, periods, last_day, count, counts_bonuses).amount
    == weeks_pay(b, periods, last_day, count, counts_bonuses).amount

  prove a.payslips.is_empty() == b.payslips.is_empty()

  if not a.payslips.is_empty() {
    calendar_agrees(a, periods, last_day)
    calendar_agrees(b, periods, last_day)
    payslip.only_earned_ones_count(
      a.payslips,
      b.payslips,
      Calendar.new(periods, a.leave, last_day),
      count,
    )
  }

  fewer_bonus_days_pay_no_less(a, b, periods, last_day, count, counts_bonuses)
  fewer_bonus_days_pay_no_less(b, a, periods, last_day, count, counts_bonuses)
}

// A bonus is spread over fewer days only to its gain.
proof fn fewer_bonus_days_pay_no_less(
  a: Pay,
  b: Pay,
  periods: [Period],
  last_day: Date,
  count: WeekCount,
  counts_bonuses: Bool,
) {
  require a.has_bonus_days_of(b, periods, last_day)
  require weeks_pay(a, periods, last_day, count, counts_bonuses) succeeds
  require weeks_pay(b, periods, last_day, count, counts_bonuses) succeeds

  claim (weeks_pay(a, periods, last_day, count, counts_bonuses).bonuses?.per_week.units else 0)
    <= (weeks_pay(b, periods, last_day, count, counts_bonuses).bonuses?.per_week.units else 0)

  if counts_bonuses and not a.bonuses.is_empty() {
    calendar_agrees(a, periods, last_day)
    days = Calendar.new(periods, a.all_leave(), last_day)
    if b.bonuses.is_empty() {
      bonus.unearned_ones_pay_nothing(a.bonuses, days)
    } else {
      calendar_agrees(b, periods, last_day)
      bonus.fewer_days_pay_no_less(
        a.bonuses,
        b.bonuses,
        days,
        Calendar.new(periods, b.all_leave(), last_day),
      )
    }
  }
}

// A Calendar finds the same days, payslips and bonuses as a search of the periods, leave and weeks
// would.
proof fn calendar_agrees(pay: Pay, periods: [Period], last_day: Date) {
  require Calendar.new(periods, pay.all_leave(), last_day) succeeds

  spec days = Calendar.new(periods, pay.all_leave(), last_day)

  claim every day: Int { days.earns(day) == pay.earns(periods, last_day, day) }
  claim if pay.weeks.is_empty() {
    pay.payslips.filter(slip => slip.range().has_earning_day(periods, pay.leave, last_day))
      == pay.payslips.filter(slip => days.earning_days(slip.range()) > 0)
  }

  claim pay.earned_bonuses(periods, last_day)
    == pay.bonuses.filter(paid => days.earning_days(paid.range()) > 0)

  filter_same(
    pay.bonuses,
    paid => pay.has_earned(paid, periods, last_day),
    paid => days.earning_days(paid.range()) > 0,
  )
}

// So it counts as many earning days for the payslips, and for the bonuses.
proof fn payslip_days_agree(pay: Pay, periods: [Period], last_day: Date, days: Calendar) {
  require every day: Int {
    days.earns(day) == calendar.is_earning_day(periods, pay.leave, last_day, day)
  }

  claim pay.payslips.sum(slip => days.earning_days(slip.range()))
    == pay.payslip_days(periods, last_day)

  prove every slip in pay.payslips {
    days.earning_days(slip.range()) == slip.range().count_earning_days(periods, pay.leave, last_day)
  } by {
    calendar.counts_agree(days, slip.range(), periods, pay.leave, last_day)
  }
}

proof fn bonus_days_agree(pay: Pay, periods: [Period], last_day: Date, days: Calendar) {
  require bonus.have_good_dates(pay.bonuses)
  require every day: Int { days.earns(day) == pay.earns(periods, last_day, day) }

  spec found = days.earning_days_in(pay.bonuses.map(paid => paid.range()))

  claim found.size == pay.bonus_days(periods, last_day)

  prove every day: Int {
    calendar.is_in(pay.bonuses.map(paid => paid.range()), day) == bonus.cover(pay.bonuses, day)
  }

  calendar.each_day_is_counted_once(
    found,
    service.calendar_start,
    time.epoch_day(last_day) + 1,
    day => bonus.cover(pay.bonuses, day) and pay.earns(periods, last_day, day),
  )
}

// A week with no job has no earning day to lose.
internal proof fn weeks_with_no_job_are_no_work(a: Pay, b: Pay, periods: [Period], last_day: Date) {
  require b == Pay { ..a, weeks: b.weeks }
  require a.weeks.filter(week => week.had_job(periods))
    == b.weeks.filter(week => week.had_job(periods))

  claim a.has_same_work(b, periods, last_day)

  worked_weeks_are_kept(a.weeks, periods, a.leave)
  worked_weeks_are_kept(b.weeks, periods, a.leave)
  prove every day: Int {
    if service.has_job(periods, day) {
      is_marked(a.weeks, day) == is_marked(a.weeks.filter(week => week.had_job(periods)), day)
    }
  }

  // The same goes for `b`, so the two have the same earning days.
  prove every day: Int {
    a.earns(periods, last_day, day) == b.earns(periods, last_day, day)
  }

  same_days_are_same_bonus_days(a, b, periods, last_day)
}

proof fn same_days_are_same_bonus_days(a: Pay, b: Pay, periods: [Period], last_day: Date) {
  require a.bonuses == b.bonuses
  require every day: Int {
    a.earns(periods, last_day, day) == b.earns(periods, last_day, day)
  }

  claim a.has_bonus_days_of(b, periods, last_day) and b.has_bonus_days_of(a, periods, last_day)

  prove every paid in a.bonuses {
    a.has_earned(paid, periods, last_day) == b.has_earned(paid, periods, last_day)
  }

  filter_same(
    a.bonuses,
    paid => a.has_earned(paid, periods, last_day),
    paid => b.has_earned(paid, periods, last_day),
  )
}

// Taking out the leave, or the weeks with no job, takes out no week that was worked.
proof fn worked_weeks_are_kept(weeks: [Week], periods: [Period], leave: [Range]) {
  spec worked = weeks.filter(week => week.was_worked(periods, leave))

  claim weeks
      .filter(week => not week.was_leave(leave))
      .filter(week => week.was_worked(periods, leave))
    == worked
  claim weeks.filter(week => week.had_job(periods)).filter(week => week.was_worked(periods, leave))
    == worked
}

fn average(worked: [Week], count: WeekCount) -> Average {
  claim succeeds or fails Refusal.too_large

  // No week is used twice, and the oldest comes first.
  claim if succeeds and worked.all_distinct(week => week.ending) { is_oldest_first(result.weeks) }

  // The latest weeks are the ones that are used.
  claim if succeeds { result.weeks.size == min(count, worked.size) }
  claim if succeeds {
    every used in result.weeks { worked.has(used) }
  }

  claim if succeeds {
    every week in worked {
      result.weeks.has(week) or every used in result.weeks { week.ending <= used.ending }
    }
  }

  claim if succeeds {
    result.total.units == result.weeks.sum(week => week.variable.units)
  }

  claim if worked.is_empty() { succeeds and result.per_week == 0 }

  // The mean is rounded up to a whole cent.
  claim if succeeds and not worked.is_empty() {
    result.per_week.units
      == result.weeks.sum(week => week.variable.units).ceil_div(result.weeks.size)
  }

  claim if succeeds and not worked.is_empty() {
    any week in worked { week.variable <= result.per_week }
  }

  if worked.is_empty() { return Average { weeks: [], total: 0, per_week: 0 } }
  by_date = worked.sorted_by(week => week.ending)
  weeks = by_date.last_items(count)
  total = money.total(weeks.map(week => week.variable))
  per_week = total.div(weeks.size, :ceiling)
  proof some_week_is_at_most(weeks, per_week.units)
  Average { weeks, total, per_week }
}

proof fn some_week_is_at_most(weeks: [Week], mean: Int) {
  require weeks.size > 0, weeks.sum(week => week.variable.units) <= mean * weeks.size

  claim any week in weeks { week.variable.units <= mean }
}

// A part week or a repeated one would distort the average.
fn check_dates(weeks: [Week], last_day: Date) {
  claim succeeds == has_good_dates(weeks, last_day)

  endings = weeks.map(week => week.ending).sorted()
  for at, ending in endings {
    if ending > last_day { fail Refusal.week_ends_after_last_day(ending) }
    if at > 0 and time.days_between(endings[at - 1], ending) < 7 {
      fail Refusal.weeks_overlap(endings[at - 1], ending)
    }
  }
}
