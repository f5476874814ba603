// Works out a week's pay, which is the sum of three parts:
// - a week's salary
// - average variable pay, from either pay weeks (pay_week.stet) or payslips (payslip.stet)
// - the average bonus (bonus.stet), if the formula counts it

pub module

part pay_laws, proofs/pay

import time { Date }
import ./bonus { Bonus }
import ./calendar { Calendar, Range }
import ./money { Amount }
import ./pay_week
import ./payslip { Payslip }
import ./refusal { Refusal }
import ./service { Period }
import ./timeline { Timeline }

pub type Week = pay_week.Week
pub type WeekCount = pay_week.WeekCount
pub type Average = pay_week.Average

// At most one salary may be above zero. The lists may come in any order.
pub data Pay {
  weekly_salary: Amount = 0,
  monthly_salary: Amount = 0,
  annual_salary: Amount = 0,
  weeks: List<Week> = [],        // none for someone who only has a salary
  payslips: List<Payslip> = [],  // in place of weeks
  leave: List<Range> = [],       // these may overlap
  bonuses: List<Bonus> = [],     // and so may these
}

// The one salary that a Pay gives, and what it's for.
internal type Salary = weekly(Amount) | monthly(Amount) | annual(Amount)

pub data WeeksPay {
  salary: Amount,
  variable: Average,
  amount: Amount,
  weeks_without_job: List<Week> = [],  // oldest first, and none that counts as leave
  leave_weeks: Size? = none,           // only if `leave` was given: see `count_leave_weeks`
  payslips: payslip.Average? = none,   // how they gave `variable`, if any were supplied
  bonuses: bonus.Average? = none,      // if any were supplied, and the formula counts them
}

// Averages the latest `count` weeks that were worked, or as many weeks' worth of the payslips'
// earning days, or all of them if there are fewer.
pub fn weeks_pay(
  pay: Pay,
  periods: [Period],
  last_day: Date,
  count: WeekCount,
  counts_bonuses: Bool = true,
) -> WeeksPay fails Refusal {
  claim if succeeds {
    result.amount.units
      == result.salary.units
        + result.variable.per_week.units
        + (result.bonuses?.per_week.units else 0)
  }

  claim if succeeds and pay.payslips.is_empty() {
    result.payslips is none
      and result.variable
        == pay_week.average(pay.weeks.filter(week => week.was_worked(periods, pay.leave)), count)
  }

  claim if succeeds and not pay.payslips.is_empty() {
    taken = payslip.average(pay.payslips, Calendar.new(periods, pay.leave, last_day), count)
    result.payslips == taken
      and result.variable.weeks.is_empty()
      and result.variable.total == taken.total
      and result.variable.per_week == taken.per_week
  }

  claim if succeeds {
    if counts_bonuses and not pay.bonuses.is_empty() {
      result.bonuses == bonus.average(pay.bonuses, Calendar.new(periods, pay.all_leave(), last_day))
    } else {
      result.bonuses is none
    }
  }

  claim if succeeds and result.amount == 0 { pay.has_unpaid_work(periods, last_day) }

  // A week's salary is a 52nd of a year's, rounded up to a whole cent.
  claim if succeeds {
    result.salary.units
      == (
        52 * pay.weekly_salary.units + 12 * pay.monthly_salary.units + pay.annual_salary.units
      ).ceil_div(52)
  }

  // However much leave was taken, variable pay isn't put below the worst week of real work.
  claim if succeeds and not pay.weeks.is_empty() {
    any week in pay.weeks {
      week.was_worked(periods, pay.leave) and week.variable <= result.variable.per_week
    }
  }

  // However few days earned it, no pay is worth more for a week than all of it came to.
  claim if succeeds and not pay.payslips.is_empty() {
    result.variable.per_week.units <= pay.payslips.sum(slip => slip.variable.units)
  }

  claim if succeeds and result.bonuses is some(spread) {
    spread.per_week.units <= pay.bonuses.sum(paid => paid.amount.units)
  }

  // No week is averaged twice.
  claim if succeeds { pay_week.is_oldest_first(result.variable.weeks) }

  // The weeks with no job are listed once each, unless they're leave, and no others are.
  claim if succeeds {
    every week: Week {
      result.weeks_without_job.has(week)
        == (pay.weeks.has(week) and not week.was_leave(pay.leave) and not week.had_job(periods))
    }
  }

  claim if succeeds { pay_week.is_oldest_first(result.weeks_without_job) }

  claim if succeeds and result.leave_weeks is some(weeks) {
    weeks == pay.weeks.count(week => week.was_leave(pay.leave))
  }

  claim if succeeds { (result.leave_weeks is none) == pay.leave.is_empty() }

  spec is_usable = pay.is_usable(periods, last_day)
    and (not counts_bonuses or pay.can_spread_bonuses(periods, last_day))

  // Bad dates and too few days are always refused, and a usable history only if a figure is too
  // large.
  claim if succeeds { is_usable }
  claim if is_usable and service.are_usable(periods, last_day) {
    succeeds or fails Refusal.too_large
  }

  pay.check(last_day)
  days = pay.calendar(periods, last_day)
  weeks = pay_week.group(pay.weeks, days)

  salary = pay.salary().per_week()
  payslips = if pay.payslips.is_empty() { none } else { payslip.average(pay.payslips, days, count) }
  variable = if payslips is some(taken) {
    Average { weeks: [], total: taken.total, per_week: taken.per_week }
  } else {
    pay_week.average(weeks.worked, count)
  }

  has_bonuses = counts_bonuses and not pay.bonuses.is_empty()
  bonuses = if has_bonuses { bonus.average(pay.bonuses, days) } else { none }
  WeeksPay {
    salary,
    variable,
    amount: money.total([salary, variable.per_week, bonuses?.per_week else 0]),
    weeks_without_job: weeks.without_job,
    leave_weeks: if pay.leave.is_empty() {
      none
    } else {
      pay_week.count_leave(pay.weeks, days.leave)
    },
    payslips,
    bonuses,
  }
}

// How many of `pay`'s weeks count as leave. Callers and --json are promised `leave_weeks` only if
// `leave` was given, though weeks can be marked without it.
internal fn WeeksPay.count_leave_weeks(self, pay: Pay) -> Size {
  claim if @leave_weeks is none and pay.leave.is_empty() {
    result == pay.weeks.count(week => week.was_leave(pay.leave))
  }

  @leave_weeks else pay_week.count_leave(pay.weeks, Timeline.of([]))
}

// Of several mistakes, the first that's found is the one that's named. Leave is checked next, as
// the calendar is made, and payslips as they're averaged.
fn Pay.check(self, last_day: Date) {
  claim succeeds
    == (@has_one_of_each()
      and pay_week.has_good_dates(@weeks, last_day)
      and bonus.have_good_dates(@bonuses))

  salaries = [@weekly_salary, @monthly_salary, @annual_salary].count(salary => salary > 0)
  if salaries > 1 { fail Refusal.several_salaries }
  if not @weeks.is_empty() and not @payslips.is_empty() { fail Refusal.weeks_and_payslips }
  if salaries == 0 and @weeks.is_empty() and @payslips.is_empty() { fail Refusal.no_pay }
  pay_week.check_dates(@weeks, last_day)
  bonus.check_dates(@bonuses)
}

// The one calendar that pay weeks, payslips and bonuses all go by.
fn Pay.calendar(self, periods: [Period], last_day: Date) -> Calendar {
  spec has_good_dates =
    pay_week.has_good_dates(@weeks, last_day) and bonus.have_good_dates(@bonuses)

  // It gives the same answers as a search of the periods, leave and weeks would.
  claim if succeeds and has_good_dates {
    every week in @weeks {
      week.falls_in(result.jobs) == week.had_job(periods)
        and week.counts_as_leave(result.leave) == week.was_leave(@leave)
    }
  }

  claim if succeeds and has_good_dates {
    @weeks.filter(week => week.counts_as_worked(result))
      == @weeks.filter(week => week.was_worked(periods, @leave))
  } by {
    filter_same(
      @weeks,
      week => week.counts_as_worked(result),
      week => week.was_worked(periods, @leave),
    )
  }

  claim if succeeds and @weeks.is_empty() {
    every slip in @payslips {
      (result.count_earning_days(slip.range()) > 0)
        == slip.range().has_earning_day(periods, @leave, last_day)
    }
  }

  claim if succeeds and @weeks.is_empty() {
    @payslips.sum(slip => result.count_earning_days(slip.range()))
      == @payslip_days(periods, last_day)
  } by {
    payslip_days_agree(self, periods, last_day, result)
  }

  claim if succeeds and has_good_dates and not @bonuses.is_empty() {
    result.list_earning_days(@bonuses.map(paid => paid.range())).size
      == @bonus_days(periods, last_day)
  } by {
    bonus_days_agree(self, periods, last_day, result)
  }

  // Only a bonus needs the days of the marked weeks, and they take time to sort.
  Calendar.new(periods, if @bonuses.is_empty() { @leave } else { @all_leave() }, last_day)
}

internal fn Pay.salary(self) -> Salary {
  if @annual_salary > 0 { return :annual(@annual_salary) }
  if @monthly_salary > 0 { return :monthly(@monthly_salary) }
  :weekly(@weekly_salary)
}

fn Salary.per_week(self) -> Amount {
  match self {
    :weekly(amount) => amount
    :monthly(amount) => amount.mul_div(12, 52, :ceiling) else never
    :annual(amount) => amount.div(52, :ceiling)
  }
}

// A week that's marked as leave is seven more days of it.
fn Pay.all_leave(self) -> List<Range> {
  claim if @weeks.is_empty() { result == @leave }
  claim (every range in result { range.from <= range.to })
    == (every range in @leave { range.from <= range.to })
  claim every day: Int {
    calendar.is_in(result, day)
      == (calendar.is_in(@leave, day)
        or day >= timeline.calendar_start and pay_week.is_marked(@weeks, day))
  }

  @leave + @weeks.filter(week => week.is_leave).map(week => week.range())
}

pub spec fn Pay.is_usable(self, periods: [Period], last_day: Date) -> Bool {
  @has_one_of_each()
    and pay_week.has_good_dates(@weeks, last_day)
    and payslip.have_good_dates(@payslips)
    and bonus.have_good_dates(@bonuses)
    and (every range in @leave { range.from <= range.to })
    and (@weeks.is_empty() or any week in @weeks { week.was_worked(periods, @leave) })
    and (@payslips.is_empty() or @payslip_days(periods, last_day) >= 7)
}

// There's some pay, and nothing is given in two ways.
spec fn Pay.has_one_of_each(self) -> Bool {
  @salary_count() <= 1
    and (@weeks.is_empty() or @payslips.is_empty())
    and (@salary_count() == 1 or not @weeks.is_empty() or not @payslips.is_empty())
}

spec fn Pay.salary_count(self) -> Int {
  (if @weekly_salary > 0 { 1 } else { 0 })
    + (if @monthly_salary > 0 { 1 } else { 0 })
    + (if @annual_salary > 0 { 1 } else { 0 })
}

// Only a formula that counts bonuses asks for this.
pub spec fn Pay.can_spread_bonuses(self, periods: [Period], last_day: Date) -> Bool {
  not 1 <= @bonus_days(periods, last_day) <= 27
}

// How many earning days the payslips have between them.
spec fn Pay.payslip_days(self, periods: [Period], last_day: Date) -> Int {
  claim if result > 0 {
    any slip in @payslips { slip.range().has_earning_day(periods, @leave, last_day) }
  }

  @payslips.sum(slip => slip.range().count_earning_days(periods, @leave, last_day))
}

// The same for the bonuses, with overlaps counted once.
spec fn Pay.bonus_days(self, periods: [Period], last_day: Date) -> Int {
  range_list(timeline.calendar_start, time.epoch_day(last_day) + 1)
    .count(day => bonus.cover(@bonuses, day) and @earns(periods, last_day, day))
}

// A week or a payslip that was worked paid nothing.
pub spec fn Pay.has_unpaid_work(self, periods: [Period], last_day: Date) -> Bool {
  (any week in @weeks { week.was_worked(periods, @leave) and week.variable == 0 })
    or any slip in @payslips {
      slip.range().has_earning_day(periods, @leave, last_day) and slip.variable == 0
    }
}

// The day has a job, and is neither in `leave` nor in a week that's marked as leave.
pub spec fn Pay.earns(self, periods: [Period], last_day: Date, day: Int) -> Bool {
  calendar.is_at_work(periods, @leave, last_day, day) and not pay_week.is_marked(@weeks, day)
}
