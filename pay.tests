import ./helpers { date, days_after, range }
import ./money { Money }

fn last_day() -> Date { date("2026-12-31") }

fn one_long_job() -> List<Period> { [Period { from: date("1900-01-01") }] }

fn worked(weeks_ago: Int, variable: Amount) -> Week {
  Week { ending: days_after(last_day(), -7 * weeks_ago), variable }
}

fn on_leave(weeks_ago: Int, variable: Amount) -> Week {
  Week { ..worked(weeks_ago, variable), is_leave: true }
}

fn averaged(take weeks: List<Week>, count: WeekCount) -> Amount {
  weeks_pay(Pay { weeks }, one_long_job(), last_day(), count).amount
}

test "a salary with no variable pay is a week's pay" {
  expect weeks_pay(Pay { weekly_salary: 500 }, one_long_job(), last_day(), 12).amount == 500
}

test "the smallest salary is enough to count as pay" {
  expect weeks_pay(Pay { weekly_salary: 0.01 }, one_long_job(), last_day(), 12).amount == 0.01
}

fn amount_of(pay: Pay) -> Amount { weeks_pay(pay, one_long_job(), last_day(), 12).amount }

test "a year's salary is paid over 52 weeks, and part of a cent goes to the employee" {
  expect amount_of(Pay { annual_salary: 52_000 }) == 1000
  expect amount_of(Pay { annual_salary: 41_000 }) == 788.47
  expect amount_of(Pay { annual_salary: 0.01 }) == 0.01
  expect amount_of(Pay { monthly_salary: 3380 }) == 780
  expect amount_of(Pay { monthly_salary: 2000 }) == 461.54
}

test "a month's salary isn't too large just because a year of it would be" {
  expect amount_of(Pay { monthly_salary: Money.units(13 * 700_000_000_000_000_000) }).units
    == 3 * 700_000_000_000_000_000
}

test "only one salary may be above zero" {
  pay = each(
    Pay { weekly_salary: 1, monthly_salary: 1 },
    Pay { weekly_salary: 1, annual_salary: 52 },
    Pay { monthly_salary: 1, annual_salary: 12 },
  )
  expect amount_of(pay) fails :several_salaries
}

test "bonuses alone aren't enough to count as pay" {
  bonuses: List<Bonus> = [Bonus { from: date("2026-01-01"), to: last_day(), amount: 5200 }]
  expect amount_of(Pay { bonuses }) fails :no_pay
}

test "the average reaches back past leave to earlier weeks" {
  weeks = [worked(2, 200), on_leave(1, 0), worked(3, 9000), worked(0, 100)]
  result = weeks_pay(Pay { weekly_salary: 500, weeks }, one_long_job(), last_day(), 2)
  expect result.variable.weeks == [worked(2, 200), worked(0, 100)]
  expect (result.variable.total, result.variable.per_week, result.amount) == (300, 150, 650)
}

test "a short history is averaged over the weeks that it has" {
  expect averaged([worked(0, 100), worked(1, 0), on_leave(2, 900)], 12) == 50
}

test "part of a cent goes to the employee" {
  expect averaged([worked(0, 100), worked(1, 0), worked(2, 0)], 3) == 33.34
}

test "weeks that can't give a fair average are refused" {
  expect averaged([on_leave(0, 10), on_leave(1, 10)], 12) fails :only_leave_weeks
  expect averaged([worked(-1, 10)], 12) fails :week_ends_after_last_day(_)
  expect averaged([worked(1, 10), worked(0, 10), on_leave(1, 0)], 12) fails :weeks_overlap(_, _)
  expect averaged([worked(0, 10), Week { ending: date("2026-12-25") }], 12) fails :weeks_overlap(
    _, _,
  )

  most = Money.units(Int.max_value())
  expect averaged([worked(0, most), worked(1, 0.01)], 12) fails :too_large
}

test "a week may end on the last day, but not a day later" {
  expect averaged([Week { ending: last_day(), variable: 10 }], 12) == 10

  late = Week { ending: days_after(last_day(), each(1..=7)), is_leave: each(false, true) }
  expect averaged([late, worked(2, 10)], 12) fails :week_ends_after_last_day(_)
}

test "one day of any job is enough for a week to be averaged" {
  // The week before last is December 18 to 24.
  day = each(17..=25)
  one_day = Period { from: date("2026-12-{day}"), to: date("2026-12-{day}") }
  pay = Pay { weeks: [worked(0, 100), worked(1, 300)] }
  result = weeks_pay(pay, [Period { from: last_day() }, one_day], last_day(), 2)
  if 18 <= day <= 24 {
    expect (result.amount, result.weeks_without_job) == (200, [])
  } else {
    expect (result.amount, result.weeks_without_job) == (100, [worked(1, 300)])
  }
}

test "a short job within a long one doesn't hide the rest of it" {
  periods = one_long_job() + [Period { from: date("2020-01-01"), to: date("2020-01-31") }]
  expect weeks_pay(Pay { weeks: [worked(1, 300)] }, periods, last_day(), 2).amount == 300
}

test "a pay week may begin before the calendar does" {
  first_day = date("0000-01-01")
  pay = Pay { weeks: [Week { ending: first_day, variable: 10 }] }
  expect weeks_pay(pay, [Period { from: first_day }], last_day(), 1).amount == 10
}

fn averaged_for_newcomer(take weeks: List<Week>) -> Amount {
  weeks_pay(Pay { weeks }, [Period { from: last_day() }], last_day(), 12).amount
}

test "weeks with no job are checked like any others, and can't stand in for work" {
  expect averaged_for_newcomer([worked(0, 10), worked(3, 0), worked(3, 0)]) fails :weeks_overlap(
    _, _,
  )
  expect averaged_for_newcomer([worked(0, 10), worked(-2, 0)]) fails :week_ends_after_last_day(_)
  expect averaged_for_newcomer([worked(1, 10)]) fails :no_working_weeks
  expect averaged_for_newcomer([on_leave(0, 10), worked(1, 10)]) fails :no_working_weeks
  expect averaged_for_newcomer([on_leave(1, 10)]) fails :only_leave_weeks
}

test "one day of leave is enough for a week to count as leave" {
  // The week before last is December 18 to 24.
  day = each(17..=25)
  weeks = [worked(0, 100), worked(1, 200), worked(2, 600)]
  pay = Pay { weeks, leave: [range("2026-12-{day}", "2026-12-{day}")] }
  result = weeks_pay(pay, one_long_job(), last_day(), 12)
  expect result.amount == if day == 17 { 150 } else if day == 25 { 400 } else { 350 }
  expect result.leave_weeks == 1
}

test "a week is one week of leave, however many ranges touch it and whether or not it had a job" {
  leave = [range("2026-12-10", "2026-12-24"), range("2026-12-18", "2026-12-19")]
  pay = Pay { weeks: [worked(0, 100), on_leave(1, 0), worked(2, 0), worked(4, 0)], leave }
  result = weeks_pay(pay, [Period { from: last_day() }], last_day(), 12)
  expect (result.amount, result.leave_weeks, result.weeks_without_job) == (100, 2, [worked(4, 0)])
}

test "leave may lie past the last day, but can't touch every week" {
  weeks = [worked(0, 100)]
  expect amount_of(Pay { weeks, leave: [range("2027-01-01", "9999-12-31")] }) == 100
  expect amount_of(Pay {
    weeks,
    leave: [range("2026-12-31", "9999-12-31")],
  }) fails :only_leave_weeks
}

// The bonus is for the last 13 weeks.
fn bonus_days(take weeks: List<Week>, take leave: List<Range> = []) -> Size? {
  bonuses: List<Bonus> = [Bonus { from: date("2026-10-02"), to: last_day(), amount: 910 }]
  weeks_pay(Pay { weeks, leave, bonuses }, one_long_job(), last_day(), 12).bonuses?.earning_days
}

test "a bonus loses all of a marked week, but only the days of leave in any other" {
  one_day: List<Range> = [range("2026-12-20", "2026-12-20")]
  expect bonus_days([worked(0, 0), worked(1, 0)]) == 91
  expect bonus_days([worked(0, 0), worked(1, 0)], one_day) == 90
  expect bonus_days([worked(0, 0), on_leave(1, 0)]) == 84
  expect bonus_days([worked(0, 0), on_leave(1, 0)], one_day) == 84
  expect bonus_days([worked(0, 0), on_leave(13, 0)]) == 91
  expect bonus_days([worked(0, 0), Week { ending: date("2026-10-02"), is_leave: true }]) == 90
}

test "a bonus for nothing but marked weeks is left out" {
  expect bonus_days(List.filled_by(13, ago => on_leave(ago, 0)) + [worked(13, 0)]) == 0
}

test "a marked week may begin before the calendar does" {
  from = date("0000-01-01")
  days = each(1..=8)
  pay = Pay {
    weeks: [worked(0, 0), Week { ending: days_after(from, days - 1), is_leave: true }],
    bonuses: [Bonus { from, to: days_after(from, 99), amount: 100 }],
  }

  expect weeks_pay(pay, [Period { from }], last_day(), 1).bonuses?.earning_days
    == 100 - min(days, 7)
}

type DaysAgo = Int where -400 <= it <= 4000
type ExtraDays = Int where 0 <= it <= 4000

test "one more bonus never spreads the others over more than 53 more weeks" (
  cents: u32,
  other_cents: u32,
  ended: DaysAgo,
  extra: ExtraDays,
) {
  // The first is for 53 weeks.
  first = Bonus { from: days_after(last_day(), -370), to: last_day(), amount: Money.units(cents) }
  to = days_after(last_day(), -ended)
  other = Bonus { from: days_after(to, -83 - extra), to, amount: Money.units(other_cents) }
  weekly = amount_of(Pay { weekly_salary: 1, bonuses: [first, other] }) catch _ {
    expect 84 + extra > 371
    return
  }

  expect (weekly - 1).units * (53 + 53) >= cents
}

type FewWeeks = Int where 1 <= it <= 5

test "the average agrees with walking back through the pay weeks" (
  latest_first: List<(u32, Bool)>,
  count: FewWeeks,
) {
  var weeks = List<Week>(), cents_taken = 0, weeks_taken = 0
  for weeks_ago, (cents, is_leave) in latest_first {
    // This puts the weeks out of order.
    weeks.insert(weeks.size / 2, Week { ..worked(weeks_ago, Money.units(cents)), is_leave })
    if not is_leave and weeks_taken < count {
      cents_taken += cents
      weeks_taken += 1
    }
  }

  if weeks_taken > 0 {
    expect averaged(weeks, count).units == (cents_taken + weeks_taken - 1) / weeks_taken
  } else if weeks.is_empty() {
    expect averaged(weeks, count) fails :no_pay
  } else {
    expect averaged(weeks, count) fails :only_leave_weeks
  }
}
