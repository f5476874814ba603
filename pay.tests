import ./helpers { date, days_after }
import ./money { Money }

fn last_day() -> Date { date("2026-12-31") }

fn worked(weeks_ago: Int, variable: Amount) -> Week {
  Week { ending: days_after(last_day(), -7 * weeks_ago), variable }
}

fn on_leave(weeks_ago: Int, variable: Amount) -> Week {
  Week { ..worked(weeks_ago, variable), is_leave: true }
}

fn averaged(take weeks: List<Week>, count: WeekCount) -> Amount {
  weeks_pay(Pay { weeks }, last_day(), count).amount
}

test "a salary with no variable pay is a week's pay" {
  expect weeks_pay(Pay { weekly_salary: 500 }, last_day(), 12).amount == 500
}

test "the average reaches back past leave to earlier weeks" {
  weeks = [worked(2, 200), on_leave(1, 0), worked(3, 9000), worked(0, 100)]
  result = weeks_pay(Pay { weekly_salary: 500, weeks }, last_day(), 2)
  expect result.variable.weeks == [worked(2, 200), worked(0, 100)]
  expect (result.variable.total, result.variable.per_week, result.amount) == (300, 150, 650)
}

test "a short history is averaged over the weeks that it has" {
  expect averaged([worked(0, 100), worked(1, 0), on_leave(2, 900)], 12) == 50
}

test "part of a cent goes to the employee" {
  expect averaged([worked(0, 100), worked(1, 0), worked(2, 0)], 3) == 33.34
}

test "weeks that can't give a fair average are refused" {
  expect averaged([on_leave(0, 10), on_leave(1, 10)], 12) fails :only_leave_weeks
  expect averaged([worked(-1, 10)], 12) fails :week_ends_after_last_day(_)
  expect averaged([worked(1, 10), worked(0, 10), on_leave(1, 0)], 12) fails :weeks_overlap(_, _)
  expect averaged([worked(0, 10), Week { ending: date("2026-12-25") }], 12) fails :weeks_overlap(
    _, _,
  )

  most = Money.units(Int.max_value())
  expect averaged([worked(0, most), worked(1, 0.01)], 12) fails :too_large
}

test "a week may end on the last day, but not a day later" {
  expect averaged([Week { ending: last_day(), variable: 10 }], 12) == 10

  late = Week { ending: days_after(last_day(), each(1..=7)), is_leave: each(false, true) }
  expect averaged([late, worked(2, 10)], 12) fails :week_ends_after_last_day(_)
}

type FewWeeks = Int where 1 <= it <= 5

test "the average agrees with walking back through the payslips" (
  payslips: List<(u32, Bool)>,
  count: FewWeeks,
) {
  var weeks = List<Week>(), cents_taken = 0, weeks_taken = 0
  for weeks_ago, (cents, is_leave) in payslips {
    // This puts the weeks out of order.
    weeks.insert(weeks.size / 2, Week { ..worked(weeks_ago, Money.units(cents)), is_leave })
    if not is_leave and weeks_taken < count {
      cents_taken += cents
      weeks_taken += 1
    }
  }

  if weeks_taken > 0 {
    expect averaged(weeks, count).units == (cents_taken + weeks_taken - 1) / weeks_taken
  } else if not weeks.is_empty() {
    expect averaged(weeks, count) fails :only_leave_weeks
  }
}
