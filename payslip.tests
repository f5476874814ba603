import ./helpers { date, days_after, range }
import ./money { Money }
import ./service { Period }

fn slip(from: Str, to: Str, variable: Amount) -> Payslip {
  Payslip { from: date(from), to: date(to), variable }
}

// Employed through 2026, and on leave in June.
fn averaged(payslips: [Payslip], weeks: Int) -> Average {
  periods = [Period { from: date("2026-01-01"), to: date("2027-06-30") }]
  average(
    payslips,
    Calendar.new(periods, [range("2026-06-01", "2026-06-30")], date("2026-12-31")),
    weeks,
  )
}

test "each share is rounded up, and then so is the average" {
  payslips = [slip("2026-11-01", "2026-11-30", 100), slip("2026-12-22", "2026-12-31", 0)]
  result = averaged(payslips, 2)
  expect result.shares.map(share => share.amount) == [13.34, 0]
  expect result.per_week == 6.67
  expect averaged(payslips, 6).per_week == 17.5
  expect averaged([slip("2026-11-01", "2026-11-30", 100)], 6).per_week == 23.34
}

test "an earlier payslip isn't listed once there are just enough days" {
  result = averaged([slip("2026-12-18", "2026-12-31", 140), slip("2026-12-01", "2026-12-17", 9)], 2)
  expect (result.shares.size, result.days_taken, result.per_week) == (1, 14, 70)
}

test "payslips need seven earning days between them" {
  before_the_job = slip("0000-01-01", "2025-12-31", 10)
  on_leave = slip("2026-06-01", "2026-06-30", 10)
  after_the_job = slip("2027-01-01", "9999-12-31", 10)
  expect averaged([before_the_job, on_leave, after_the_job], 12) fails :no_earning_days

  weeks = each(1, 12)
  one_day = slip("2026-12-31", "9999-12-31", 10)
  expect averaged([on_leave, one_day], weeks) fails :too_few_payslip_days
  expect averaged(
    [slip("2026-05-27", "2026-06-30", 60), one_day],
    weeks,
  ) fails :too_few_payslip_days
  expect averaged([slip("2026-05-26", "2026-06-30", 60), one_day], weeks).per_week == 70
}

test "payslips may not share a day, even one that doesn't earn" {
  june = slip("2026-06-01", "2026-06-30", 10)
  other = each(june, slip("2026-06-30", "2026-07-31", 10), slip("2026-01-01", "2026-11-30", 10))
  expect averaged([june, slip("2026-12-01", "2026-12-31", 10), other], 1) fails :payslips_overlap(
    _, _,
  )
}

test "only a figure that's used can be too large" {
  most = Money.units(Int.max_value())
  week = slip("2026-12-25", "2026-12-31", most)
  expect averaged([week, slip("2026-06-01", "2026-06-30", most)], 12).per_week == most
  expect averaged([week, slip("2026-12-24", "2026-12-24", 0.01)], 1).per_week == most
  expect averaged([week, slip("2026-12-24", "2026-12-24", 0.01)], 2) fails :too_large
  expect averaged([slip("2026-12-26", "2026-12-31", most)], 1) fails :too_few_payslip_days
  expect averaged([week], Int.max_value() / 7).per_week == most
  expect averaged([week], Int.max_value() / 7 + 1) fails :too_large
}

type FewDays = Int where 0 <= it <= 40
type DaysAgo = Int where -10 <= it <= 200
type FewWeeks = Int where 1 <= it <= 30

// A day's pay is a seventh of `weekly`, so it needn't be a whole number of cents.
test "steady pay averages to itself, however it's cut and whatever leave is taken" (
  weekly: u32,
  weeks_on_each_payslip: [FewWeeks; 4],
  leave_taken: [(DaysAgo, FewDays); 3],
  weeks: FewWeeks,
) {
  last_day = date("2026-12-31")
  leave = leave_taken.map(((ago, length)) => Range {
    from: days_after(last_day, -ago - length),
    to: days_after(last_day, -ago),
  })

  var payslips = List<Payslip>(), from = days_after(last_day, 5)
  for count in weeks_on_each_payslip {
    to = days_after(from, -1)
    var earning_days = 0
    while earning_days < 7 * count {
      from = days_after(from, -1)
      if from <= last_day and not leave.any(away => away.from <= from <= away.to) {
        earning_days += 1
      }
    }

    payslips.push(Payslip { from, to, variable: Money.units(Int(weekly) * count) })
  }

  days = Calendar.new([Period { from }], leave, last_day)
  expect average(payslips, days, weeks).per_week.units == weekly
}
