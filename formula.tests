import ./helpers { date, days_after, sample_employee, sample_statute }

test "the cap on a week's pay limits severance, but not notice or leave" {
  employee = Employee { ..sample_employee(), notice_weeks_worked: 4, unused_leave_days: 2.5 }
  entitlement = sample_statute().apply(employee)
  expect Item.all.map(item => entitlement.amount(item)) == [8750, 5400, 450]
}

fn age_in_last_year(born: Str, last_day: Str) -> Int? {
  employee = Employee { ..sample_employee(), born: date(born), last_day: date(last_day) }
  sample_statute().apply(employee).severance.years.last()?.age
}

test "a year earns the higher rate only if all of it was at the higher age" {
  expect age_in_last_year("1985-01-01", "2026-12-31") == 41
  expect age_in_last_year("1985-01-02", "2026-12-31") == 40
  expect age_in_last_year("1984-02-29", "2026-02-28") == 41
  expect age_in_last_year("1984-02-29", "2026-02-27") == 40
}

test "a year that ends on the eve of a leap day began on March 1" {
  expect age_in_last_year("1984-02-29", "2028-02-28") == 43
  expect age_in_last_year("1984-03-01", "2028-02-28") == 43
  expect age_in_last_year("1984-03-02", "2028-02-28") == 42
  expect age_in_last_year("1984-03-01", "2028-02-29") == 43
}

test "around a leap day, each year of unbroken service is paid at the next age" {
  employee = Employee {
    ..sample_employee(),
    born: days_after(date(each("1983-02-27", "1984-02-27")), each(0..4)),
    last_day: days_after(date(each("2027-02-26", "2028-02-26", "2104-02-26")), each(0..5)),
  }

  ages = sample_statute().apply(employee).severance.years.map(year => year.age)
  expect ages == List.filled_by(ages.size, at => ages[0] + at)
}

// Worked from 31 to 39, was away for five years, and came back at 45.
fn returner() -> Employee {
  Employee {
    ..sample_employee(),
    born: date("1981-01-01"),
    periods: [
      Period { from: date("2012-01-01"), to: date("2020-12-31") },
      Period { from: date("2026-01-01") },
    ],
  }
}

test "the years before a break that doesn't count earn the rate for the age they were worked at" {
  var terms = Formula { ..sample_statute(), breaks: BreakRule { longest_days: 2000 } }
  award = terms.apply(returner()).severance
  expect award.years.map(year => year.age) == [31, 32, 33, 34, 35, 36, 37, 38, 39, 45]
  expect award.amount == 7350

  // Where the rate falls with age, the later ages would cost the employee money.
  terms.severance.bands[0].weeks = 2
  expect terms.apply(returner()).severance.amount == 13_650
}

test "the years of a break that counts earn the rate for the age during the break" {
  breaks = BreakRule { longest_days: 2000, counts_as_service: true }
  award = Formula { ..sample_statute(), breaks }.apply(returner()).severance
  expect award.years.map(year => year.age) == List.filled_by(15, at => 31 + at)
}

test "notice is due for every year of a long career" {
  employee = Employee { ..sample_employee(), periods: [Period { from: date("1997-01-01") }] }
  terms = Formula { ..sample_statute(), notice: notice.Rule { weeks_per_year: 0.5 } }
  expect terms.apply(employee).notice == Notice { weeks_due: 15, weeks_paid: 15, amount: 13_500 }
}

test "a working week may have part of a day" {
  employee = Employee { ..sample_employee(), unused_leave_days: 5, days_per_week: 2.5 }
  expect sample_statute().apply(employee).leave_pay == 1800
}

test "leave is rounded once, and not for each day" {
  expect leave_pay(100, 3, 3) == 100
  expect leave_pay(100, 1, 3) == 33.34
}

test "work before birth is refused" {
  expect age_in_last_year("2017-01-02", "2026-12-31") fails :period_starts_before_birth(_)
  expect age_in_last_year("2030-01-01", "2026-12-31") fails :period_starts_before_birth(_)
  expect age_in_last_year("2017-01-01", "2026-12-31") == 9
}
