import ./helpers { date, range }
import ./money { Money }
import ./service { Period }

fn paid(from: Str, to: Str, amount: Amount) -> Bonus {
  Bonus { from: date(from), to: date(to), amount }
}

// Employed through 2026, and on leave from April to June.
fn averaged(bonuses: [Bonus]) -> Average {
  periods = [Period { from: date("2026-01-01") }]
  average(bonuses, Calendar.new(periods, [range("2026-04-01", "2026-06-30")], date("2026-12-31")))
}

test "a bonus needs a range of 84 days" {
  check_dates([paid("2026-10-09", "2026-12-31", 1)])
  expect check_dates([
    paid(each("2026-10-10", "2026-12-31"), "2026-12-31", 1),
  ]) fails :bonus_too_short(_)
  expect check_dates([paid("2027-01-01", "2026-12-31", 1)]) fails :bonus_ends_before_it_starts(_)
}

test "a bonus may have a range of 371 days, and no more" {
  check_dates([paid("2025-12-26", "2026-12-31", 1)])
  expect check_dates([paid("2025-12-25", "2026-12-31", 1)]) fails :bonus_too_long(_)
  expect check_dates([paid("0000-01-01", "9999-12-31", 0)]) fails :bonus_too_long(_)
}

test "days that two bonuses share count once, and days between bonuses don't count" {
  first_quarter = paid("2026-01-01", "2026-03-31", 910)
  result = averaged([first_quarter, paid("2026-10-01", "2026-12-31", 0), first_quarter])
  expect (result.total, result.earning_days, result.per_week) == (1820, 182, 70)
}

test "one earning day at either end is enough for a bonus to count" {
  one_day = each(
    paid("2026-03-31", "2026-06-30", 10),
    paid("2026-04-01", "2026-07-01", 10),
    paid("0000-01-01", "2026-01-01", 10),
    paid("2026-12-31", "9999-12-31", 10),
  )
  expect averaged([one_day]) fails :too_few_bonus_days

  result = averaged([one_day, paid("2026-08-01", "2026-11-07", 90)])
  expect (result.total, result.earning_days, result.per_week) == (100, 100, 7)
}

test "bonuses need 28 earning days between them, with overlaps counted once" {
  days_27 = paid("2026-03-05", "2026-06-30", 100)
  expect averaged([days_27, days_27]) fails :too_few_bonus_days
  expect averaged([paid("2026-03-05", "2026-06-30", 0)]) fails :too_few_bonus_days
  expect averaged([paid("2026-03-04", "2026-06-30", 100)]).per_week == 25
  expect averaged([days_27, paid("2026-04-01", "2026-07-01", 0)]).per_week == 25
}

test "a bonus with no earning day is left out, however large" {
  most = Money.units(Int.max_value())
  idle = each(
    paid("2026-04-01", "2026-06-30", most),
    paid("0000-01-01", "2025-12-31", most),
    paid("2027-01-01", "9999-12-31", most),
  )
  expect averaged([idle]) == Average {
    entries: [Entry { bonus: idle, is_counted: false }],
    total: 0,
    earning_days: 0,
    per_week: 0,
  }

  expect averaged([idle, paid("2026-01-01", "2026-12-31", 274)]).per_week == 7
}
