import ./helpers { date, days_after }

fn period(from: Str, to: Str) -> Period { Period { from: date(from), to: date(to) } }

fn years_served(from: Str, last_day: Str) -> Int {
  establish([Period { from: date(from) }], date(last_day), BreakRule {}).years
}

test "a year is complete at the end of the day before its anniversary" {
  expect years_served("2017-01-01", "2026-12-31") == 10
  expect years_served("2017-01-02", "2026-12-31") == 9
  expect years_served("2026-12-31", "2026-12-31") == 0
  expect years_served("2024-02-29", "2025-02-27") == 0
  expect years_served("2024-02-29", "2025-02-28") == 1
  expect years_served("0000-01-01", "9999-12-30") == 9999
}

test "overlapping, nested and repeated periods count once" {
  periods = [
    period("2025-06-01", "2026-12-31"),
    period("2025-01-01", "2025-12-31"),
    period("2025-03-01", "2025-04-01"),
    period("2025-01-01", "2025-12-31"),
  ]
  service = establish(periods, date("2026-12-31"), BreakRule {})
  expect (service.days_employed, service.break_days, service.years) == (730, 0, 2)
}

test "a break is bridged up to its limit, and counts only if the rule says so" {
  periods = [period("2017-01-01", "2020-06-30"), period("2020-07-08", "2026-12-31")]
  last_day = date("2026-12-31")

  broken = establish(periods, last_day, BreakRule { longest_days: 6 })
  expect (broken.start, broken.break_days, broken.years) == (date("2020-07-08"), 0, 6)

  bridged = establish(periods, last_day, BreakRule { longest_days: 7 })
  expect (bridged.start, bridged.break_days) == (date("2017-01-01"), 7)
  expect (bridged.counted_from, bridged.years) == (date("2017-01-08"), 9)

  counted = establish(periods, last_day, BreakRule { longest_days: 7, counts_as_service: true })
  expect (counted.counted_from, counted.years) == (date("2017-01-01"), 10)
}

test "years are counted back from the last day, over a break only if it counts" {
  periods = [period("2023-01-01", "2025-11-30"), period("2026-01-01", "2026-12-31")]
  last_day = date("2026-12-31")

  skipped = establish(periods, last_day, BreakRule { longest_days: 31 })
  expect skipped.year_starts == ["2023-12-01", "2024-12-01", "2026-01-01"].map(day => date(day))

  counted = establish(periods, last_day, BreakRule { longest_days: 31, counts_as_service: true })
  expect counted.year_starts == [2023, 2024, 2025, 2026].map(year => date("{year}-01-01"))
}

test "from the eve of a leap day, years are counted back to March 1, and then over any break" {
  last_day = date("2028-02-28")
  unbroken = establish([Period { from: date("2024-02-29") }], last_day, BreakRule {})
  expect unbroken.year_starts == [2024, 2025, 2026, 2027].map(year => date("{year}-03-01"))
  expect years_served("2024-03-01", "2028-02-28") == 3

  periods = [period("2024-01-01", "2025-06-30"), period("2025-07-11", "2028-02-28")]
  expect establish(periods, last_day, BreakRule { longest_days: 10 }).year_starts
    == ["2024-02-20", "2025-02-19", "2026-03-01", "2027-03-01"].map(day => date(day))
}

test "a leap day in a break that doesn't count can cost a year" {
  periods = [period("2023-02-01", "2024-01-31"), period("2024-03-01", "2025-02-28")]
  service = establish(periods, date("2025-02-28"), BreakRule { longest_days: 30 })
  expect (service.counted_from, service.years) == (date("2023-03-02"), 1)
}

test "a contract that was to run longer counts through the last day" {
  service = establish([period("2026-01-01", "9999-12-31")], date("2026-12-31"), BreakRule {})
  expect (service.days_employed, service.years) == (365, 1)
}

test "the employment that's left out may reach across the whole calendar" {
  periods = [
    period("0000-01-01", "0000-01-01"),
    period("9999-12-28", "9999-12-28"),
    period("9999-12-30", "9999-12-30"),
  ]
  expect establish(periods, date("9999-12-30"), BreakRule {}).left_out
    == LeftOut { through: date("9999-12-28"), days_employed: 2, break_days: 1 }
}

test "periods that make no sense are refused" {
  last_day = date("2026-12-31")
  rule = BreakRule { longest_days: 30 }
  expect establish([], last_day, rule) fails :not_employed_on_last_day
  expect establish(
    [period("2020-01-01", "2026-12-30")],
    last_day,
    rule,
  ) fails :not_employed_on_last_day
  expect establish(
    [period("2020-01-02", "2020-01-01")],
    last_day,
    rule,
  ) fails :period_ends_before_it_starts(_)
  expect establish(
    [Period { from: date("2027-01-01") }],
    last_day,
    rule,
  ) fails :period_starts_after_last_day(_)
  expect years_served("2020-01-01", "9999-12-31") fails :last_day_too_late
}

type DaysAgo = Int where 0 <= it <= 40
type FewDays = Int where 0 <= it <= 6

test "service agrees with ticking off days on a calendar" (
  jobs: List<(DaysAgo, FewDays)>,
  longest_days: FewDays,
) {
  last_day = date("2024-03-10")
  var periods: List<Period> = [Period { from: last_day }], worked = Set.of([0])
  for (ended, length) in jobs {
    from = days_after(last_day, -ended - length)
    periods.push(Period { from, to: days_after(from, length) })
    for ago in ended..=ended + length { worked.add(ago) }
  }

  var earliest = 0, days = 0, idle = 0
  for ago in 0..60 {
    idle = if worked.has(ago) { 0 } else { idle + 1 }
    if idle > longest_days { break }
    if idle == 0 {
      earliest = ago
      days += 1
    }
  }

  lost = worked.keys().filter(ago => ago > earliest)
  expect establish(periods, last_day, BreakRule { longest_days }) == Service {
    start: days_after(last_day, -earliest),
    days_employed: days,
    break_days: earliest + 1 - days,
    counted_from: days_after(last_day, 1 - days),
    years: 0,
    year_starts: [],
    left_out: lost.min().map(ago => LeftOut {
      through: days_after(last_day, -ago),
      days_employed: lost.size,
      break_days: ago - earliest - 1,
    }),
  }
}
