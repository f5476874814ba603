import time { Date }

pub fn date(text: Str) -> Date { Date.parse(text) else panic("a test's date is valid") }

pub fn days_after(first: Date, days: Int) -> Date {
  first.plus_days(days) else panic("a test's date is in range")
}
