// Establishes continuous service from employment periods, which may overlap and come in any order.
import time { Date, DayNumber, epoch_day }
import ./refusal { Refusal }

// Both days are included. A period with no end runs through the last day.
pub data Period { from: Date, to: Date? = none }

// A gap of up to `longest_days` between periods doesn't end continuous service.
pub data BreakRule { longest_days: Size = 0, counts_as_service: Bool = false }

pub data Service {
  start: Date,         // the first day of continuous service
  days_employed: Int,  // the days since then that at least one period covers
  break_days: Int,     // the days since then that none does
  counted_from: Date,  // `start`, moved later by any break days that don't count
  years: Size,         // the whole years from `counted_from` through the last day
}

// A period in day numbers, cut off at the last day.
data Span { first: DayNumber, last: DayNumber } where first <= last

data Run { start: DayNumber, days_employed: Int }

// Whether the period covers a day that's no later than the last day.
spec fn Period.covers(self, day: Int) -> Bool { epoch_day(@from) <= day and @lasts_until(day) }

spec fn Period.lasts_until(self, day: Int) -> Bool {
  if @to is some(to) { day <= epoch_day(to) } else { true }
}

pub spec fn has_job(periods: [Period], day: Int) -> Bool {
  any period in periods { period.covers(day) }
}

pub spec fn are_usable(periods: [Period], last_day: Date) -> Bool {
  is_before_calendar_ends(last_day)
    and has_job(periods, epoch_day(last_day))
    and every period in periods {
      period.from <= last_day and period.lasts_until(epoch_day(period.from))
    }
}

pub fn establish(periods: [Period], last_day: Date, rule: BreakRule) -> Service {
  spec last = epoch_day(last_day)

  claim succeeds == are_usable(periods, last_day)

  // Each day since the start counts once, as a day of work or of a break.
  claim if succeeds {
    result.days_employed
        == range_list(epoch_day(result.start), last + 1).count(day => has_job(periods, day))
      and result.days_employed + result.break_days == last + 1 - epoch_day(result.start)
  }

  // Service starts on a day of work, and after that the next job is never too far off.
  claim if succeeds {
    result.start <= last_day and has_job(periods, epoch_day(result.start))
  }

  claim if succeeds {
    every day in epoch_day(result.start)..=last {
      any period in periods {
        epoch_day(period.from) - rule.longest_days <= day and period.lasts_until(day)
      }
    }
  }

  // No service is lost: the time before the start, with no job, is too long to be bridged.
  claim if succeeds {
    every day in epoch_day(result.start) - rule.longest_days - 1..epoch_day(result.start) {
      not has_job(periods, day)
    }
  }

  // The years are counted over the days of work, and the breaks too if the rule says so.
  claim if succeeds {
    last + 1 - epoch_day(result.counted_from)
      == result.days_employed + if rule.counts_as_service { result.break_days } else { 0 }
  }

  claim if succeeds { result.years == anniversaries(result.counted_from, last_day) }

  end = last_day.day_number()
  spans = periods.map(period => span_of(period, end))
  if not spans.any(span => span.last == end) { fail Refusal.not_employed_on_last_day }

  run = latest_run(spans, end, rule.longest_days)
  prove every day in run.start - rule.longest_days - 1..=end {
    has_job(periods, day) == is_employed(spans, day)
  }

  proof count_same(
    range_list(run.start, end + 1),
    day => has_job(periods, day),
    day => is_employed(spans, day),
  )
  break_days = end + 1 - run.start - run.days_employed
  uncounted_days = if rule.counts_as_service { 0 } else { break_days }
  counted_from = Date.from_day_number(run.start + uncounted_days)
  Service {
    start: Date.from_day_number(run.start),
    days_employed: run.days_employed,
    break_days,
    counted_from,
    years: whole_years(counted_from, last_day),
  }
}

// The whole years from the start of `first` to the end of `last`. In a common year, the anniversary
// of February 29 is March 1.
pub fn whole_years(first: Date, last: Date) -> Size {
  require first <= last

  claim succeeds == is_before_calendar_ends(last)
  claim if succeeds {
    result == anniversaries(first, last)
  } else {
    fails Refusal.last_day_too_late
  }

  day_after = last.plus_days(1) else fail Refusal.last_day_too_late
  first.months_until(day_after) / 12
}

// How many anniversaries of `first` have come by the morning after `last`.
pub spec fn anniversaries(first: Date, last: Date) -> Int {
  anniversaries_by(first, time.date_of_epoch_day(epoch_day(last) + 1))
}

pub spec fn anniversaries_by(first: Date, day: Date) -> Int {
  is_still_to_come = day.month < first.month or day.month == first.month and day.day < first.day
  day.year - first.year - if is_still_to_come { 1 } else { 0 }
}

spec fn is_before_calendar_ends(day: Date) -> Bool {
  not (day.year == 9999 and day.month == 12 and day.day == 31)
}

fn span_of(period: Period, end: DayNumber) -> Span {
  first = period.from.day_number()
  last = if period.to is some(to) { to.day_number() } else { end }
  if first > end { fail Refusal.period_starts_after_last_day(period.from) }
  if last < first { fail Refusal.period_ends_before_it_starts(period.from) }
  Span { first, last: min(last, end) }
}

spec fn is_employed(spans: [Span], day: Int) -> Bool {
  any span in spans { span.first <= day <= span.last }
}

spec fn is_bridged(spans: [Span], day: Int, longest_break: Int) -> Bool {
  any span in spans { span.first - longest_break <= day <= span.last }
}

spec fn days_employed_in(spans: [Span], from: Int, until: Int) -> Int {
  range_list(from, until).count(day => is_employed(spans, day))
}

// Walks back from `end` until a break is too long.
fn latest_run(spans: [Span], end: DayNumber, longest_break: Size) -> Run {
  require spans.all(span => span.last <= end), spans.any(span => span.last == end)

  // Each day counts once, however many periods cover it.
  claim result.days_employed == days_employed_in(spans, result.start, end + 1)

  // Service starts on a day of work, and has no break that's too long.
  claim is_employed(spans, result.start)
  claim every day in result.start..=end { is_bridged(spans, day, longest_break) }

  // A period is left out only if a break that's too long comes after it.
  claim every span in spans {
    span.first >= result.start or result.start - span.last - 1 > longest_break
  }

  latest_first = spans.sorted_by(span => -span.last)
  var start: Int = end + 1, days_employed = 0
  for at, span in latest_first {
    invariant start == end + 1 or is_employed(spans, start)

    // No span that has been passed reaches back beyond `start`.
    invariant every done in latest_first[..at] { done.first >= start }

    // The days from `start` on are settled, so no later span can count them again.
    invariant days_employed == days_employed_in(spans, start, end + 1)

    if start - span.last - 1 > longest_break { break }
    if span.first < start {
      until = min(span.last + 1, start)

      // No other span reaches into the gap between this one and `start`.
      prove every other in spans { other.first >= start or other.last <= span.last }
      proof work_then_break(spans, span.first, until, start, end + 1)
      days_employed += until - span.first
      start = span.first
    }
  }

  Run { start, days_employed }
}

// Going back over a break, and the work before it, adds just the days of that work.
proof fn work_then_break(spans: [Span], first: Int, until: Int, start: Int, after: Int) {
  require first <= until <= start <= after
  require every day in first..until { is_employed(spans, day) }
  require every day in until..start { not is_employed(spans, day) }

  claim days_employed_in(spans, first, after)
    == until - first + days_employed_in(spans, start, after)

  range_list_join(first, until, after)
  range_list_join(until, start, after)
}
