// Establishes continuous service from employment periods, which may overlap and come in any order.

pub module

import time { Date, DayNumber, epoch_day }
import ./refusal { Refusal }
import ./timeline { Span, Timeline, calendar_start, is_within }

// Both days are included. A period with no end runs through the last day.
pub data Period { from: Date, to: Date? = none }

// A gap of up to `longest_days` between periods doesn't end continuous service.
pub data BreakRule { longest_days: Size = 0, counts_as_service: Bool = false }

// The employment that came before continuous service.
pub data LeftOut {
  through: Date,       // its last day
  days_employed: Int,  // the days up to then that at least one period covers
  break_days: Int,     // the length of the break that followed
}

pub data Service {
  start: Date,              // the first day of continuous service
  days_employed: Int,       // the days since then that at least one period covers
  break_days: Int,          // the days since then that none does
  counted_from: Date,       // `start`, moved later by any break days that don't count
  years: Size,              // the whole years from `counted_from` through the last day
  year_starts: List<Date>,  // the day on which each of those really began, earliest first
  left_out: LeftOut? = none,
}

data Run {
  start: DayNumber,
  days: List<DayNumber>,  // the days of work since `start`, latest first
}

// Whether the period covers a day that's no later than the last day.
spec fn Period.covers(self, day: Int) -> Bool { epoch_day(@from) <= day and @lasts_until(day) }

spec fn Period.lasts_until(self, day: Int) -> Bool {
  if @to is some(to) { day <= epoch_day(to) } else { true }
}

pub spec fn has_job(periods: [Period], day: Int) -> Bool {
  any period in periods { period.covers(day) }
}

spec fn days_with_job(periods: [Period], from: Int, until: Int) -> Int {
  range_list(from, until).count(day => has_job(periods, day))
}

pub spec fn are_usable(periods: [Period], last_day: Date) -> Bool {
  is_before_calendar_ends(last_day)
    and has_job(periods, epoch_day(last_day))
    and every period in periods {
      period.from <= last_day and period.lasts_until(epoch_day(period.from))
    }
}

// Service from `day` through the last day is as long as unbroken service from `unbroken` would be.
spec fn is_as_far_back(
  periods: [Period],
  last_day: Date,
  rule: BreakRule,
  day: Date,
  unbroken: Date,
) -> Bool {
  after = epoch_day(last_day) + 1
  day <= last_day
    and if rule.counts_as_service {
      day == unbroken
    } else {
      has_job(periods, epoch_day(day))
        and days_with_job(periods, epoch_day(day), after) == after - epoch_day(unbroken)
    }
}

pub fn establish(periods: [Period], last_day: Date, rule: BreakRule) -> Service fails Refusal {
  spec last = epoch_day(last_day)

  claim succeeds == are_usable(periods, last_day)

  // Each day since the start counts once, as a day of work or of a break.
  claim if succeeds {
    result.days_employed == days_with_job(periods, epoch_day(result.start), last + 1)
      and result.days_employed + result.break_days == last + 1 - epoch_day(result.start)
  }

  // Service starts on a day of work, and after that the next job is never too far off.
  claim if succeeds {
    result.start <= last_day and has_job(periods, epoch_day(result.start))
  }

  claim if succeeds {
    every day in epoch_day(result.start)..=last {
      any period in periods {
        epoch_day(period.from) - rule.longest_days <= day and period.lasts_until(day)
      }
    }
  }

  // No service is lost: the time before the start, with no job, is too long to be bridged.
  claim if succeeds {
    every day in epoch_day(result.start) - rule.longest_days - 1..epoch_day(result.start) {
      not has_job(periods, day)
    }
  }

  // Every day of employment is either in continuous service or reported as left out, and never
  // both.
  claim if succeeds {
    result.days_employed + (result.left_out?.days_employed else 0)
      == days_with_job(periods, calendar_start, last + 1)
  }

  claim if succeeds {
    every day in calendar_start..=last {
      is_left_out = result.left_out is some(earlier) and day <= epoch_day(earlier.through)
      if has_job(periods, day) { is_left_out != (day >= epoch_day(result.start)) }
    }
  }

  // What's left out ends on a day of work, and the break that followed was over the limit.
  claim if succeeds and result.left_out is some(earlier) {
    has_job(periods, epoch_day(earlier.through))
      and earlier.break_days == epoch_day(result.start) - epoch_day(earlier.through) - 1
      and earlier.break_days > rule.longest_days
  }

  // The years are counted over the days of work, and the breaks too if the rule says so.
  claim if succeeds {
    last + 1 - epoch_day(result.counted_from)
      == result.days_employed + if rule.counts_as_service { result.break_days } else { 0 }
  }

  claim if succeeds { result.years == anniversaries(result.counted_from, last_day) }

  // Years are counted back from the last day, passing over any break that doesn't count.
  claim if succeeds { result.year_starts.size == result.years }
  claim if succeeds {
    every at, began in result.year_starts {
      result.start <= began
        and is_as_far_back(periods, last_day, rule, began, years_back(last_day, result.years - at))
    }
  }

  end = last_day.day_number()
  spans = periods.map(period => span_of(period, end))
  if not spans.any(span => span.last == end) { fail Refusal.not_employed_on_last_day }

  run = latest_run(spans, end, rule.longest_days)
  prove every day in run.start - rule.longest_days - 1..=end {
    has_job(periods, day) == is_within(spans, day)
  }

  break_days = end + 1 - run.start - run.days.size
  uncounted_days = if rule.counts_as_service { 0 } else { break_days }
  start = Date.from_day_number(run.start)
  counted_from = Date.from_day_number(run.start + uncounted_days)
  years = whole_years(counted_from, last_day)

  var year_starts = List<Date>()
  for at in 0..years {
    // There's a start for each year so far.
    invariant year_starts.size == at

    // Each is as far back as its year reaches.
    invariant every done, day in year_starts {
      start <= day
        and is_as_far_back(periods, last_day, rule, day, years_back(last_day, years - done))
    }

    unbroken = years_back(last_day, years - at)

    // No whole year reaches back past `counted_from`, so there are enough days of work to go back
    // by.
    prove counted_from <= unbroken <= last_day
    began = if rule.counts_as_service {
      unbroken
    } else {
      Date.from_day_number(run.days[end - unbroken.day_number()])
    }

    // `run.days` skips no day of work, so a day's position there is the service that came after it.
    prove start <= began and is_as_far_back(periods, last_day, rule, began, unbroken)
    year_starts.push(began)
  }

  proof days_add_up(periods, spans, run.start, end + 1)
  left_out = employment_before(spans, run.start)
  Service {
    start,
    days_employed: run.days.size,
    break_days,
    counted_from,
    years,
    year_starts,
    left_out,
  }
}

fn employment_before(spans: [Span], start: DayNumber) -> LeftOut? {
  require spans.all(span => span.first >= start or span.last < start)

  claim (result?.days_employed else 0) == days_employed_in(spans, calendar_start, start)
  claim every span in spans {
    span.first >= start or result is some(left_out) and span.last <= epoch_day(left_out.through)
  }

  claim if result is some(left_out) {
    is_within(spans, epoch_day(left_out.through))
      and left_out.break_days == start - epoch_day(left_out.through) - 1
      and left_out.break_days >= 0
  }

  earlier = spans.filter(span => span.last < start)
  through = try earlier.map(span => span.last).max()

  // No break is longer than all the time that came before, so this run has every earlier day.
  run = latest_run(earlier, through, through - calendar_start)

  // Before `start` there's no work on either side of the run, and within it only `earlier` has any.
  prove run.days.size == days_employed_in(spans, calendar_start, start) by {
    prove every day in calendar_start..run.start { not is_within(spans, day) }
    prove every day in through + 1..start { not is_within(spans, day) }

    count_same(
      range_list(run.start, through + 1),
      day => is_within(spans, day),
      day => is_within(earlier, day),
    )
    range_list_join(calendar_start, run.start, start)
    range_list_join(run.start, through + 1, start)
  }

  LeftOut {
    through: Date.from_day_number(through),
    days_employed: run.days.size,
    break_days: start - through - 1,
  }
}

// The first day of the `count` years that end with `last`. It's never February 29, so that every
// year begins on the same date, and no birthday falls twice or not at all between two of them.
fn years_back(last: Date, count: Size) -> Date {
  spec next = time.date_of_epoch_day(epoch_day(last) + 1)

  claim result.year == next.year - count
  claim if next.month == 2 and next.day == 29 {
    result.month == 3 and result.day == 1
  } else {
    result.month == next.month and result.day == next.day
  }

  day_after = Date.from_day_number(last.day_number() + 1)
  year = day_after.year - count
  if day_after.month == 2 and day_after.day == 29 { return Date { year, month: 3, day: 1 } }
  Date { ..day_after, year }
}

internal fn age_on(born: Date, day: Date) -> Size {
  require born <= day

  claim result == anniversaries_by(born, day)

  born.months_until(day) / 12
}

// The whole years from the start of `first` to the end of `last`. In a common year, the anniversary
// of February 29 is March 1.
fn whole_years(first: Date, last: Date) -> Size {
  require first <= last

  claim succeeds == is_before_calendar_ends(last)
  claim if succeeds {
    result == anniversaries(first, last)
  } else {
    fails Refusal.last_day_too_late
  }

  day_after = last.plus_days(1) else fail Refusal.last_day_too_late
  first.months_until(day_after) / 12
}

// How many anniversaries of `first` have come by the morning after `last`.
spec fn anniversaries(first: Date, last: Date) -> Int {
  anniversaries_by(first, time.date_of_epoch_day(epoch_day(last) + 1))
}

pub spec fn anniversaries_by(first: Date, day: Date) -> Int {
  is_still_to_come = day.month < first.month or day.month == first.month and day.day < first.day
  day.year - first.year - if is_still_to_come { 1 } else { 0 }
}

spec fn is_before_calendar_ends(day: Date) -> Bool {
  not (day.year == 9999 and day.month == 12 and day.day == 31)
}

// A period is cut off at the last day.
fn span_of(period: Period, end: DayNumber) -> Span {
  first = period.from.day_number()
  last = if period.to is some(to) { to.day_number() } else { end }
  if first > end { fail Refusal.period_starts_after_last_day(period.from) }
  if last < first { fail Refusal.period_ends_before_it_starts(period.from) }
  Span { first, last: min(last, end) }
}

spec fn is_bridged(spans: [Span], day: Int, longest_break: Int) -> Bool {
  any span in spans { span.first - longest_break <= day <= span.last }
}

spec fn days_employed_in(spans: [Span], from: Int, until: Int) -> Int {
  range_list(from, until).count(day => is_within(spans, day))
}

// `days` goes back from `end` through the days of work, and skips none.
spec fn are_latest_days(days: [DayNumber], spans: [Span], start: Int, end: Int) -> Bool {
  every at, day in days {
    start <= day <= end
      and is_within(spans, day)
      and days_employed_in(spans, day, end + 1) == at + 1
  }
}

// The days with a job, through the last day.
internal fn job_timeline(periods: [Period], last_day: Date) -> Timeline fails Refusal {
  claim if are_usable(periods, last_day) { succeeds }
  claim if succeeds {
    every day: Int {
      result.covers(day) == (day <= epoch_day(last_day) and has_job(periods, day))
    }
  }

  end = last_day.day_number()
  Timeline.of(periods.map(period => span_of(period, end)))
}

// Walks back from `end` until a break is too long.
fn latest_run(spans: [Span], end: DayNumber, longest_break: Size) -> Run {
  require spans.all(span => span.last <= end), spans.any(span => span.last == end)

  // Each day counts once, however many periods cover it.
  claim result.days.size == days_employed_in(spans, result.start, end + 1)
  claim are_latest_days(result.days, spans, result.start, end)

  // Service starts on a day of work, and has no break that's too long.
  claim is_within(spans, result.start)
  claim every day in result.start..=end { is_bridged(spans, day, longest_break) }

  // A period is left out only if a break that's too long comes after it.
  claim every span in spans {
    span.first >= result.start or result.start - span.last - 1 > longest_break
  }

  latest_first = spans.sorted_by(span => -span.last)
  var start: Int = end + 1, days = List<DayNumber>()
  for at, span in latest_first {
    invariant start == end + 1 or is_within(spans, start)

    // No span that has been passed reaches back beyond `start`.
    invariant every done in latest_first[..at] { done.first >= start }

    // The days from `start` on are settled, so no later span can count them again.
    invariant days.size == days_employed_in(spans, start, end + 1)
    invariant are_latest_days(days, spans, start, end)

    if start - span.last - 1 > longest_break { break }
    if span.first < start {
      until = min(span.last + 1, start)

      // No other span reaches into the gap between this one and `start`.
      prove every other in spans { other.first >= start or other.last <= span.last }
      proof work_then_break(spans, span.first, until, start, end + 1)
      for day in reverse span.first..until { days.push(day) }
      start = span.first
    }
  }

  Run { start, days }
}

// Going back over a break, and the work before it, adds just the days of that work.
proof fn work_then_break(spans: [Span], first: Int, until: Int, start: Int, after: Int) {
  require first <= until <= start <= after
  require every day in first..until { is_within(spans, day) }
  require every day in until..start { not is_within(spans, day) }

  claim days_employed_in(spans, first, after)
    == until - first + days_employed_in(spans, start, after)

  range_list_join(first, until, after)
  range_list_join(until, start, after)
}

// The days of employment before `start`, and those from it on, are all that there are.
proof fn days_add_up(periods: [Period], spans: [Span], start: Int, after: Int) {
  require calendar_start <= start <= after
  require every day in calendar_start..after { has_job(periods, day) == is_within(spans, day) }

  claim days_with_job(periods, calendar_start, after)
    == days_employed_in(spans, calendar_start, start) + days_employed_in(spans, start, after)
}

// With no break to pass over, each year begins at an age one more than the year before.
internal proof fn unbroken_ages_rise(
  periods: [Period],
  last_day: Date,
  rule: BreakRule,
  born: Date,
  at: Int,
) {
  require establish(periods, last_day, rule) succeeds

  spec served = establish(periods, last_day, rule)

  require served.break_days == 0 or rule.counts_as_service, 1 <= at < served.years

  claim anniversaries_by(born, served.year_starts[at])
    == anniversaries_by(born, served.year_starts[at - 1]) + 1

  if not rule.counts_as_service {
    no_break_follows(
      periods,
      epoch_day(served.start),
      epoch_day(served.year_starts[at]),
      epoch_day(last_day) + 1,
    )
    no_break_follows(
      periods,
      epoch_day(served.start),
      epoch_day(served.year_starts[at - 1]),
      epoch_day(last_day) + 1,
    )
  }

  // So neither year's start was moved, and the two are on the same date.
  prove served.year_starts[at] == years_back(last_day, served.years - at)
    and served.year_starts[at - 1] == years_back(last_day, served.years - (at - 1))
}

proof fn no_break_follows(periods: [Period], start: Int, day: Int, after: Int) {
  require start <= day <= after, days_with_job(periods, start, after) == after - start

  claim days_with_job(periods, day, after) == after - day
}
