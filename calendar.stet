// Ranges of days, and which days had a job and no leave.

pub module

import time { Date, epoch_day }
import ./refusal { Refusal }
import ./service { Period }
import ./timeline { Span, Timeline }

// Both days are included.
pub data Range { from: Date, to: Date }

pub spec fn is_in(ranges: [Range], day: Int) -> Bool {
  any range in ranges { epoch_day(range.from) <= day <= epoch_day(range.to) }
}

// The day has a job and isn't in `leave`. This knows nothing of pay weeks that are marked as leave,
// so README.md's earning day is `Pay.earns`.
pub spec fn is_at_work(periods: [Period], leave: [Range], last_day: Date, day: Int) -> Bool {
  day <= epoch_day(last_day) and service.has_job(periods, day) and not is_in(leave, day)
}

// Only here because a library caller's claims may name it. Use `is_at_work`.
pub spec fn is_earning_day(periods: [Period], leave: [Range], last_day: Date, day: Int) -> Bool {
  is_at_work(periods, leave, last_day, day)
}

// This and the next are for a payslip's range. A case with payslips has no pay weeks to mark, so
// each of its days at work is an earning day.
pub spec fn Range.has_earning_day(self, periods: [Period], leave: [Range], last_day: Date) -> Bool {
  any day in epoch_day(@from)..=epoch_day(@to) { is_at_work(periods, leave, last_day, day) }
}

pub spec fn Range.count_earning_days(
  self,
  periods: [Period],
  leave: [Range],
  last_day: Date,
) -> Int {
  claim if result > 0 { @has_earning_day(periods, leave, last_day) }

  range_list(epoch_day(@from), epoch_day(@to) + 1)
    .count(day => is_at_work(periods, leave, last_day, day))
}

// The ranges may overlap.
internal fn timeline_of(ranges: [Range]) -> Timeline {
  require ranges.all(range => range.from <= range.to)

  claim every day: Int { result.covers(day) == is_in(ranges, day) }

  Timeline.of(ranges.map(range => Span {
    first: range.from.day_number(),
    last: range.to.day_number(),
  }))
}

// `jobs` ends with the last day. For `earns` to give the earning days, `leave` has to include any
// weeks that are marked as leave, as `Pay.calendar` sees to wherever earning days are counted.
internal data Calendar { jobs: Timeline, leave: Timeline }

internal spec fn Calendar.earns(self, day: Int) -> Bool {
  @jobs.covers(day) and not @leave.covers(day)
}

internal spec fn Calendar.count_earning_days(self, range: Range) -> Int {
  claim result >= 0
  claim (result > 0) == any day in epoch_day(range.from)..=epoch_day(range.to) { @earns(day) }

  days = range_list(epoch_day(range.from), epoch_day(range.to) + 1)
  prove every day in epoch_day(range.from)..=epoch_day(range.to) {
    days[day - epoch_day(range.from)] == day
  }

  days.count(day => @earns(day))
}

internal spec fn Calendar.count_leave_days(self, range: Range) -> Int {
  range_list(epoch_day(range.from), epoch_day(range.to) + 1)
    .count(day => @jobs.covers(day) and @leave.covers(day))
}

internal fn Calendar.new(periods: [Period], leave: [Range], last_day: Date) -> Calendar
    fails Refusal {
  claim if succeeds {
    every range in leave { range.from <= range.to }
  }

  claim if service.are_usable(periods, last_day)
      and (every range in leave { range.from <= range.to }) {
    succeeds
  }

  claim if succeeds {
    every day: Int {
      result.jobs.covers(day) == (day <= epoch_day(last_day) and service.has_job(periods, day))
        and result.leave.covers(day) == is_in(leave, day)
    }
  }

  claim if succeeds {
    every day: Int {
      result.earns(day) == is_at_work(periods, leave, last_day, day)
    }
  }

  claim if succeeds {
    every range: Range {
      (result.count_earning_days(range) > 0) == range.has_earning_day(periods, leave, last_day)
    }
  }

  if leave.first_where(range => range.to < range.from) is some(reversed) {
    fail Refusal.leave_ends_before_it_starts(reversed.from)
  }

  Calendar { jobs: service.job_timeline(periods, last_day), leave: timeline_of(leave) }
}

internal proof fn counts_agree(
  days: Calendar,
  range: Range,
  periods: [Period],
  leave: [Range],
  last_day: Date,
) {
  require every day: Int { days.earns(day) == is_at_work(periods, leave, last_day, day) }

  claim days.count_earning_days(range) == range.count_earning_days(periods, leave, last_day)

  count_same(
    range_list(epoch_day(range.from), epoch_day(range.to) + 1),
    day => days.earns(day),
    day => is_at_work(periods, leave, last_day, day),
  )
}

// Counts a range's earning days, and its days of employment that were spent on leave.
internal fn Calendar.tally(self, range: Range) -> (Size, Size) {
  require range.from <= range.to

  claim result.0 == @count_earning_days(range) and result.1 == @count_leave_days(range)
  claim result.0 + result.1 <= epoch_day(range.to) + 1 - epoch_day(range.from)

  var earning = 0, on_leave = 0
  for day in range.from.day_number()..range.to.day_number() + 1 {
    if not @jobs.has(day) { continue }
    if @leave.has(day) { on_leave += 1 } else { earning += 1 }
  }

  (earning, on_leave)
}

// Lists the earning days that any of the ranges covers, once each and oldest first.
internal fn Calendar.list_earning_days(self, ranges: [Range]) -> List<Int> {
  require ranges.all(range => range.from <= range.to)

  claim every day: Int { result.has(day) == (is_in(ranges, day) and @earns(day)) }
  claim are_rising(result)
  claim every range in ranges {
    (@count_earning_days(range) > 0)
      == any day in result { epoch_day(range.from) <= day <= epoch_day(range.to) }
  }

  first = ranges.map(range => range.from.day_number()).min() else return []
  last = ranges.map(range => range.to.day_number()).max() else return []
  wanted = timeline_of(ranges)
  var days = List<Int>()
  for day in first..last + 1 {
    if wanted.has(day) and @jobs.has(day) and not @leave.has(day) { days.push(day) }
  }

  days
}

internal spec fn are_rising(days: [Int]) -> Bool {
  every at, day in days {
    every before in 0..at { days[before] < day }
  }
}

internal proof fn each_day_is_counted_once(
  days: [Int],
  from: Int,
  until: Int,
  is_wanted: fn(Int) -> Bool,
) {
  require are_rising(days)
  require every day in days { from <= day < until and is_wanted(day) }
  require every day in from..until {
    if is_wanted(day) { days.has(day) }
  }

  claim days.size == range_list(from, until).count(is_wanted)

  all = range_list(from, until)
  wanted = all.filter(is_wanted)
  prove every day in days { all[day - from] == day }
  prove all.all_distinct(day => day)
  prove wanted.all_distinct(day => day)
  prove every day in wanted { days.has(day) }
  pigeonhole(wanted, day => day, days)
  pigeonhole(days, day => day, wanted)
}

internal fn Range.has_any(self, days: [Int]) -> Bool {
  proved require are_rising(days)

  claim result == any day in days { epoch_day(@from) <= day <= epoch_day(@to) }

  first = @from.day_number()
  days.get(days.partition_point(day => day < first)) is some(next) and next <= @to.day_number()
}
