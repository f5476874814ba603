// Ranges of days, and which days were earning days: those with a job and no leave.

pub module

import time { Date, epoch_day }
import ./refusal { Refusal }
import ./service { Period, Span, Timeline }

// Both days are included.
pub data Range { from: Date, to: Date }

pub spec fn is_in(ranges: [Range], day: Int) -> Bool {
  any range in ranges { epoch_day(range.from) <= day <= epoch_day(range.to) }
}

// The ranges may overlap.
internal fn timeline_of(ranges: [Range]) -> Timeline {
  require ranges.all(range => range.from <= range.to)

  claim every day: Int { result.covers(day) == is_in(ranges, day) }

  Timeline.of(ranges.map(range => Span {
    first: range.from.day_number(),
    last: range.to.day_number(),
  }))
}

// `jobs` ends with the last day.
internal data Calendar { jobs: Timeline, leave: Timeline }

internal fn Calendar.new(periods: [Period], leave: [Range], last_day: Date) -> Calendar
    fails Refusal {
  if leave.first_where(range => range.to < range.from) is some(reversed) {
    fail Refusal.leave_ends_before_it_starts(reversed.from)
  }

  Calendar { jobs: Timeline.new(periods, last_day), leave: timeline_of(leave) }
}

// Counts a range's earning days, and its days of employment that were spent on leave.
internal fn Calendar.tally(self, range: Range) -> (Size, Size) {
  var earning = 0, on_leave = 0
  for day in range.from.day_number()..range.to.day_number() + 1 {
    if not @jobs.covers_any(day, day) { continue }
    if @leave.covers_any(day, day) { on_leave += 1 } else { earning += 1 }
  }

  (earning, on_leave)
}

// Lists the earning days that any of the ranges covers, once each and oldest first.
internal fn Calendar.earning_days_in(self, ranges: [Range]) -> List<Int> {
  require ranges.all(range => range.from <= range.to)

  first = ranges.map(range => range.from.day_number()).min() else return []
  last = ranges.map(range => range.to.day_number()).max() else return []
  wanted = timeline_of(ranges)
  var days = List<Int>()
  for day in first..last + 1 {
    if wanted.covers_any(day, day)
        and @jobs.covers_any(day, day)
        and not @leave.covers_any(day, day) {
      days.push(day)
    }
  }

  days
}

// The days come oldest first.
internal fn Range.has_any(self, days: [Int]) -> Bool {
  first = @from.day_number()
  days.get(days.partition_point(day => day < first)) is some(next) and next <= @to.day_number()
}
