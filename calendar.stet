// Ranges of days, such as leave.

pub module

import time { Date, epoch_day }
import ./service { Span, Timeline }

// Both days are included.
pub data Range { from: Date, to: Date }

pub spec fn is_in(ranges: [Range], day: Int) -> Bool {
  any range in ranges { epoch_day(range.from) <= day <= epoch_day(range.to) }
}

// The ranges may overlap.
internal fn timeline_of(ranges: [Range]) -> Timeline {
  require ranges.all(range => range.from <= range.to)

  claim every day: Int { result.covers(day) == is_in(ranges, day) }

  Timeline.of(ranges.map(range => Span {
    first: range.from.day_number(),
    last: range.to.day_number(),
  }))
}
