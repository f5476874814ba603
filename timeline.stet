// Sets of days, such as those of employment, of leave or of bonuses, in day numbers.

import time { DayNumber }

// The first and last days that a Date can be.
internal const calendar_start: DayNumber = -719_528  // 0000-01-01
internal const calendar_end: DayNumber = 2_932_896   // 9999-12-31
internal const calendar_days: Int = calendar_end + 1 - calendar_start

// Both days are included.
internal data Span { first: DayNumber, last: DayNumber } where first <= last

internal spec fn is_within(spans: [Span], day: Int) -> Bool {
  any span in spans { span.first <= day <= span.last }
}

// Spans that are kept in order, so that asking about a day needn't search them all.
internal type Timeline { spans: List<Span> }
  claim are_in_order(@spans)

spec fn are_in_order(spans: [Span]) -> Bool {
  every at, span in spans {
    every before in 0..at {
      spans[before].first <= span.first and spans[before].last <= span.last
    }
  }
}

internal spec fn Timeline.covers(self, day: Int) -> Bool { is_within(@spans, day) }

internal fn Timeline.of(given: [Span]) -> Timeline {
  claim every day: Int { result.covers(day) == is_within(given, day) }

  earliest_first = given.sorted_by(span => span.first)
  var spans = List<Span>()
  for at, span in earliest_first {
    // The spans that are kept cover the same days as all those that have been passed.
    invariant every kept in spans { earliest_first[..at].has(kept) }
    invariant every done in earliest_first[..at] {
      any kept in spans { kept.first <= done.first and done.last <= kept.last }
    }

    // A span that lies within an earlier one adds no day, and would put the ends out of order.
    if spans.last() is some(earlier) and span.last <= earlier.last { continue }
    spans.push(span)
  }

  Timeline { spans }
}

internal fn Timeline.is_empty(self) -> Bool { @spans.is_empty() }

internal fn Timeline.has(self, day: Int) -> Bool {
  claim result == @covers(day)

  @covers_any(day, day)
}

internal fn Timeline.covers_any(self, first: Int, last: Int) -> Bool {
  require first <= last

  claim result == any day in first..=last { @covers(day) }

  next = @spans.get(@spans.partition_point(span => span.last < first))

  // If that span starts in time, the later of the two first days is in both.
  prove if next is some(span) { @covers(max(first, span.first)) }
  next is some(span) and span.first <= last
}
