// Sorts pay weeks into those that were worked, were leave or had no job, and averages the latest
// that were worked. Library callers get these types from pay.stet.

part proofs/pay_week

import time { Date }
import ./calendar { Calendar, Range }
import ./money { Amount }
import ./refusal { Refusal }
import ./service { Period }
import ./timeline { Timeline }

// The seven days through `ending`, and what they earned on top of any salary.
pub data Week { ending: Date, variable: Amount = 0, is_leave: Bool = false }

pub type WeekCount = Int where it >= 1

pub data Average {
  weeks: List<Week>,  // the weeks that were averaged, oldest first, or none with payslips
  total: Amount,
  per_week: Amount,
}

// The weeks that don't count as leave.
internal data Groups {
  worked: List<Week>,
  without_job: List<Week>,  // oldest first
}

pub spec fn Week.had_job(self, periods: [Period]) -> Bool {
  any day in time.epoch_day(@ending) - 6..=time.epoch_day(@ending) { service.has_job(periods, day) }
}

pub spec fn Week.was_leave(self, leave: [Range]) -> Bool {
  @is_leave or any day in time.epoch_day(@ending) - 6..=time.epoch_day(@ending) {
    calendar.is_in(leave, day)
  }
}

pub spec fn Week.was_worked(self, periods: [Period], leave: [Range]) -> Bool {
  not @was_leave(leave) and @had_job(periods)
}

// No week runs past the last day, and no two weeks share a day.
internal spec fn has_good_dates(weeks: [Week], last_day: Date) -> Bool {
  (every week in weeks { week.ending <= last_day }) and every i, a in weeks {
    every j, b in weeks { i == j or are_apart(a, b) }
  }
}

spec fn are_apart(a: Week, b: Week) -> Bool {
  not -7 < time.epoch_day(a.ending) - time.epoch_day(b.ending) < 7
}

// Each week ends after all those before it in the list, so none is there twice.
internal spec fn is_oldest_first(weeks: [Week]) -> Bool {
  every at, week in weeks {
    every before in 0..at { weeks[before].ending < week.ending }
  }
}

internal spec fn is_marked(weeks: [Week], day: Int) -> Bool {
  any week in weeks {
    week.is_leave and time.epoch_day(week.ending) - 6 <= day <= time.epoch_day(week.ending)
  }
}

// A part week or a repeated one would distort the average.
internal fn check_dates(weeks: [Week], last_day: Date) fails Refusal {
  claim succeeds == has_good_dates(weeks, last_day)

  endings = weeks.map(week => week.ending).sorted()
  for at, ending in endings {
    if ending > last_day { fail Refusal.week_ends_after_last_day(ending) }
    if at > 0 and time.days_between(endings[at - 1], ending) < 7 {
      fail Refusal.weeks_overlap(endings[at - 1], ending)
    }
  }
}

internal fn group(weeks: [Week], days: Calendar) -> Groups fails Refusal {
  claim succeeds == (weeks.is_empty() or any week in weeks { week.counts_as_worked(days) })
  claim if succeeds {
    result.worked == weeks.filter(week => week.counts_as_worked(days))
  }

  claim if succeeds {
    every week: Week {
      result.without_job.has(week)
        == (weeks.has(week)
          and not week.counts_as_leave(days.leave)
          and not week.falls_in(days.jobs))
    }
  }

  // Weeks that passed `check_dates` end on different days, so neither list repeats one.
  claim if succeeds and weeks.all_distinct(week => week.ending) {
    result.worked.all_distinct(week => week.ending) and is_oldest_first(result.without_job)
  }

  worked = weeks.filter(week => week.counts_as_worked(days))
  without_job =
    weeks.filter(week => not week.counts_as_leave(days.leave) and not week.falls_in(days.jobs))

  // An average of nothing would be zero, and then leave or a break would have cost all of the
  // variable pay.
  if worked.is_empty() and not weeks.is_empty() {
    fail if without_job.is_empty() { Refusal.only_leave_weeks } else { Refusal.no_working_weeks }
  }

  Groups { worked, without_job: without_job.sorted_by(week => week.ending) }
}

internal fn count_leave(weeks: [Week], leave: Timeline) -> Size {
  weeks.count(week => week.counts_as_leave(leave))
}

// Takes the latest `count` weeks, or all of them if there are fewer.
internal fn average(worked: [Week], count: WeekCount) -> Average fails Refusal {
  claim succeeds or fails Refusal.too_large

  // No week is used twice, and the oldest comes first.
  claim if succeeds and worked.all_distinct(week => week.ending) { is_oldest_first(result.weeks) }

  // The latest weeks are the ones that are used.
  claim if succeeds { result.weeks.size == min(count, worked.size) }
  claim if succeeds {
    every used in result.weeks { worked.has(used) }
  }

  claim if succeeds {
    every week in worked {
      result.weeks.has(week) or every used in result.weeks { week.ending <= used.ending }
    }
  }

  claim if succeeds {
    result.total.units == result.weeks.sum(week => week.variable.units)
  }

  claim if worked.is_empty() { succeeds and result.per_week == 0 }

  // The mean is rounded up to a whole cent.
  claim if succeeds and not worked.is_empty() {
    result.per_week.units
      == result.weeks.sum(week => week.variable.units).ceil_div(result.weeks.size)
  }

  claim if succeeds and not worked.is_empty() {
    any week in worked { week.variable <= result.per_week }
  }

  if worked.is_empty() { return Average { weeks: [], total: 0, per_week: 0 } }
  by_date = worked.sorted_by(week => week.ending)
  weeks = by_date.last_items(count)
  total = money.total(weeks.map(week => week.variable))
  per_week = total.div(weeks.size, :ceiling)
  proof some_week_is_at_most(weeks, per_week.units)
  Average { weeks, total, per_week }
}

// A week may begin before the calendar does, and nobody had a job then.
internal fn Week.range(self) -> Range {
  claim result.to == @ending and result.from <= result.to
  claim time.epoch_day(result.from) == max(time.epoch_day(@ending) - 6, timeline.calendar_start)

  Range { from: @ending.plus_days(-6) else Date { year: 0, month: 1, day: 1 }, to: @ending }
}

// One day is enough.
internal fn Week.falls_in(self, days: Timeline) -> Bool {
  last: Int = @ending.day_number()
  days.covers_any(last - 6, last)
}

// Most cases give no `leave`, and then there's no need to look the week up.
internal fn Week.counts_as_leave(self, leave: Timeline) -> Bool {
  @is_leave or not leave.is_empty() and @falls_in(leave)
}

internal fn Week.counts_as_worked(self, days: Calendar) -> Bool {
  not @counts_as_leave(days.leave) and @falls_in(days.jobs)
}
