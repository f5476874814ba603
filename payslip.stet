// Averages variable pay over the latest earning days that payslips cover.

pub module

part proofs/payslip

import time { Date }
import ./calendar { Calendar, Range }
import ./day_limits { fewest_payslip_earning_days }
import ./money { Amount }
import ./refusal { Refusal }
import ./timeline { calendar_days, calendar_end }

// What the days from `from` through `to` earned on top of any salary.
pub data Payslip { from: Date, to: Date, variable: Amount = 0 }

// What one payslip adds to the average. One with no earning day is left out, and adds nothing.
pub data Share {
  payslip: Payslip,
  earning_days: Size,
  leave_days: Size,  // its days of employment that were spent on leave
  days_taken: Size,
  amount: Amount,
}

pub data Average {
  shares: List<Share>,  // those with a day taken or with no earning day, oldest first
  leave_days: Int,      // within those payslips
  days_wanted: Int,
  days_taken: Int,
  total: Amount,
  per_week: Amount,
}

pub fn Payslip.range(self) -> Range { Range { from: @from, to: @to } }

pub fn Share.is_left_out(self) -> Bool { @earning_days == 0 }

fn Share.is_listed(self) -> Bool { @days_taken > 0 or @is_left_out() }

// Each starts by the day that it ends, and no two share a day.
pub spec fn have_good_dates(payslips: [Payslip]) -> Bool {
  (every payslip in payslips { payslip.from <= payslip.to }) and every i, a in payslips {
    every j, b in payslips { i == j or a.to < b.from or b.to < a.from }
  }
}

spec fn are_oldest_first(payslips: [Payslip]) -> Bool {
  every at, payslip in payslips {
    payslip.from <= payslip.to and every before in 0..at { payslips[before].to < payslip.from }
  }
}

spec fn Payslip.earning_days(self, days: Calendar) -> Int { days.count_earning_days(@range()) }

spec fn Payslip.days_later(self, all: [Payslip], days: Calendar) -> Int {
  all.sum(other => if other.from > @to { other.earning_days(days) } else { 0 })
}

// How many of its earning days are among the latest `wanted` that all the payslips cover.
spec fn Payslip.days_due(self, all: [Payslip], days: Calendar, wanted: Int) -> Int {
  min(@earning_days(days), max(wanted - @days_later(all, days), 0))
}

spec fn Payslip.cents_for(self, taken: Int, days: Calendar) -> Int {
  if @earning_days(days) == 0 { 0 } else { (@variable.units * taken).ceil_div(@earning_days(days)) }
}

spec fn total_due(all: [Payslip], days: Calendar, wanted: Int) -> Int {
  all.sum(payslip => payslip.cents_for(payslip.days_due(all, days, wanted), days))
}

spec fn Share.is_right(self, days: Calendar) -> Bool {
  @earning_days == @payslip.earning_days(days)
    and @leave_days == days.count_leave_days(@payslip.range())
    and @amount.units == @payslip.cents_for(@days_taken, days)
}

// Each earning day paid a seventh of `weekly`, which needn't be a whole number of cents.
internal spec fn are_steady(payslips: [Payslip], days: Calendar, weekly: Amount) -> Bool {
  every payslip in payslips {
    payslip.earning_days(days) == 0
      or 7 * payslip.variable.units == weekly.units * payslip.earning_days(days)
  }
}

// Takes the latest `weeks` weeks' worth of earning days, or all of them if there are fewer.
internal fn average(payslips: [Payslip], days: Calendar, weeks: Int) -> Average fails Refusal {
  require weeks >= 1

  spec is_usable =
    have_good_dates(payslips) and payslips.sum(payslip => payslip.earning_days(days)) >= 7

  claim never panics
  claim if succeeds { is_usable }
  claim if is_usable { succeeds or fails Refusal.too_large }

  // The latest days are taken, and each payslip gives its share of them.
  claim if succeeds {
    result.days_wanted == 7 * weeks
      and result.days_taken == min(7 * weeks, payslips.sum(payslip => payslip.earning_days(days)))
      and result.days_taken == payslips.sum(payslip => payslip.days_due(payslips, days, 7 * weeks))
  }

  claim if succeeds { result.total.units == total_due(payslips, days, 7 * weeks) }

  claim if succeeds {
    result.days_taken > 0
      and result.per_week.units == (7 * result.total.units).ceil_div(result.days_taken)
  }

  // The payslips that are listed are the right ones, and their figures add up.
  claim if succeeds {
    every share in result.shares {
      payslips.has(share.payslip)
        and share.is_right(days)
        and share.days_taken == share.payslip.days_due(payslips, days, 7 * weeks)
    }
  }

  claim if succeeds {
    every payslip in payslips {
      (any share in result.shares { share.payslip == payslip })
        == (payslip.days_due(payslips, days, 7 * weeks) > 0 or payslip.earning_days(days) == 0)
    }
  }

  claim if succeeds {
    result.total.units == result.shares.sum(share => share.amount.units)
      and result.days_taken == result.shares.sum(share => share.days_taken)
      and result.leave_days == result.shares.sum(share => share.leave_days)
  }

  // No day is averaged twice, and no share is more than its payslip paid.
  claim if succeeds { are_oldest_first(result.shares.map(share => share.payslip)) }
  claim if succeeds {
    every share in result.shares {
      share.days_taken <= share.earning_days and share.amount <= share.payslip.variable
    }
  }

  // The average is nothing only if a payslip that was worked paid nothing.
  claim if succeeds and result.per_week == 0 {
    any payslip in payslips { payslip.earning_days(days) > 0 and payslip.variable == 0 }
  }

  // A week is never worth more than all that was paid.
  claim if succeeds {
    result.per_week.units <= payslips.sum(payslip => payslip.variable.units)
  }

  oldest_first = in_order(payslips)
  days_wanted = weeks.checked_mul(7) else fail Refusal.too_large
  all_shares = share_out(oldest_first, days, days_wanted)
  proof order_is_ignored(oldest_first, payslips, days, days_wanted)
  proof shares_add_up(all_shares, payslips, days, days_wanted)
  shares = all_shares.filter(share => share.is_listed())
  proof listed_shares_add_up(all_shares, days)
  proof listed_shares_are_in_order(all_shares)
  proof the_right_ones_are_listed(all_shares, payslips, days, days_wanted)
  prove shares.sum(share => share.days_taken) <= days_wanted
  prove shares.sum(share => share.leave_days) <= calendar_days
  days_taken = shares.sum(share => share.days_taken)

  // An average of nothing would be zero, and then leave or a break would have cost all of the
  // variable pay.
  if days_taken == 0 { fail Refusal.no_earning_days }
  if days_taken < fewest_payslip_earning_days { fail Refusal.too_few_payslip_days }
  total = money.total(shares.map(share => share.amount))
  proof no_more_is_due_than_was_paid(payslips, days, days_wanted)
  prove (7 * total.units).ceil_div(days_taken) <= total.units
  prove if total == 0 {
    any share in shares { share.earning_days > 0 and share.payslip.variable == 0 }
  } by {
    some_work_paid_nothing(shares, days)
  }

  Average {
    shares,
    leave_days: shares.sum(share => share.leave_days),
    days_wanted,
    days_taken,
    total,
    per_week: money.per_week(total, days_taken),
  }
}

// Gives each payslip its share, working back from the latest.
fn share_out(oldest_first: [Payslip], days: Calendar, wanted: Int) -> List<Share> {
  proved require wanted >= 0, are_oldest_first(oldest_first)

  claim result.map(share => share.payslip) == oldest_first
  claim every share in result {
    share.is_right(days)
      and share.days_taken == share.payslip.days_due(oldest_first, days, wanted)
      and share.amount <= share.payslip.variable
  }

  claim result.sum(share => share.days_taken)
    == min(wanted, oldest_first.sum(payslip => payslip.earning_days(days)))

  // This sum can't overflow, since the calendar has only so many days.
  claim result.sum(share => share.leave_days) <= calendar_days

  var shares = List<Share>(), days_left = wanted
  for at, payslip in reverse oldest_first {
    invariant days_left
      == max(wanted - oldest_first[at..].sum(later => later.earning_days(days)), 0)
    invariant shares.sum(share => share.days_taken) == wanted - days_left
    invariant shares.size == oldest_first.size - at
    invariant every done, share in shares {
      share.payslip == oldest_first[oldest_first.size - 1 - done]
    }

    invariant every share in shares {
      share.is_right(days)
        and share.days_taken == share.payslip.days_due(oldest_first, days, wanted)
        and share.amount <= share.payslip.variable
    }

    // No two payslips share a day, so their leave fits between the earliest and the calendar's end.
    invariant shares.sum(share => share.leave_days)
      <= if at < oldest_first.size {
        calendar_end + 1 - time.epoch_day(oldest_first[at].from)
      } else {
        0
      }

    proof later_ones_follow(oldest_first, at, days)
    share = share_of(payslip, days, days_left)
    days_left -= share.days_taken
    shares.push(share)
  }

  shares.reversed()
}

fn share_of(payslip: Payslip, days: Calendar, days_left: Int) -> Share {
  require payslip.from <= payslip.to, days_left >= 0

  claim result.payslip == payslip and result.is_right(days)
  claim result.days_taken == min(result.earning_days, days_left)
  claim result.amount <= payslip.variable
  claim result.leave_days <= time.epoch_day(payslip.to) + 1 - time.epoch_day(payslip.from)

  (earning_days, leave_days) = days.tally(payslip.range())
  days_taken = min(earning_days, days_left)
  amount = if days_taken == 0 {
    0
  } else {
    payslip.variable.mul_div(days_taken, earning_days, :ceiling) else never
  }

  Share { payslip, earning_days, leave_days, days_taken, amount }
}

// A day that's on two payslips would be averaged twice.
fn in_order(payslips: [Payslip]) -> List<Payslip> {
  claim succeeds == have_good_dates(payslips)
  claim if succeeds {
    is_permutation(result, payslips) and are_oldest_first(result)
  }

  if payslips.first_where(payslip => payslip.to < payslip.from) is some(reversed) {
    fail Refusal.payslip_ends_before_it_starts(reversed.from)
  }

  oldest_first = payslips.sorted_by(payslip => payslip.from)
  for at, payslip in oldest_first {
    if at > 0 and payslip.from <= oldest_first[at - 1].to {
      fail Refusal.payslips_overlap(oldest_first[at - 1].from, payslip.from)
    }
  }

  oldest_first
}
