// The lemmas behind the claims on payslips.

part of payslip

proof fn later_ones_follow(oldest_first: [Payslip], at: Int, days: Calendar) {
  require are_oldest_first(oldest_first), 0 <= at < oldest_first.size

  claim oldest_first[at].days_later(oldest_first, days)
    == oldest_first[at + 1..].sum(later => later.earning_days(days))
}

proof fn order_is_ignored(a: [Payslip], b: [Payslip], days: Calendar, wanted: Int) {
  require is_permutation(a, b)

  claim every payslip in a {
    payslip.days_due(a, days, wanted) == payslip.days_due(b, days, wanted)
  }

  claim a.sum(payslip => payslip.earning_days(days)) == b.sum(payslip => payslip.earning_days(days))
}

// There's one share for each payslip, and it's the one that's due.
spec fn are_shares_of(shares: [Share], payslips: [Payslip], days: Calendar, wanted: Int) -> Bool {
  is_permutation(shares.map(share => share.payslip), payslips) and every share in shares {
    share.is_right(days) and share.days_taken == share.payslip.days_due(payslips, days, wanted)
  }
}

proof fn shares_add_up(shares: [Share], payslips: [Payslip], days: Calendar, wanted: Int) {
  require are_shares_of(shares, payslips, days, wanted)

  claim shares.sum(share => share.days_taken)
    == payslips.sum(payslip => payslip.days_due(payslips, days, wanted))
  claim shares.sum(share => share.amount.units) == total_due(payslips, days, wanted)
  claim (payslips.sum(payslip => payslip.earning_days(days)) > 0)
    == any payslip in payslips { payslip.earning_days(days) > 0 }

  permutation_sum(
    shares.map(share => share.payslip),
    payslips,
    payslip => payslip.days_due(payslips, days, wanted),
  )
  permutation_sum(
    shares.map(share => share.payslip),
    payslips,
    payslip => payslip.cents_for(payslip.days_due(payslips, days, wanted), days),
  )
}

proof fn listed_shares_add_up(shares: [Share], days: Calendar) {
  require every share in shares { share.is_right(days) }

  spec listed = shares.filter(share => share.is_listed())

  claim listed.sum(share => share.days_taken) == shares.sum(share => share.days_taken)
  claim listed.sum(share => share.amount.units) == shares.sum(share => share.amount.units)
  claim listed.sum(share => share.leave_days) <= shares.sum(share => share.leave_days)
}

proof fn listed_shares_are_in_order(shares: [Share]) {
  require are_oldest_first(shares.map(share => share.payslip))

  claim are_oldest_first(shares.filter(share => share.is_listed()).map(share => share.payslip))
}

proof fn the_right_ones_are_listed(
  shares: [Share],
  payslips: [Payslip],
  days: Calendar,
  wanted: Int,
) {
  require are_shares_of(shares, payslips, days, wanted)

  spec listed = shares.filter(share => share.is_listed())

  claim every share in listed { payslips.has(share.payslip) }
  claim every payslip in payslips {
    (any share in listed { share.payslip == payslip })
      == (payslip.days_due(payslips, days, wanted) > 0 or payslip.earning_days(days) == 0)
  }

  prove every at, share in shares { shares.map(each => each.payslip)[at] == share.payslip }
}

proof fn some_work_paid_nothing(shares: [Share], days: Calendar) {
  require every share in shares {
    share.is_right(days) and share.days_taken <= share.earning_days
  }

  require shares.sum(share => share.days_taken) > 0, shares.sum(share => share.amount.units) == 0

  claim any share in shares { share.earning_days > 0 and share.payslip.variable == 0 }
}

// A payslip with no earning day adds neither money nor days.
internal proof fn only_earned_ones_count(a: [Payslip], b: [Payslip], days: Calendar, weeks: Int) {
  require weeks >= 1
  require a.filter(payslip => days.count_earning_days(payslip.range()) > 0)
    == b.filter(payslip => days.count_earning_days(payslip.range()) > 0)
  require average(a, days, weeks) succeeds, average(b, days, weeks) succeeds

  claim average(a, days, weeks).per_week == average(b, days, weeks).per_week

  earned_ones_give_the_totals(a, days, 7 * weeks)
  earned_ones_give_the_totals(b, days, 7 * weeks)
}

proof fn earned_ones_give_the_totals(all: [Payslip], days: Calendar, wanted: Int) {
  spec earned = all.filter(payslip => days.count_earning_days(payslip.range()) > 0)

  claim all.sum(payslip => payslip.earning_days(days))
    == earned.sum(payslip => payslip.earning_days(days))
  claim total_due(all, days, wanted) == total_due(earned, days, wanted)

  // A payslip with no earning day takes no days from those before it, and no pay is due for it.
  prove every payslip in earned {
    payslip.days_later(all, days) == payslip.days_later(earned, days)
  } by {
    filter_sum(
      all,
      other => days.count_earning_days(other.range()) > 0,
      other => if other.from > payslip.to { other.earning_days(days) } else { 0 },
    )
  }

  // So leaving it out changes neither total.
  filter_sum(
    all,
    payslip => days.count_earning_days(payslip.range()) > 0,
    payslip => payslip.cents_for(payslip.days_due(all, days, wanted), days),
  )
  sum_same(
    earned,
    payslip => payslip.cents_for(payslip.days_due(all, days, wanted), days),
    payslip => payslip.cents_for(payslip.days_due(earned, days, wanted), days),
  )
}

internal proof fn steady_pay_is_its_average(
  all: [Payslip],
  days: Calendar,
  weeks: Int,
  weekly: Amount,
) {
  require weeks >= 1, are_steady(all, days, weekly), average(all, days, weeks) succeeds

  claim average(all, days, weeks).per_week == weekly

  prove every payslip in all {
    7 * payslip.cents_for(payslip.days_due(all, days, 7 * weeks), days)
      == weekly.units * payslip.days_due(all, days, 7 * weeks)
  } by {
    steady_share_is_exact(payslip, all, days, weeks, weekly)
  }

  sum_scaled(
    all,
    7,
    payslip => payslip.cents_for(payslip.days_due(all, days, 7 * weeks), days),
    payslip => weekly.units * payslip.days_due(all, days, 7 * weeks),
  )

  // Both sides then add up to the steady rate for the days that were taken.
  sum_scaled(
    all,
    weekly.units,
    payslip => payslip.days_due(all, days, 7 * weeks),
    payslip => weekly.units * payslip.days_due(all, days, 7 * weeks),
  )
  taken = average(all, days, weeks)
  prove 7 * taken.total.units == weekly.units * taken.days_taken
}

// Nothing is rounded. A payslip that's taken in part makes up some whole weeks' pay with the later
// ones, and those paid whole cents.
proof fn steady_share_is_exact(
  payslip: Payslip,
  all: [Payslip],
  days: Calendar,
  weeks: Int,
  weekly: Amount,
) {
  require are_steady(all, days, weekly), all.has(payslip)

  spec taken = payslip.days_due(all, days, 7 * weeks)

  claim 7 * payslip.cents_for(taken, days) == weekly.units * taken

  earning = payslip.earning_days(days)
  paid_later = all.sum(other => other.paid_after(payslip, days))
  sum_scaled(
    all,
    weekly.units,
    other => if other.from > payslip.to { other.earning_days(days) } else { 0 },
    other => 7 * other.paid_after(payslip, days),
  )

  // The later payslips paid the steady rate for all of their days.
  prove 7 * paid_later == weekly.units * payslip.days_later(all, days)
  cents = if taken == 0 {
    0
  } else if taken == earning {
    payslip.variable.units
  } else {
    weekly.units * weeks - paid_later
  }

  prove 7 * cents == weekly.units * taken
  if earning > 0 { prove payslip.variable.units * taken == cents * earning }
}

spec fn Payslip.paid_after(self, other: Payslip, days: Calendar) -> Int {
  if @from > other.to and @earning_days(days) > 0 { @variable.units } else { 0 }
}

proof fn no_more_is_due_than_was_paid(all: [Payslip], days: Calendar, wanted: Int) {
  claim total_due(all, days, wanted) <= all.sum(payslip => payslip.variable.units)

  sum_le(
    all,
    payslip => payslip.cents_for(payslip.days_due(all, days, wanted), days),
    payslip => payslip.variable.units,
  )
}
