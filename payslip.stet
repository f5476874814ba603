// Averages variable pay over the latest earning days that payslips cover.

pub module

import time { Date }
import ./calendar { Calendar, Range }
import ./money { Amount }
import ./refusal { Refusal }

// What the days from `from` through `to` earned on top of any salary.
pub data Payslip { from: Date, to: Date, variable: Amount = 0 }

// What one payslip adds to the average. One with no earning day is left out, and adds nothing.
pub data Share {
  payslip: Payslip,
  earning_days: Size,
  leave_days: Size,  // its days of employment that were spent on leave
  days_taken: Size,
  amount: Amount,
}

pub data Average {
  shares: List<Share>,  // those with a day taken or with no earning day, oldest first
  leave_days: Size,     // within those payslips
  days_wanted: Int,
  days_taken: Size,
  total: Amount,
  per_week: Amount,
}

pub fn Payslip.range(self) -> Range { Range { from: @from, to: @to } }

pub fn Share.is_left_out(self) -> Bool { @earning_days == 0 }

// Takes the latest `weeks` weeks' worth of earning days, or all of them if there are fewer.
internal fn average(payslips: [Payslip], days: Calendar, weeks: Int) -> Average fails Refusal {
  require weeks >= 1

  oldest_first = in_order(payslips)
  days_wanted = weeks.checked_mul(7) else fail Refusal.too_large
  var shares = List<Share>(), days_taken = 0
  for payslip in reverse oldest_first {
    share = share_of(payslip, days, days_wanted - days_taken)
    days_taken += share.days_taken
    if share.days_taken > 0 or share.is_left_out() { shares.push(share) }
  }

  // An average of nothing would be zero, and then leave or a break would have cost all of the
  // variable pay.
  if days_taken == 0 { fail Refusal.no_earning_days }
  total = money.total(shares.map(share => share.amount))
  Average {
    shares: shares.reversed(),
    leave_days: shares.sum(share => share.leave_days),
    days_wanted,
    days_taken,
    total,
    per_week: money.per_week(total, days_taken),
  }
}

fn share_of(payslip: Payslip, days: Calendar, days_left: Int) -> Share {
  require days_left >= 0

  (earning_days, leave_days) = days.tally(payslip.range())
  days_taken = min(earning_days, days_left)
  amount = if days_taken == 0 {
    0
  } else {
    payslip.variable.mul_div(days_taken, earning_days, :ceiling) else never
  }

  Share { payslip, earning_days, leave_days, days_taken, amount }
}

// A day that's on two payslips would be averaged twice.
fn in_order(payslips: [Payslip]) -> List<Payslip> {
  if payslips.first_where(payslip => payslip.to < payslip.from) is some(reversed) {
    fail Refusal.payslip_ends_before_it_starts(reversed.from)
  }

  oldest_first = payslips.sorted_by(payslip => payslip.from)
  for at, payslip in oldest_first {
    if at > 0 and payslip.from <= oldest_first[at - 1].to {
      fail Refusal.payslips_overlap(oldest_first[at - 1].from, payslip.from)
    }
  }

  oldest_first
}
