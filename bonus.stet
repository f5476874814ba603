// Spreads bonuses over the earning days that they were paid for.

pub module

import time { Date }
import ./calendar { Calendar, Range }
import ./money { Amount }
import ./refusal { Refusal }

// What was paid for the days from `from` through `to`.
pub data Bonus { from: Date, to: Date, amount: Amount }

// A bonus counts if it has an earning day.
pub data Entry { bonus: Bonus, is_counted: Bool }

// The figures are all 0 if no bonus counts.
pub data Average {
  entries: List<Entry>,  // ordered by `from`, with ties as supplied
  total: Amount,
  earning_days: Size,  // overlaps counted once
  per_week: Amount,
}

const fewest_days = 84

pub fn Bonus.range(self) -> Range { Range { from: @from, to: @to } }

// A short range would turn one payment into a high rate for every week.
internal fn check_dates(bonuses: [Bonus]) fails Refusal {
  for bonus in bonuses {
    if bonus.to < bonus.from { fail Refusal.bonus_ends_before_it_starts(bonus.from) }
    if time.days_between(bonus.from, bonus.to) + 1 < fewest_days {
      fail Refusal.bonus_too_short(bonus.from)
    }
  }
}

internal fn average(bonuses: [Bonus], days: Calendar) -> Average fails Refusal {
  require bonuses.all(bonus => bonus.from <= bonus.to)

  earning = days.earning_days_in(bonuses.map(bonus => bonus.range()))
  in_order = bonuses.sorted_by(bonus => bonus.from)
  entries = in_order.map(bonus => Entry { bonus, is_counted: bonus.range().has_any(earning) })
  total = money.total(entries.filter(entry => entry.is_counted).map(entry => entry.bonus.amount))
  per_week = if earning.is_empty() { 0 } else { money.per_week(total, earning.size) }
  Average { entries, total, earning_days: earning.size, per_week }
}
