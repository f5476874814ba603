// Spreads bonuses over the earning days that they were paid for.

pub module

part proofs/bonus

import time { Date }
import ./calendar { Calendar, Range }
import ./day_limits { fewest_bonus_earning_days, longest_bonus_days, shortest_bonus_days }
import ./money { Amount }
import ./refusal { Refusal }

// What was paid for the days from `from` through `to`.
pub data Bonus { from: Date, to: Date, amount: Amount }

// A bonus counts if it has an earning day.
pub data Entry { bonus: Bonus, is_counted: Bool }

// The figures are all 0 if no bonus counts.
pub data Average {
  entries: List<Entry>,  // ordered by `from`, with ties as supplied
  total: Amount,
  earning_days: Size,  // overlaps counted once
  per_week: Amount,
}

pub fn Bonus.range(self) -> Range { Range { from: @from, to: @to } }

pub spec fn have_good_dates(bonuses: [Bonus]) -> Bool {
  every bonus in bonuses {
    84 <= time.epoch_day(bonus.to) - time.epoch_day(bonus.from) + 1 <= 371
  }
}

pub spec fn cover(bonuses: [Bonus], day: Int) -> Bool {
  any bonus in bonuses {
    time.epoch_day(bonus.from) <= day <= time.epoch_day(bonus.to)
  }
}

internal fn check_dates(bonuses: [Bonus]) fails Refusal {
  claim succeeds == have_good_dates(bonuses)

  for bonus in bonuses {
    if bonus.to < bonus.from { fail Refusal.bonus_ends_before_it_starts(bonus.from) }
    days = time.days_between(bonus.from, bonus.to) + 1
    if days < shortest_bonus_days { fail Refusal.bonus_too_short(bonus.from) }
    if days > longest_bonus_days { fail Refusal.bonus_too_long(bonus.from) }
  }
}

internal fn average(bonuses: [Bonus], days: Calendar) -> Average fails Refusal {
  require bonuses.all(bonus => bonus.from <= bonus.to)

  spec covered = days.list_earning_days(bonuses.map(bonus => bonus.range())).size

  claim if 1 <= covered <= 27 {
    fails Refusal.too_few_bonus_days
  } else {
    succeeds or fails Refusal.too_large
  }

  // Every bonus is listed, and counts if it has an earning day.
  claim if succeeds {
    result.entries.map(entry => entry.bonus) == bonuses.sorted_by(bonus => bonus.from)
  }

  claim if succeeds {
    every entry in result.entries {
      entry.is_counted == (days.count_earning_days(entry.bonus.range()) > 0)
    }
  }

  claim if succeeds {
    result.total.units == bonuses
      .filter(bonus => days.count_earning_days(bonus.range()) > 0)
      .sum(bonus => bonus.amount.units)
  }

  // No day is averaged twice, however many bonuses cover it.
  claim if succeeds { result.earning_days == covered }

  claim if succeeds {
    result.per_week.units
      == if result.earning_days == 0 {
        0
      } else {
        (7 * result.total.units).ceil_div(result.earning_days)
      }
  }

  // A week is never worth more than a quarter of all that was paid.
  claim if succeeds {
    result.per_week.units <= bonuses.sum(bonus => bonus.amount.units).ceil_div(4)
  }

  earning = days.list_earning_days(bonuses.map(bonus => bonus.range()))
  if 0 < earning.size < fewest_bonus_earning_days { fail Refusal.too_few_bonus_days }

  // A bonus's earning days are all among those, so it's enough to look there.
  prove every bonus in bonuses {
    bonus.range().has_any(earning) == (days.count_earning_days(bonus.range()) > 0)
  }

  in_order = bonuses.sorted_by(bonus => bonus.from)
  entries = in_order.map(bonus => Entry { bonus, is_counted: bonus.range().has_any(earning) })
  prove every entry in entries {
    entry.is_counted == (days.count_earning_days(entry.bonus.range()) > 0)
  }

  prove entries.map(entry => entry.bonus) == in_order by {
    prove every at in 0..in_order.size { entries.map(entry => entry.bonus)[at] == in_order[at] }
  }

  proof counted_ones_add_up(entries, bonuses, days)
  total = money.total(entries.filter(entry => entry.is_counted).map(entry => entry.bonus.amount))
  prove total.units
    == entries.filter(entry => entry.is_counted).sum(entry => entry.bonus.amount.units)
  per_week = if earning.is_empty() { 0 } else { money.per_week(total, earning.size) }
  prove total.units <= bonuses.sum(bonus => bonus.amount.units)
  prove per_week.units <= total.units.ceil_div(4)
  Average { entries, total, earning_days: earning.size, per_week }
}
