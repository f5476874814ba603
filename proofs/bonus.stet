// The lemmas behind the claims on bonuses.

part of bonus

// A bonus with no earning day adds neither money nor days, and the others only gain by losing days.
internal proof fn fewer_days_pay_no_less(a: [Bonus], b: [Bonus], more: Calendar, fewer: Calendar) {
  spec earned = a.filter(bonus => more.count_earning_days(bonus.range()) > 0)

  require have_good_dates(a), have_good_dates(b)
  require earned == b.filter(bonus => fewer.count_earning_days(bonus.range()) > 0)
  require every day: Int {
    if fewer.earns(day) and cover(b, day) { more.earns(day) }
  }

  require average(a, more) succeeds, average(b, fewer) succeeds

  claim average(a, more).per_week <= average(b, fewer).per_week

  earned_ones_cover_the_days(a, more)
  earned_ones_cover_the_days(b, fewer)
  first = more.list_earning_days(a.map(bonus => bonus.range()))
  second = fewer.list_earning_days(b.map(bonus => bonus.range()))

  // The same total is spread over some of the same days.
  prove every day in second { first.has(day) }
  pigeonhole(second, day => day, first)
  prove if second.is_empty() { earned.is_empty() }
  prove average(a, more).total == average(b, fewer).total
}

internal proof fn unearned_ones_pay_nothing(bonuses: [Bonus], days: Calendar) {
  require have_good_dates(bonuses), average(bonuses, days) succeeds
  require bonuses.filter(bonus => days.count_earning_days(bonus.range()) > 0).is_empty()

  claim average(bonuses, days).per_week == 0
}

proof fn earned_ones_cover_the_days(bonuses: [Bonus], days: Calendar) {
  spec earned = bonuses.filter(bonus => days.count_earning_days(bonus.range()) > 0)

  claim every day: Int {
    if days.earns(day) {
      calendar.is_in(bonuses.map(bonus => bonus.range()), day) == any bonus in earned {
        time.epoch_day(bonus.from) <= day <= time.epoch_day(bonus.to)
      }
    }
  }
}

proof fn counted_ones_add_up(entries: [Entry], bonuses: [Bonus], days: Calendar) {
  require entries.map(entry => entry.bonus) == bonuses.sorted_by(bonus => bonus.from)
  require every entry in entries {
    entry.is_counted == (days.count_earning_days(entry.bonus.range()) > 0)
  }

  claim entries.filter(entry => entry.is_counted).sum(entry => entry.bonus.amount.units)
    == bonuses
      .filter(bonus => days.count_earning_days(bonus.range()) > 0)
      .sum(bonus => bonus.amount.units)

  counted = entries.filter(entry => entry.is_counted)
  in_order = entries.map(entry => entry.bonus)
  filter_sum(entries, entry => entry.is_counted, entry => entry.bonus.amount.units)
  prove counted.sum(entry => entry.bonus.amount.units)
    == entries.sum(entry => entry.bonus.cents_counted(days))
  prove in_order.sum(bonus => bonus.cents_counted(days))
    == entries.sum(entry => entry.bonus.cents_counted(days))
  prove in_order == bonuses.sorted_by(bonus => bonus.from)
  permutation_sum(
    bonuses.sorted_by(bonus => bonus.from),
    bonuses,
    bonus => bonus.cents_counted(days),
  )
  sum_same(
    bonuses,
    bonus => bonus.cents_counted(days),
    bonus => if days.count_earning_days(bonus.range()) > 0 { bonus.amount.units } else { 0 },
  )
  filter_sum(
    bonuses,
    bonus => days.count_earning_days(bonus.range()) > 0,
    bonus => bonus.amount.units,
  )
}

spec fn Bonus.cents_counted(self, days: Calendar) -> Int {
  if days.count_earning_days(@range()) > 0 { @amount.units } else { 0 }
}
