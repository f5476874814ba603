// Exact amounts of money and of time, and the few sums that are done with them.

pub module

import ./refusal { Refusal }

pub type Money = Decimal(2)
pub type Amount = Money where it >= 0

// A number of weeks or days, which may have a fraction.
pub type Fraction = Decimal(4)
pub type Quantity = Fraction where it >= 0

pub fn add(a: Amount, b: Amount) -> Amount fails Refusal {
  claim if succeeds { result.units == a.units + b.units }
  claim fails == (a.units + b.units > Int.max_value())

  a.checked_add(b) else fail Refusal.too_large
}

pub fn total(amounts: [Amount]) -> Amount fails Refusal {
  claim if succeeds { result.units == amounts.sum(amount => amount.units) }
  claim fails == (amounts.sum(amount => amount.units) > Int.max_value())
  claim succeeds or fails Refusal.too_large

  var sum: Amount = 0
  for amount in amounts { sum = add(sum, amount) }
  sum
}

// What `weeks` are worth, rounded up to a whole cent.
pub fn for_weeks(weekly_pay: Amount, weeks: Quantity) -> Amount fails Refusal {
  claim if succeeds {
    result.units == (weekly_pay.units * weeks.units).ceil_div(10_000)
  }

  claim fails == (weekly_pay.units * weeks.units > Int.max_value() * 10_000)

  weekly_pay.mul(weeks, :ceiling) else fail Refusal.too_large
}

// A week's worth of what was paid for `days`, rounded up to a whole cent.
pub fn per_week(paid: Amount, days: Int) -> Amount fails Refusal {
  require days > 0

  claim if succeeds { result.units == (paid.units * 7).ceil_div(days) }
  claim fails == (paid.units * 7 > Int.max_value() * days)

  paid.mul_div(7, days, :ceiling) else fail Refusal.too_large
}
