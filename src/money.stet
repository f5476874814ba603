// Exact amounts of money, and the few sums that are done with them.
import ./refusal { Refusal }

pub type Money = Decimal(2)
pub type Amount = Money where it >= 0

pub fn add(a: Amount, b: Amount) -> Amount {
  claim if succeeds { result.units == a.units + b.units }

  a.checked_add(b) else fail Refusal.too_large
}

pub fn total(amounts: [Amount]) -> Amount {
  claim if succeeds { result.units == amounts.sum(amount => amount.units) }

  var sum: Amount = 0
  for amount in amounts { sum = add(sum, amount) }
  sum
}
