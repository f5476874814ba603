// Pay in place of the notice that wasn't worked.

pub module

import ./money { Amount, Fraction, Quantity }
import ./refusal { Refusal }

pub data Rule { weeks_per_year: Quantity = 0, min_weeks: Quantity = 0, max_weeks: Quantity? = none }
  where min_weeks <= (max_weeks else min_weeks), "min_weeks is above max_weeks"

pub data Notice { weeks_due: Quantity, weeks_paid: Quantity, amount: Amount }

pub fn pay_in_lieu(rule: Rule, years: Size, weeks_worked: Quantity, weekly_pay: Amount) -> Notice
    fails Refusal {
  // Every week that's due is either worked or paid, and none is both.
  claim if succeeds {
    result.weeks_paid.units + min(weeks_worked, result.weeks_due).units == result.weeks_due.units
  }

  claim if succeeds {
    result.amount == money.for_weeks(weekly_pay, result.weeks_paid)
  }

  claim if succeeds {
    rule.min_weeks <= result.weeks_due <= (rule.max_weeks else result.weeks_due)
  }

  // Every year of service earns notice, and only the rule's limits change the total.
  spec for_service = max(years * rule.weeks_per_year.units, rule.min_weeks.units)
  claim if succeeds {
    result.weeks_due.units == min(for_service, rule.max_weeks?.units else for_service)
  } else {
    fails Refusal.too_large
  }

  earned = rule.weeks_per_year.units.checked_mul(years) else fail Refusal.too_large
  at_least = max(Fraction.units(earned), rule.min_weeks)
  weeks_due = min(at_least, rule.max_weeks else at_least)
  weeks_paid = weeks_due - min(weeks_worked, weeks_due)
  Notice { weeks_due, weeks_paid, amount: money.for_weeks(weekly_pay, weeks_paid) }
}

test "notice grows with service, between its limits" {
  rule = Rule { weeks_per_year: 1, min_weeks: 2, max_weeks: 12 }
  expect [0, 2, 5, 12, 30].map(years => pay_in_lieu(rule, years, 0, 100).amount)
    == [200, 200, 500, 1200, 1200]
}

test "notice that was worked isn't paid again, or charged for" {
  rule = Rule { min_weeks: 4 }
  expect pay_in_lieu(rule, 9, 1.5, 100) == Notice { weeks_due: 4, weeks_paid: 2.5, amount: 250 }
  expect pay_in_lieu(rule, 9, 6, 100) == Notice { weeks_due: 4, weeks_paid: 0, amount: 0 }
}
