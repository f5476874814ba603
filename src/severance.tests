import ./helpers { sample_employee, sample_statute }
import ./money { Money, Quantity }
import ./scale { Band, Scale }

// By statute this gives 8,750 of severance, 9,000 for notice and 450 for leave.
fn sample_case() -> Case {
  Case {
    employee: Employee { ..sample_employee(), unused_leave_days: 2.5 },
    statutory: sample_statute(),
    tax: TaxRule { exempt_limit: 10_000 },
  }
}

// A formula with one rate for every age, and no notice.
fn flat(weeks: Quantity) -> Formula {
  Formula { averaging_weeks: 12, severance: Scale { bands: [Band { from_age: 0, weeks }] } }
}

test "generous severance doesn't make up for missing notice" {
  offer = calculate(Case { ..sample_case(), employer: flat(3) })
  expect offer.lines == [
    Line { item: :severance, source: :employer, amount: 27_000 },
    Line { item: :notice, source: :statutory, amount: 9000 },
    Line { item: :leave, source: :statutory, amount: 450 },
  ]
  expect (offer.total, offer.exempt, offer.taxable) == (36_450, 10_000, 26_450)
}

test "an employer's formula that's meaner or missing leaves the statutory package" {
  offer = calculate(Case { ..sample_case(), employer: each(none, flat(0.5), sample_statute()) })
  expect offer.lines.all(line => line.source == :statutory)
  expect (offer.total, offer.exempt, offer.taxable) == (18_200, 8750, 9450)
}

fn exempt_under(exempt_limit: Amount, take exempt_items: List<Item>) -> Amount {
  calculate(Case { ..sample_case(), tax: TaxRule { exempt_limit, exempt_items } }).exempt
}

test "the exempt items share one allowance" {
  expect exempt_under(10_000, [:severance, :leave]) == 9200
  expect exempt_under(10_000, [:severance, :notice]) == 10_000
  expect exempt_under(10_000, [:leave, :leave]) == 450
  expect exempt_under(10_000, []) == 0
  expect exempt_under(0, [:severance]) == 0
}

test "a package that doesn't fit is refused" {
  var case = Case { ..sample_case(), employer: flat(1) }
  case.employee.pay.weekly_salary = Money.units(Int.max_value() / 15)
  expect calculate(case) fails :too_large
}

test "the largest package that fits is offered, and a cent more is refused" {
  var case = Case { ..sample_case(), statutory: flat(0.1) }
  case.employee.unused_leave_days = 0
  case.employee.pay.weekly_salary = Money.units(Int.max_value())
  expect calculate(case).total.units == Int.max_value()

  case.statutory.severance.max_amount = Money.units(Int.max_value() / 2 + 1)
  case.statutory.notice.min_weeks = 0.5
  expect calculate(case) fails :too_large

  case.statutory.severance.max_amount = Money.units(Int.max_value() / 2)
  expect calculate(case).total.units == Int.max_value()
}
