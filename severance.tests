import ./bonus { Bonus }
import ./helpers { date, days_after, range, sample_case, sample_statute }
import ./money { Money, Quantity }
import ./notice
import ./pay { Week }
import ./payslip { Payslip }
import ./scale { Band, Scale }
import ./service { BreakRule, Period }

// A formula with one rate for every age, and no notice.
fn flat(weeks: Quantity) -> Formula {
  Formula { averaging_weeks: 12, severance: Scale { bands: [Band { from_age: 0, weeks }] } }
}

test "generous severance doesn't make up for missing notice" {
  offer = calculate(Case { ..sample_case(), employer: flat(3) })
  expect offer.lines == [
    Line { item: :severance, source: :employer, amount: 27_000 },
    Line { item: :notice, source: :statutory, amount: 9000 },
    Line { item: :leave, source: :statutory, amount: 450 },
  ]
  expect (offer.total, offer.exempt, offer.taxable) == (36_450, 10_000, 26_450)
}

test "an employer's formula that's meaner or missing leaves the statutory package" {
  offer = calculate(Case { ..sample_case(), employer: each(none, flat(0.5), sample_statute()) })
  expect offer.lines.all(line => line.source == :statutory)
  expect (offer.total, offer.exempt, offer.taxable) == (18_200, 8750, 9450)
}

fn exempt_under(exempt_limit: Amount, take exempt_items: List<Item>) -> Amount {
  calculate(Case { ..sample_case(), tax: TaxRule { exempt_limit, exempt_items } }).exempt
}

test "the exempt items share one allowance" {
  expect exempt_under(10_000, [:severance, :leave]) == 9200
  expect exempt_under(10_000, [:severance, :notice]) == 10_000
  expect exempt_under(10_000, [:leave, :leave]) == 450
  expect exempt_under(10_000, []) == 0
  expect exempt_under(0, [:severance]) == 0
}

test "bonuses with too few earning days are refused if either formula counts them" {
  var case = sample_case()
  case.employee.pay.bonuses = [
    Bonus { from: date("2026-12-05"), to: date("2027-12-04"), amount: 5200 },
  ]
  case.statutory.counts_bonuses = each(false, true)
  case.employer = Formula { ..flat(0.5), counts_bonuses: each(false, true) }
  if case.statutory.counts_bonuses or case.employer?.counts_bonuses == true {
    expect calculate(case) fails :too_few_bonus_days
  } else {
    expect calculate(case).total == 18_200
  }
}

test "a long bonus is refused, even if it has no earning day or no formula counts it" {
  var case = sample_case()
  from = date(each("2000-01-01", "2020-01-01"))
  case.employee.pay.bonuses = [Bonus { from, to: days_after(from, 371), amount: 500 }]
  case.statutory.counts_bonuses = each(false, true)
  expect calculate(case) fails :bonus_too_long(_)
}

test "a package that doesn't fit is refused" {
  var case = Case { ..sample_case(), employer: flat(1) }
  case.employee.pay.weekly_salary = Money.units(Int.max_value() / 15)
  case.package_limit = each(none, 1)
  expect calculate(case) fails :too_large
}

test "the largest package that fits is offered, and a cent more is refused" {
  var case = Case { ..sample_case(), statutory: flat(0.1) }
  case.employee.unused_leave_days = 0
  case.employee.pay.weekly_salary = Money.units(Int.max_value())
  expect calculate(case).total.units == Int.max_value()

  case.statutory.severance.max_amount = Money.units(Int.max_value() / 2 + 1)
  case.statutory.notice.min_weeks = 0.5
  expect calculate(case) fails :too_large

  case.statutory.severance.max_amount = Money.units(Int.max_value() / 2)
  expect calculate(case).total.units == Int.max_value()
}

// The employer gives 30,000, 12,000 and 500, which is 21,250, 3,000 and 50 more than the statute.
fn generous_case(package_limit: Amount?) -> Case {
  var case = Case { ..sample_case(), package_limit }
  case.employee.pay.bonuses = [
    Bonus { from: date("2026-10-02"), to: date("2026-12-31"), amount: 1300 },
  ]
  case.statutory.counts_bonuses = false
  case.employer = Formula { ..flat(3), notice: notice.Rule { min_weeks: 12 } }
  case
}

// What's paid for each item, and its reduction.
fn paid_within(limit: Amount) -> List<(Amount, Amount?)> {
  calculate(generous_case(limit)).lines.map(line => (line.amount, line.reduction))
}

test "a package at or under its limit is the same as with none" {
  limit = each<Amount>(42_500, 42_500.01, Money.units(Int.max_value()))
  expect calculate(generous_case(limit)) == calculate(generous_case(none))
}

test "the excess comes off severance, then notice pay, then leave, each down to the statute's" {
  expect paid_within(42_499.99) == [(29_999.99, 0.01), (12_000, none), (500, none)]
  expect paid_within(21_250) == [(8750, 21_250), (12_000, none), (500, none)]
  expect paid_within(21_249.99) == [(8750, 21_250), (11_999.99, 0.01), (500, none)]
  expect paid_within(18_250) == [(8750, 21_250), (9000, 3000), (500, none)]
  expect paid_within(18_249.99) == [(8750, 21_250), (9000, 3000), (499.99, 0.01)]
}

test "a limit below the statutory package leaves the statutory package" {
  limit = each<Amount>(18_200, 18_199.99, 0)
  expect paid_within(limit) == [(8750, 21_250), (9000, 3000), (450, 50)]
  expect calculate(generous_case(limit)).total == 18_200

  over_limit: Amount? = if limit == 18_200 { none } else { 18_200 - limit }
  expect calculate(generous_case(limit)).over_limit == over_limit
  expect calculate(Case { ..sample_case(), package_limit: limit })
    == Offer { ..calculate(sample_case()), over_limit }
}

test "the exempt and taxable portions come from what the limit leaves" {
  offer = calculate(generous_case(22_000))
  expect (offer.total, offer.exempt, offer.taxable) == (22_000, 9500, 12_500)
}

// No two of its numbers are the same.
const every_field: Str = `
  {
    "employee": {
      "born": "1980-06-15",
      "last_day": "2026-12-31",
      "periods": [{"from": "2017-01-01", "to": "2027-03-31"}],
      "pay": {
        "weekly_salary": 900.01,
        "monthly_salary": 20.21,
        "annual_salary": 22.23,
        "weeks": [{"ending": "2026-12-27", "variable": 2.02, "is_leave": true}],
        "payslips": [{"from": "2026-05-06", "to": "2026-07-08", "variable": 24.25}],
        "bonuses": [{"from": "2025-01-02", "to": "2025-11-12", "amount": 26.27}],
        "leave": [{"from": "2026-01-02", "to": "2026-03-04"}]
      },
      "notice_weeks_worked": 3.0003,
      "unused_leave_days": 4.0004,
      "days_per_week": 2.5
    },
    "statutory": {
      "averaging_weeks": 6,
      "counts_bonuses": false,
      "breaks": {"longest_days": 7, "counts_as_service": true},
      "severance": {
        "bands": [{"from_age": 8, "weeks": 9.0009}],
        "minimum_years": 10,
        "max_years": 11,
        "max_weeks": 12.5,
        "max_weekly_pay": 13.13,
        "max_amount": 14.14
      },
      "notice": {"weeks_per_year": 15.5, "min_weeks": 16.5, "max_weeks": 17.5}
    },
    "employer": {"averaging_weeks": 12, "severance": {"bands": [{"from_age": 0, "weeks": 18}]}},
    "tax": {"exempt_limit": 19.19, "exempt_items": ["leave", "notice", "severance"]},
    "package_limit": 28.29
  }
  `

test "every field that README.md lists is read under its name" {
  expect read_case(every_field) == Case {
    employee: Employee {
      born: date("1980-06-15"),
      last_day: date("2026-12-31"),
      periods: [Period { from: date("2017-01-01"), to: date("2027-03-31") }],
      pay: Pay {
        weekly_salary: 900.01,
        monthly_salary: 20.21,
        annual_salary: 22.23,
        weeks: [Week { ending: date("2026-12-27"), variable: 2.02, is_leave: true }],
        payslips: [Payslip { from: date("2026-05-06"), to: date("2026-07-08"), variable: 24.25 }],
        bonuses: [Bonus { from: date("2025-01-02"), to: date("2025-11-12"), amount: 26.27 }],
        leave: [range("2026-01-02", "2026-03-04")],
      },
      notice_weeks_worked: 3.0003,
      unused_leave_days: 4.0004,
      days_per_week: 2.5,
    },
    statutory: Formula {
      averaging_weeks: 6,
      counts_bonuses: false,
      breaks: BreakRule { longest_days: 7, counts_as_service: true },
      severance: Scale {
        bands: [Band { from_age: 8, weeks: 9.0009 }],
        minimum_years: 10,
        max_years: 11,
        max_weeks: 12.5,
        max_weekly_pay: 13.13,
        max_amount: 14.14,
      },
      notice: notice.Rule { weeks_per_year: 15.5, min_weeks: 16.5, max_weeks: 17.5 },
    },
    employer: flat(18),
    tax: TaxRule { exempt_limit: 19.19, exempt_items: [:leave, :notice, :severance] },
    package_limit: 28.29,
  }
}

test "no number may be negative" {
  numbers = "900.01 2.02 3.0003 4.0004 2.5 6 7 8 9.0009 10 11 12.5 13.13 14.14 15.5 16.5 17.5 19.19"
  for number in "{numbers} 20.21 22.23 24.25 26.27 28.29".words() {
    expect read_case(every_field.replace(": {number}", ": -1")) fails
  }
}

test "money has two decimal places at most, and weeks and days have four" {
  amount = each("900.01", "2.02", "13.13", "14.14", "19.19", "20.21", "22.23", "24.25", "26.27")
  expect read_case(every_field.replace(amount, "1.001")) fails
  expect read_case(every_field.replace("28.29", "1.001")) fails
  expect read_case(every_field.replace("4.0004", "4.00004")) fails
}

test "a working week is at most seven days" {
  expect read_case(every_field.replace(": 2.5", ": 7")).employee.days_per_week == 7
  expect read_case(every_field.replace(": 2.5", ": 7.0001")) fails
}

test "a field that's left out has the default that README.md gives" {
  source = `
    {
      "employee": {"born": "1980-06-15", "last_day": "2026-12-31", "periods": [], "pay": {}},
      "statutory": {"averaging_weeks": 1, "severance": {"bands": []}},
      "tax": {"exempt_limit": 0}
    }
    `
  case = read_case(source)
  employee = case.employee
  expect employee.pay == Pay {
    weekly_salary: 0,
    monthly_salary: 0,
    annual_salary: 0,
    weeks: [],
    payslips: [],
    leave: [],
    bonuses: [],
  }

  expect employee.notice_weeks_worked == 0 and employee.unused_leave_days == 0
  expect employee.days_per_week == 5
  expect case.statutory == Formula {
    averaging_weeks: 1,
    counts_bonuses: true,
    breaks: BreakRule { longest_days: 0, counts_as_service: false },
    severance: Scale {
      bands: [],
      minimum_years: 0,
      max_years: none,
      max_weeks: none,
      max_weekly_pay: none,
      max_amount: none,
    },
    notice: notice.Rule { weeks_per_year: 0, min_weeks: 0, max_weeks: none },
  }

  expect case.employer is none and case.package_limit is none
  expect case.tax.exempt_items == [:severance]
}

test "a range needs both its ends and a bonus its amount, but a payslip's pay may be left out" {
  expect read_case(every_field.replace(`, "variable": 24.25`, "")).employee.pay.payslips[0].variable
    == 0

  needed = each(
    `"from": "2026-01-02", `,
    `, "to": "2026-03-04"`,
    `"from": "2026-05-06", `,
    `, "to": "2026-07-08"`,
    `"from": "2025-01-02", `,
    `, "to": "2025-11-12"`,
    `, "amount": 26.27`,
  )
  expect read_case(every_field.replace(needed, "")) fails
}

test "an offer is read from JSON that omits weeks_without_job and left_out" {
  offer = calculate(sample_case())
  saved = json.encode(offer).replace(`,"weeks_without_job":[]`, "")
  expect not saved.contains("weeks_without_job") and not saved.contains("left_out")
  expect json.decode<Offer>(saved) == offer
}
