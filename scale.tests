import ./money { Fraction, Money }

// Half a week for each year under 22, one week from 22, and one and a half from 41.
fn banded() -> Scale {
  Scale {
    bands: [
      Band { from_age: 22, weeks: 1 },
      Band { from_age: 41, weeks: 1.5 },
      Band { from_age: 0, weeks: 0.5 },
    ],
    minimum_years: 2,
    max_years: 20,
  }
}

// The ages at which each year of unbroken service began.
fn ages_until(age: Size, years_served: Size) -> List<Size> {
  List.filled_by(years_served, at => Size(age - years_served + at))
}

fn weeks_for(age: Size, years_served: Size) -> Quantity {
  award(banded(), ages_until(age, years_served), 100).weeks_paid
}

test "each year earns the rate for the age at which it began" {
  expect weeks_for(age: 22, years_served: 2) == 1
  expect weeks_for(age: 23, years_served: 2) == 1.5
  expect weeks_for(age: 41, years_served: 10) == 10
  expect weeks_for(age: 42, years_served: 10) == 10.5
  expect weeks_for(age: 45, years_served: 20) == 22
}

test "short service earns nothing, and long service keeps its latest years" {
  expect weeks_for(age: 50, years_served: 1) == 0
  expect weeks_for(age: 50, years_served: 2) == 3
  expect weeks_for(age: 61, years_served: 45) == 30
}

test "a year below the lowest band earns nothing" {
  scale = Scale { bands: [Band { from_age: 18, weeks: 1 }] }
  expect award(scale, ages_until(19, 2), 100).years
    == [Year { age: 17, weeks: 0 }, Year { age: 18, weeks: 1 }]
  expect award(Scale { bands: [] }, ages_until(19, 2), 100).amount == 0
}

test "weeks and weekly pay are capped before the amount is" {
  scale = Scale { ..banded(), max_weeks: 26, max_weekly_pay: 700, max_amount: 18_000 }
  result = award(scale, ages_until(61, 20), 900)
  expect (result.weeks_earned, result.weeks_paid, result.weekly_pay) == (30, 26, 700)
  expect (result.amount_earned, result.amount) == (18_200, 18_000)
}

test "half a cent goes to the employee" {
  expect award(banded(), ages_until(23, 2), 0.01).amount == 0.02
}

test "an ambiguous scale and figures that don't fit are refused" {
  twice = Scale { bands: [Band { from_age: 30, weeks: 1 }, Band { from_age: 30, weeks: 2 }] }
  expect award(twice, ages_until(40, 2), 100) fails :repeated_band(30)
  expect award(banded(), ages_until(40, 2), Money.units(Int.max_value())) fails :too_large

  huge = Scale { bands: [Band { from_age: 0, weeks: Fraction.units(Int.max_value()) }] }
  expect award(huge, ages_until(40, 2), 0) fails :too_large
}
