// Awards weeks of pay for each year of service by age, and applies the caps.

pub module

import ./money { Amount, Quantity }
import ./refusal { Refusal }

// Each year that begins at `from_age` or older earns `weeks`, until a higher band takes over.
pub data Band { from_age: Size, weeks: Quantity }

pub data Scale {
  bands: List<Band>,        // in any order
  minimum_years: Size = 0,  // shorter service earns nothing
  max_years: Size? = none,  // only this many of the latest years count
  max_weeks: Quantity? = none,
  max_weekly_pay: Amount? = none,
  max_amount: Amount? = none,
}

pub data Year { age: Size, weeks: Quantity }

// Each figure is kept before and after its cap, so that a statement can explain the difference.
pub data Award {
  years: List<Year>,  // the years that count, earliest first
  weeks_earned: Quantity,
  weeks_paid: Quantity,
  weekly_pay: Amount,
  amount_earned: Amount,
  amount: Amount,
}

// `ages` has the age at which each year of service began, earliest first.
pub fn award(scale: Scale, ages: [Size], weekly_pay: Amount) -> Award fails Refusal {
  claim if succeeds { scale.is_usable() }
  claim if scale.is_usable() { succeeds or fails Refusal.too_large }

  // Each of the latest years is listed once, with the weeks for the age at which it began.
  claim if succeeds {
    result.years.size
      == if ages.size < scale.minimum_years {
        0
      } else {
        min(ages.size, scale.max_years else ages.size)
      }
  }

  claim if succeeds {
    every at, year in result.years {
      year.age == ages[ages.size - result.years.size + at]
        and is_rate_at(scale.bands, year.age, year.weeks)
    }
  }

  claim if succeeds {
    result.weeks_earned.units == result.years.sum(year => year.weeks.units)
  }

  // The caps hold, and they take away no more than they must.
  claim if succeeds {
    result.weeks_paid == min(result.weeks_earned, scale.max_weeks else result.weeks_earned)
      and result.weekly_pay == min(weekly_pay, scale.max_weekly_pay else weekly_pay)
      and result.amount == min(result.amount_earned, scale.max_amount else result.amount_earned)
  }

  // Rounding never costs the employee anything, and adds less than a cent.
  claim if succeeds {
    0
      <= result.amount_earned.units * 10_000 - result.weekly_pay.units * result.weeks_paid.units
      < 10_000
  }

  check_bands(scale.bands)
  counted = years_counted(scale, ages.size)
  var years = List<Year>(), weeks_earned: Quantity = 0
  for age in ages.last_items(counted) {
    weeks = rate_at(scale.bands, age)
    years.push(Year { age, weeks })
    weeks_earned = weeks_earned.checked_add(weeks) else fail Refusal.too_large
  }

  weeks_paid = capped(weeks_earned, scale.max_weeks)
  capped_pay = capped(weekly_pay, scale.max_weekly_pay)
  amount_earned = money.for_weeks(capped_pay, weeks_paid)
  Award {
    years,
    weeks_earned,
    weeks_paid,
    weekly_pay: capped_pay,
    amount_earned,
    amount: capped(amount_earned, scale.max_amount),
  }
}

pub spec fn Scale.is_usable(self) -> Bool { @bands.all_distinct(band => band.from_age) }

pub fn Scale.is_qualifying(self, years_served: Size) -> Bool { years_served >= @minimum_years }

fn years_counted(scale: Scale, years_served: Size) -> Size {
  if scale.is_qualifying(years_served) { capped(years_served, scale.max_years) } else { 0 }
}

fn capped<T: Ordered + Copy>(value: T, cap: T?) -> T {
  if cap is some(limit) and limit < value { limit } else { value }
}

// The rate is that of the highest band that the age has reached, or nothing below the lowest.
spec fn is_rate_at(bands: [Band], age: Int, weeks: Quantity) -> Bool {
  if every band in bands { band.from_age > age } { return weeks == 0 }
  any band in bands {
    band.from_age <= age
      and band.weeks == weeks
      and every other in bands { not band.from_age < other.from_age <= age }
  }
}

fn rate_at(bands: [Band], age: Size) -> Quantity {
  claim is_rate_at(bands, age, result)

  reached = bands.filter(band => band.from_age <= age)
  if reached.max_by(band => band.from_age) is some(highest) { highest.weeks } else { 0 }
}

fn check_bands(bands: [Band]) {
  claim succeeds == bands.all_distinct(band => band.from_age)

  var seen = Set<Int>()
  for at, band in bands {
    invariant every age in seen {
      any done in bands[..at] { done.from_age == age }
    }

    if seen.has(band.from_age) { fail Refusal.repeated_band(band.from_age) }
    seen.add(band.from_age)
  }
}
