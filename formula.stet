// Works out all that one formula gives one employee: severance, notice pay and leave pay.

pub module

import time { Date }
import ./money { Amount, Quantity }
import ./notice { Notice }
import ./pay { Pay, WeekCount, WeeksPay }
import ./refusal { Refusal }
import ./scale { Award, Scale }
import ./service { BreakRule, Period, Service }

pub type DaysPerWeek = Quantity where 0 < it <= 7

pub data Employee {
  born: Date,
  last_day: Date,
  periods: List<Period>,
  pay: Pay,
  notice_weeks_worked: Quantity = 0,
  unused_leave_days: Quantity = 0,
  days_per_week: DaysPerWeek = 5,
}

pub data Formula {
  averaging_weeks: WeekCount,
  severance: Scale,
  breaks: BreakRule = BreakRule {},
  notice: notice.Rule = notice.Rule {},
  counts_bonuses: Bool = true,
}

// The parts of a package.
pub table Item | title: Str {
  severance    | "Severance"
  notice       | "Notice pay"
  leave        | "Unused leave"
}

pub data Entitlement {
  service: Service,
  weeks_pay: WeeksPay,
  severance: Award,
  notice: Notice,
  leave_pay: Amount,
}

pub fn Entitlement.amount(self, item: Item) -> Amount {
  // The claims on an offer call this too, so they wouldn't notice a slip here.
  claim if item == :severance { result == @severance.amount }
  claim if item == :notice { result == @notice.amount }
  claim if item == :leave { result == @leave_pay }

  match item {
    :severance => @severance.amount
    :notice => @notice.amount
    :leave => @leave_pay
  }
}

pub spec fn Formula.can_apply_to(self, employee: Employee) -> Bool {
  @severance.is_usable()
    and employee.pay.is_usable(employee.periods, employee.last_day)
    and (not @counts_bonuses
      or employee.pay.can_spread_bonuses(employee.periods, employee.last_day))
    and service.are_usable(employee.periods, employee.last_day)
    and every period in employee.periods { employee.born <= period.from }
}

spec fn Employee.had_job_at(self, age: Int) -> Bool {
  any day in time.epoch_day(@born)..=time.epoch_day(@last_day) {
    service.has_job(@periods, day)
      and service.anniversaries_by(@born, time.date_of_epoch_day(day)) == age
  }
}

pub fn Formula.apply(self, employee: Employee) -> Entitlement fails Refusal {
  claim if succeeds { @can_apply_to(employee) }
  claim if @can_apply_to(employee) { succeeds or fails Refusal.too_large }

  // Each step is given the employee's own facts, this formula's terms and the earlier steps'
  // results.
  claim if succeeds {
    result.service == service.establish(employee.periods, employee.last_day, @breaks)
      and result.weeks_pay == pay.weeks_pay(
        employee.pay, employee.periods, employee.last_day, @averaging_weeks, @counts_bonuses,
      )
  }

  claim if succeeds {
    result.severance == scale.award(
      @severance,
      result.service.year_starts.map(began => service.age_on(employee.born, began)),
      result.weeks_pay.amount,
    )
  }

  claim if succeeds {
    result.notice == notice.pay_in_lieu(
      @notice, result.service.years, employee.notice_weeks_worked, result.weeks_pay.amount,
    )
  }

  // Leave is paid in full for the employee's own working week, and rounding adds less than a cent.
  claim if succeeds {
    0
      <= result.leave_pay.units * employee.days_per_week.units
        - result.weeks_pay.amount.units * employee.unused_leave_days.units
      < employee.days_per_week.units
  }

  // Only a cap in the formula keeps a year of service from earning severance or notice.
  claim if succeeds
      and @severance.max_years is none
      and result.service.years >= @severance.minimum_years {
    result.severance.years.size == result.service.years
  }

  claim if succeeds and @notice.max_weeks is none {
    result.notice.weeks_due.units >= result.service.years * @notice.weeks_per_year.units
  }

  // Each year goes by the employee's age on the day that it began.
  claim if succeeds {
    every at, year in result.severance.years {
      began = result.service.year_starts[result.service.years - result.severance.years.size + at]
      year.age == service.anniversaries_by(employee.born, began)
    }
  }

  // In unbroken service, no age is paid twice and none is skipped.
  claim if succeeds and (result.service.break_days == 0 or @breaks.counts_as_service) {
    every at in 1..result.severance.years.size {
      result.severance.years[at].age == result.severance.years[at - 1].age + 1
    }
  }

  // Unless breaks count, no year is paid at an age at which the employee had no job.
  claim if succeeds and not @breaks.counts_as_service {
    every year in result.severance.years { employee.had_job_at(year.age) }
  }

  // Only weeks in which the employee had a job are averaged.
  claim if succeeds {
    every week in result.weeks_pay.variable.weeks { week.had_job(employee.periods) }
  }

  // A week is valued at nothing only if a week or a payslip shows that work paid nothing.
  claim if succeeds and result.weeks_pay.amount == 0 {
    employee.pay.has_unpaid_work(employee.periods, employee.last_day)
  }

  if employee.periods.first_where(period => period.from < employee.born) is some(early) {
    fail Refusal.period_starts_before_birth(early.from)
  }

  served = service.establish(employee.periods, employee.last_day, @breaks)
  prove employee.born <= served.start
  ages = served.year_starts.map(began => service.age_on(employee.born, began))

  // The day on which a year began is the day of work that `had_job_at` asks for.
  prove if not @breaks.counts_as_service {
    every began in served.year_starts {
      employee.had_job_at(service.anniversaries_by(employee.born, began))
    }
  }

  // So each of those ages is one with a job.
  prove if not @breaks.counts_as_service {
    every age in ages { employee.had_job_at(age) }
  }

  prove every at in 1..ages.size {
    if served.break_days == 0 or @breaks.counts_as_service { ages[at] == ages[at - 1] + 1 }
  } by {
    service.unbroken_ages_rise(employee.periods, employee.last_day, @breaks, employee.born, at)
  }

  weeks_pay = pay.weeks_pay(
    employee.pay, employee.periods, employee.last_day, @averaging_weeks, @counts_bonuses,
  )

  // The scale's cap on a week's pay is for severance alone. Notice and leave are wages.
  weekly = weeks_pay.amount
  Entitlement {
    service: served,
    weeks_pay,
    severance: scale.award(@severance, ages, weekly),
    notice: notice.pay_in_lieu(@notice, served.years, employee.notice_weeks_worked, weekly),
    leave_pay: leave_pay(weekly, employee.unused_leave_days, employee.days_per_week),
  }
}

// Of the pay weeks, payslips and bonuses, only those that were worked affect an amount.
internal proof fn same_work_earns_the_same(terms: Formula, a: Employee, b: Employee) {
  require b == Employee { ..a, pay: b.pay }, a.pay.has_same_work(b.pay, a.periods, a.last_day)
  require terms.apply(a) succeeds, terms.apply(b) succeeds

  claim terms.apply(a).severance.amount == terms.apply(b).severance.amount
  claim terms.apply(a).notice.amount == terms.apply(b).notice.amount
  claim terms.apply(a).leave_pay == terms.apply(b).leave_pay

  pay.same_work_pays_the_same(
    a.pay, b.pay, a.periods, a.last_day, terms.averaging_weeks, terms.counts_bonuses,
  )
}

// A day's pay isn't rounded on the way, so a week of leave is worth exactly a week's pay.
fn leave_pay(weekly_pay: Amount, days: Quantity, days_per_week: DaysPerWeek) -> Amount {
  claim if succeeds {
    result.units == (weekly_pay.units * days.units).ceil_div(days_per_week.units)
  }

  claim fails == (weekly_pay.units * days.units > Int.max_value() * days_per_week.units)

  weekly_pay.mul_div(days.units, days_per_week.units, :ceiling) else fail Refusal.too_large
}
