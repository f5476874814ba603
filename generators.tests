// The types from which tests generate cases. A Sample is a Person, the Terms of each formula and
// the limits, all in plain integers for model.tests, and `Sample.case` gives the library the same.
import time { Date }
import ./bonus { Bonus }
import ./calendar { Range }
import ./formula { Employee, Formula, Item }
import ./helpers { date, days_after }
import ./model
import ./money { Fraction, Money }
import ./notice
import ./pay { Pay, Week }
import ./payslip { Payslip }
import ./scale { Band, Scale }
import ./service { BreakRule, Period }
import ./severance { Case, TaxRule }

pub type Few = Int where 0 <= it <= 6
type Some = Int where 0 <= it <= 40
type Days = Int where 0 <= it <= 2000
pub type Cents = Int where 0 <= it <= 200_000
type LumpSum = Int where 0 <= it <= 100_000_000
type Percent = Int where 0 <= it <= 120
type PartDay = Int where 0 <= it < 10_000
type BandGap = Int where 0 <= it <= 18
type Jobs = List<(Days, Days)> where it.size <= 4
type Recent = Int where -20 <= it <= 120  // days ago
type Leave = List<(Recent, Some)> where it.size <= 4
type Payslips = List<(Few, Some, Cents)> where it.size <= 8
type Bonuses = List<(Few, Some, Cents)> where it.size <= 4

// The step in which weeks and days are counted, in ten-thousandths.
pub table Step | units: Int {
  whole        | 10_000
  quarter      | 2500
  third        | 3333
}

// What a salary is for, and how many of those make a year.
pub table Basis | per_year: Int {
  week          | 52
  month         | 12
  year          | 1
}

pub data Person {
  leaves_after: Few,  // days from February 25, so that leap days turn up
  born_after: Days,
  current_years: Few,
  current_days: Days,
  earlier_jobs: Jobs,  // how long ago each ended, and how long it lasted
  added_years: Some,   // moves all of that back, and lengthens the current job to match
  salary: Cents,
  basis: Basis,
  pay_weeks: List<(Cents, Bool)>,  // variable pay and whether it was leave, latest first
  days_since_pay_week: Few,
  payslips: Payslips,      // the gap after each, its length less one and its pay, latest first
  prefers_payslips: Bool,  // which to supply, if there are pay weeks too
  leave: Leave,            // how long ago each range ended, and how many days before that it began
  // roughly how many times 60 days ago each began, its days over 84 and its amount
  bonuses: Bonuses,
  step: Step,
  notice_worked: Few,
  leave_days: Some,
  days_off: Few,
  part_day_off: PartDay,
}

// Weeks are in steps.
pub data Terms {
  step: Step,
  longest_break: Days,
  breaks_count: Bool,
  extra_averaging_weeks: Few,
  counts_bonuses: Bool,
  band_gaps: [BandGap; 3],  // places the bands, from the oldest down
  rates: [Few; 3],
  minimum_years: Some,
  max_years: Some?,
  max_weeks: Some?,
  max_weekly_pay: Cents?,
  max_amount: LumpSum?,
  notice_per_year: Few,
  min_notice: Few,
  notice_range: Some?,
}

pub fn Person.last_day(self) -> Date { days_after(date("2028-02-25"), @leaves_after) }
pub fn Person.born(self) -> Date { days_after(date("1968-02-25"), @born_after) }

pub fn Person.added_days(self) -> Int { 365 * @added_years + @added_years / 4 }

// How many days ago the current job began. This is often within a day of an anniversary.
pub fn Person.current_job(self) -> Int {
  @added_days() + max(365 * @current_years + @current_days - 2, 0)
}

pub fn Person.week_ending(self, weeks_ago: Int) -> Date {
  days_after(@last_day(), -@days_since_pay_week - 7 * weeks_ago)
}

pub fn Person.working_week(self) -> Int { (7 - @days_off) * 10_000 - @part_day_off }

fn Step.times(self, count: Int) -> Fraction { Fraction.units(count * @units) }

pub fn Terms.band_age(self, band: Int) -> Int { 58 - band - @band_gaps[..band + 1].sum() }

fn Person.salary_for(self, basis: Basis) -> Money {
  Money.units(if basis == @basis { @salary } else { 0 })
}

pub fn Person.range(self, ended: Int, length: Int) -> Range {
  Range { from: days_after(@last_day(), -ended - length), to: days_after(@last_day(), -ended) }
}

pub fn Person.has_payslips(self) -> Bool {
  not @payslips.is_empty() and (@prefers_payslips or @pay_weeks.is_empty())
}

pub fn Person.supplied_weeks(self) -> List<(Cents, Bool)> {
  if @has_payslips() { [] } else { @pay_weeks }
}

// How long ago each payslip ended, its length less one and its pay. The latest comes first, and
// may lie past the last day.
pub fn Person.supplied_payslips(self) -> List<(Int, Int, Int)> {
  if not @has_payslips() { return [] }
  var placed = List<(Int, Int, Int)>(), ago = -10
  for (gap, length, cents) in @payslips {
    placed.push((ago + gap, length, cents))
    ago += gap + length + 1
  }

  placed
}

// In the same form. They often overlap or begin together, and may begin after the last day.
pub fn Person.supplied_bonuses(self) -> List<(Int, Int, Int)> {
  @bonuses.map(((began, extra, cents)) => (60 * began - 1 - (83 + extra), 83 + extra, Int(cents)))
}

fn Person.pay(self) -> Pay {
  var weeks = List<Week>()
  for ago, (cents, is_leave) in @supplied_weeks() {
    weeks.push(Week { ending: @week_ending(ago), variable: Money.units(cents), is_leave })
  }

  var payslips = List<Payslip>()
  for (ended, length, cents) in @supplied_payslips() {
    Range { from, to } = @range(ended, length)

    // This puts them out of order.
    payslips.insert(payslips.size / 2, Payslip { from, to, variable: Money.units(cents) })
  }

  Pay {
    weekly_salary: @salary_for(:week),
    monthly_salary: @salary_for(:month),
    annual_salary: @salary_for(:year),
    weeks,
    payslips,
    leave: @leave.map(((ended, length)) => @range(ended, length)),
    bonuses: @supplied_bonuses().map(((ended, length, cents)) => {
      Range { from, to } = @range(ended, length)
      Bonus { from, to, amount: Money.units(cents) }
    }),
  }
}

pub fn Person.employee(self) -> Employee {
  last_day = @last_day()
  var periods: List<Period> = [Period { from: days_after(last_day, -@current_job()) }]
  for (ended, length) in @earlier_jobs {
    to = days_after(last_day, -@added_days() - ended)
    periods.push(Period { from: days_after(to, -length), to })
  }

  Employee {
    born: @born(),
    last_day,
    periods,
    pay: @pay(),
    notice_weeks_worked: @step.times(@notice_worked),
    unused_leave_days: @step.times(@leave_days),
    days_per_week: Fraction.units(@working_week()),
  }
}

pub fn Terms.formula(self) -> Formula {
  Formula {
    averaging_weeks: 1 + @extra_averaging_weeks,
    counts_bonuses: @counts_bonuses,
    breaks: BreakRule { longest_days: @longest_break, counts_as_service: @breaks_count },
    severance: Scale {
      bands: [1, 0, 2].map(at => Band { from_age: @band_age(at), weeks: @step.times(@rates[at]) }),
      minimum_years: @minimum_years,
      max_years: @max_years,
      max_weeks: @max_weeks.map(count => @step.times(count)),
      max_weekly_pay: @max_weekly_pay.map(cents => Money.units(cents)),
      max_amount: @max_amount.map(cents => Money.units(cents)),
    },
    notice: notice.Rule {
      weeks_per_year: @step.times(@notice_per_year),
      min_weeks: @step.times(@min_notice),
      max_weeks: @notice_range.map(range => @step.times(@min_notice + range)),
    },
  }
}

pub data Sample {
  person: Person,
  law: Terms,
  own: Terms?,
  limit: LumpSum,
  exempt_items: List<Item>,
  // Places the package limit, from a little under the statutory package to a little over the full
  // one.
  approved: Percent?,
}

pub fn Sample.case(self) -> Case {
  Case {
    employee: @person.employee(),
    statutory: @law.formula(),
    employer: @own?.formula(),
    tax: TaxRule { exempt_limit: Money.units(@limit), exempt_items: @exempt_items },
    package_limit: model.package_limit(self).map(cents => Money.units(cents)),
  }
}
