// The types from which tests generate cases. A Sample is a Person, the Terms of each formula and
// the limits, all in plain integers for model.tests, and `Sample.case` gives the library the same.
import time { Date }
import ./bonus { Bonus }
import ./calendar { Range }
import ./formula { Employee, Formula, Item }
import ./helpers { date, days_after }
import ./model
import ./money { Fraction, Money }
import ./notice
import ./pay { Pay, Week }
import ./payslip { Payslip }
import ./scale { Band, Scale }
import ./service { BreakRule, Period }
import ./severance { Case, TaxRule }

pub type Few = Int where 0 <= it <= 6
type Some = Int where 0 <= it <= 40
type Days = Int where 0 <= it <= 2000
type Cents = Int where 0 <= it <= 200_000
type LumpSum = Int where 0 <= it <= 100_000_000
type Percent = Int where 0 <= it <= 120
type PartDay = Int where 0 <= it < 10_000
type BandGap = Int where 0 <= it <= 18
type Recent = Int where -20 <= it <= 120

// Times are counted in days back from the last day, which is 0 days ago. A range's `extra_days` are
// those after its first.
pub data EarlierJob { ended_ago: Days, extra_days: Days }
pub data DrawnWeek { cents: Cents, is_marked: Bool }
pub data DrawnPayslip { gap_after: Few, extra_days: Some, cents: Cents }
pub data DrawnLeave { ended_ago: Recent, extra_days: Some }
pub data DrawnBonus { start_step: Few, days_over_84: Some, cents: Cents }

type Jobs = List<EarlierJob> where it.size <= 4
type Payslips = List<DrawnPayslip> where it.size <= 8
type Leave = List<DrawnLeave> where it.size <= 4
type Bonuses = List<DrawnBonus> where it.size <= 4

// A payslip or a bonus, once it has been given its days.
pub data Payment { began_ago: Int, ended_ago: Int, cents: Int }

// The step in which weeks and days are counted, in ten-thousandths.
pub table Step | units: Int {
  whole        | 10_000
  quarter      | 2500
  third        | 3333
}

// What a salary is for, and how many of those make a year.
pub table Basis | per_year: Int {
  week          | 52
  month         | 12
  year          | 1
}

pub data Person {
  leaves_after: Few,  // days from February 25, so that leap days turn up
  born_after: Days,
  current_years: Few,
  current_days: Days,
  earlier_jobs: Jobs,
  added_years: Some,  // moves all of that back, and lengthens the current job to match
  salary: Cents,
  basis: Basis,
  pay_weeks: List<DrawnWeek>,  // latest first
  days_since_pay_week: Few,
  payslips: Payslips,      // latest first
  prefers_payslips: Bool,  // which to supply, if there are pay weeks too
  leave: Leave,
  bonuses: Bonuses,
  step: Step,
  notice_worked: Few,
  leave_days: Some,
  days_off: Few,
  part_day_off: PartDay,
}

// Weeks are in steps.
pub data Terms {
  step: Step,
  longest_break: Days,
  breaks_count: Bool,
  extra_averaging_weeks: Few,
  counts_bonuses: Bool,
  band_gaps: [BandGap; 3],  // places the bands, from the oldest down
  rates: [Few; 3],
  minimum_years: Some,
  max_years: Some?,
  max_weeks: Some?,
  max_weekly_pay: Cents?,
  max_amount: LumpSum?,
  notice_per_year: Few,
  min_notice: Few,
  notice_range: Some?,
}

pub fn Person.last_day(self) -> Date { days_after(date("2028-02-25"), @leaves_after) }
pub fn Person.born(self) -> Date { days_after(date("1968-02-25"), @born_after) }

pub fn Person.added_days(self) -> Int { 365 * @added_years + @added_years / 4 }

// How many days ago the current job began. This is often within a day of an anniversary.
pub fn Person.current_job(self) -> Int {
  @added_days() + max(365 * @current_years + @current_days - 2, 0)
}

pub fn Person.week_ending(self, weeks_ago: Int) -> Date {
  @days_ago(@days_since_pay_week + 7 * weeks_ago)
}

pub fn Person.working_week(self) -> Int { (7 - @days_off) * 10_000 - @part_day_off }

fn Step.times(self, count: Int) -> Fraction { Fraction.units(count * @units) }

pub fn Terms.band_age(self, band: Int) -> Int { 58 - band - @band_gaps[..band + 1].sum() }

fn Person.salary_for(self, basis: Basis) -> Money {
  Money.units(if basis == @basis { @salary } else { 0 })
}

pub fn Person.days_ago(self, days: Int) -> Date { days_after(@last_day(), -days) }

pub fn Person.range(self, payment: Payment) -> Range {
  Range { from: @days_ago(payment.began_ago), to: @days_ago(payment.ended_ago) }
}

pub fn Person.has_payslips(self) -> Bool {
  not @payslips.is_empty() and (@prefers_payslips or @pay_weeks.is_empty())
}

pub fn Person.supplied_weeks(self) -> List<DrawnWeek> {
  if @has_payslips() { [] } else { @pay_weeks }
}

// The latest comes first, and may lie past the last day.
pub fn Person.supplied_payslips(self) -> List<Payment> {
  if not @has_payslips() { return [] }
  var placed = List<Payment>(), ago = -10
  for slip in @payslips {
    ended_ago = ago + slip.gap_after
    began_ago = ended_ago + slip.extra_days
    placed.push(Payment { began_ago, ended_ago, cents: slip.cents })
    ago = began_ago + 1
  }

  placed
}

// Their starts are in steps of 60 days, so they often overlap or begin together. They may begin
// after the last day.
pub fn Person.supplied_bonuses(self) -> List<Payment> {
  @bonuses.map(drawn => {
    began_ago = 60 * drawn.start_step - 1
    Payment { began_ago, ended_ago: began_ago - 83 - drawn.days_over_84, cents: drawn.cents }
  })
}

fn Person.pay(self) -> Pay {
  var weeks = List<Week>()
  for ago, week in @supplied_weeks() {
    variable = Money.units(week.cents)
    weeks.push(Week { ending: @week_ending(ago), variable, is_leave: week.is_marked })
  }

  var payslips = List<Payslip>()
  for slip in @supplied_payslips() {
    Range { from, to } = @range(slip)

    // This puts them out of order.
    payslips.insert(payslips.size / 2, Payslip { from, to, variable: Money.units(slip.cents) })
  }

  Pay {
    weekly_salary: @salary_for(:week),
    monthly_salary: @salary_for(:month),
    annual_salary: @salary_for(:year),
    weeks,
    payslips,
    leave: @leave.map(away => Range {
      from: @days_ago(away.ended_ago + away.extra_days),
      to: @days_ago(away.ended_ago),
    }),
    bonuses: @supplied_bonuses().map(paid => {
      Range { from, to } = @range(paid)
      Bonus { from, to, amount: Money.units(paid.cents) }
    }),
  }
}

pub fn Person.employee(self) -> Employee {
  var periods: List<Period> = [Period { from: @days_ago(@current_job()) }]
  for job in @earlier_jobs {
    to = @days_ago(@added_days() + job.ended_ago)
    periods.push(Period { from: days_after(to, -job.extra_days), to })
  }

  Employee {
    born: @born(),
    last_day: @last_day(),
    periods,
    pay: @pay(),
    notice_weeks_worked: @step.times(@notice_worked),
    unused_leave_days: @step.times(@leave_days),
    days_per_week: Fraction.units(@working_week()),
  }
}

pub fn Terms.formula(self) -> Formula {
  Formula {
    averaging_weeks: 1 + @extra_averaging_weeks,
    counts_bonuses: @counts_bonuses,
    breaks: BreakRule { longest_days: @longest_break, counts_as_service: @breaks_count },
    severance: Scale {
      bands: [1, 0, 2].map(at => Band { from_age: @band_age(at), weeks: @step.times(@rates[at]) }),
      minimum_years: @minimum_years,
      max_years: @max_years,
      max_weeks: @max_weeks.map(count => @step.times(count)),
      max_weekly_pay: @max_weekly_pay.map(cents => Money.units(cents)),
      max_amount: @max_amount.map(cents => Money.units(cents)),
    },
    notice: notice.Rule {
      weeks_per_year: @step.times(@notice_per_year),
      min_weeks: @step.times(@min_notice),
      max_weeks: @notice_range.map(range => @step.times(@min_notice + range)),
    },
  }
}

pub data Sample {
  person: Person,
  law: Terms,
  own: Terms?,
  exempt_limit: LumpSum,
  exempt_items: List<Item>,
  // Places the package limit, from a little under the statutory package to a little over the full
  // one.
  approved: Percent?,
}

pub fn Sample.case(self) -> Case {
  Case {
    employee: @person.employee(),
    statutory: @law.formula(),
    employer: @own?.formula(),
    tax: TaxRule { exempt_limit: Money.units(@exempt_limit), exempt_items: @exempt_items },
    package_limit: model.package_limit(self).map(cents => Money.units(cents)),
  }
}
