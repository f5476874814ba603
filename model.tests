// Compares whole offers with a slow model, which works in cents and calls none of the library.
import time { Date }
import ./bonus { Bonus }
import ./calendar { Range }
import ./formula { Employee, Formula, Item }
import ./helpers { date, days_after }
import ./money { Fraction, Money }
import ./notice
import ./pay { Pay, Week }
import ./payslip { Payslip }
import ./refusal { Refusal }
import ./scale { Band, Scale }
import ./service { BreakRule, Period }
import ./severance { Case, TaxRule }

type Few = Int where 0 <= it <= 6
type Some = Int where 0 <= it <= 40
type Days = Int where 0 <= it <= 2000
pub type Cents = Int where 0 <= it <= 200_000
type LumpSum = Int where 0 <= it <= 100_000_000
type Percent = Int where 0 <= it <= 120
type PartDay = Int where 0 <= it < 10_000
type BandGap = Int where 0 <= it <= 18
type Jobs = List<(Days, Days)> where it.size <= 4
type Recent = Int where -20 <= it <= 120  // days ago
type Leave = List<(Recent, Some)> where it.size <= 4
type Payslips = List<(Few, Some, Cents)> where it.size <= 8
type Bonuses = List<(Few, Some, Cents)> where it.size <= 4

// The step in which weeks and days are counted, in ten-thousandths.
pub table Step | units: Int {
  whole        | 10_000
  quarter      | 2500
  third        | 3333
}

// What a salary is for, and how many of those make a year.
pub table Basis | per_year: Int {
  week          | 52
  month         | 12
  year          | 1
}

pub data Person {
  leaves_after: Few,  // days from February 25, so that leap days turn up
  born_after: Days,
  current_years: Few,
  current_days: Days,
  earlier_jobs: Jobs,  // how long ago each ended, and how long it lasted
  added_years: Some,   // moves all of that back, and lengthens the current job to match
  salary: Cents,
  basis: Basis,
  pay_weeks: List<(Cents, Bool)>,  // variable pay and whether it was leave, latest first
  days_since_pay_week: Few,
  payslips: Payslips,      // the gap after each, its length less one and its pay, latest first
  prefers_payslips: Bool,  // which to supply, if there are pay weeks too
  leave: Leave,            // how long ago each range ended, and how many days before that it began
  // roughly how many times 60 days ago each began, its days over 84 and its amount
  bonuses: Bonuses,
  step: Step,
  notice_worked: Few,
  leave_days: Some,
  days_off: Few,
  part_day_off: PartDay,
}

// Weeks are in steps.
pub data Terms {
  step: Step,
  longest_break: Days,
  breaks_count: Bool,
  extra_averaging_weeks: Few,
  counts_bonuses: Bool,
  band_gaps: [BandGap; 3],  // places the bands, from the oldest down
  rates: [Few; 3],
  minimum_years: Some,
  max_years: Some?,
  max_weeks: Some?,
  max_weekly_pay: Cents?,
  max_amount: LumpSum?,
  notice_per_year: Few,
  min_notice: Few,
  notice_range: Some?,
}

pub fn Person.last_day(self) -> Date { days_after(date("2028-02-25"), @leaves_after) }
pub fn Person.born(self) -> Date { days_after(date("1968-02-25"), @born_after) }

fn Person.added_days(self) -> Int { 365 * @added_years + @added_years / 4 }

// How many days ago the current job began. This is often within a day of an anniversary.
fn Person.current_job(self) -> Int {
  @added_days() + max(365 * @current_years + @current_days - 2, 0)
}

fn Person.week_ending(self, weeks_ago: Int) -> Date {
  days_after(@last_day(), -@days_since_pay_week - 7 * weeks_ago)
}

pub fn Person.working_week(self) -> Int { (7 - @days_off) * 10_000 - @part_day_off }

fn Step.times(self, count: Int) -> Fraction { Fraction.units(count * @units) }

fn Terms.band_age(self, band: Int) -> Int { 58 - band - @band_gaps[..band + 1].sum() }

fn Person.salary_for(self, basis: Basis) -> Money {
  Money.units(if basis == @basis { @salary } else { 0 })
}

pub fn Person.range(self, ended: Int, length: Int) -> Range {
  Range { from: days_after(@last_day(), -ended - length), to: days_after(@last_day(), -ended) }
}

fn Person.has_payslips(self) -> Bool {
  not @payslips.is_empty() and (@prefers_payslips or @pay_weeks.is_empty())
}

fn Person.supplied_weeks(self) -> List<(Cents, Bool)> {
  if @has_payslips() { [] } else { @pay_weeks }
}

// How long ago each payslip ended, its length less one and its pay. The latest comes first, and
// may lie past the last day.
fn Person.supplied_payslips(self) -> List<(Int, Int, Int)> {
  if not @has_payslips() { return [] }
  var placed = List<(Int, Int, Int)>(), ago = -10
  for (gap, length, cents) in @payslips {
    placed.push((ago + gap, length, cents))
    ago += gap + length + 1
  }

  placed
}

// In the same form. They often overlap or begin together, and may begin after the last day.
fn Person.supplied_bonuses(self) -> List<(Int, Int, Int)> {
  @bonuses.map(((began, extra, cents)) => (60 * began - 1 - (83 + extra), 83 + extra, Int(cents)))
}

fn Person.pay(self) -> Pay {
  var weeks = List<Week>()
  for ago, (cents, is_leave) in @supplied_weeks() {
    weeks.push(Week { ending: @week_ending(ago), variable: Money.units(cents), is_leave })
  }

  var payslips = List<Payslip>()
  for (ended, length, cents) in @supplied_payslips() {
    Range { from, to } = @range(ended, length)

    // This puts them out of order.
    payslips.insert(payslips.size / 2, Payslip { from, to, variable: Money.units(cents) })
  }

  Pay {
    weekly_salary: @salary_for(:week),
    monthly_salary: @salary_for(:month),
    annual_salary: @salary_for(:year),
    weeks,
    payslips,
    leave: @leave.map(((ended, length)) => @range(ended, length)),
    bonuses: @supplied_bonuses().map(((ended, length, cents)) => {
      Range { from, to } = @range(ended, length)
      Bonus { from, to, amount: Money.units(cents) }
    }),
  }
}

fn Person.employee(self) -> Employee {
  last_day = @last_day()
  var periods: List<Period> = [Period { from: days_after(last_day, -@current_job()) }]
  for (ended, length) in @earlier_jobs {
    to = days_after(last_day, -@added_days() - ended)
    periods.push(Period { from: days_after(to, -length), to })
  }

  Employee {
    born: @born(),
    last_day,
    periods,
    pay: @pay(),
    notice_weeks_worked: @step.times(@notice_worked),
    unused_leave_days: @step.times(@leave_days),
    days_per_week: Fraction.units(@working_week()),
  }
}

fn Terms.formula(self) -> Formula {
  Formula {
    averaging_weeks: 1 + @extra_averaging_weeks,
    counts_bonuses: @counts_bonuses,
    breaks: BreakRule { longest_days: @longest_break, counts_as_service: @breaks_count },
    severance: Scale {
      bands: [1, 0, 2].map(at => Band { from_age: @band_age(at), weeks: @step.times(@rates[at]) }),
      minimum_years: @minimum_years,
      max_years: @max_years,
      max_weeks: @max_weeks.map(count => @step.times(count)),
      max_weekly_pay: @max_weekly_pay.map(cents => Money.units(cents)),
      max_amount: @max_amount.map(cents => Money.units(cents)),
    },
    notice: notice.Rule {
      weeks_per_year: @step.times(@notice_per_year),
      min_weeks: @step.times(@min_notice),
      max_weeks: @notice_range.map(range => @step.times(@min_notice + range)),
    },
  }
}

fn anniversaries(since: Date, by: Date) -> Int {
  by.year - since.year - if (by.month, by.day) < (since.month, since.day) { 1 } else { 0 }
}

// A payslip that the statement lists.
pub data Listed { range: Range, paid: Int, earning: Int, taken: Int, on_leave: Int }

pub fn Listed.share(self) -> Int {
  if @earning == 0 { 0 } else { (@paid * @taken).ceil_div(@earning) }
}

// A year of service that counts, and the weeks that it earns.
pub data Awarded { began: Date, age: Int, weeks: Int }

// Every figure that one formula uses. Money is in cents, and weeks in ten-thousandths.
pub data Working {
  start: Date,
  days_employed: Int,
  break_days: Int,
  days_left_out: List<Int>,  // how many days ago each was, latest first
  counted_from: Date,
  years: Int,
  salary: Int,
  pay_weeks: List<(Date, Int)>,   // the ones that are averaged, oldest first
  weeks_without_job: List<Date>,  // oldest first
  payslips: List<Listed>,         // oldest first
  variable_total: Int,
  variable_mean: Int,
  bonuses: List<(Range, Int?)>,  // in order, each with its amount unless it's left out
  bonus_total: Int,
  bonus_days: Int,
  bonus_mean: Int,
  weekly: Int,
  awards: List<Awarded>,  // earliest first
  weeks_earned: Int,
  weeks_paid: Int,
  capped_weekly: Int,
  amount_earned: Int,
  notice_due: Int,
  notice_paid: Int,
  items: [Int; 3],  // severance, notice pay and leave pay
}

fn Person.had_job(self, days_ago: Int) -> Bool {
  days_ago <= @current_job()
    or @earlier_jobs.any(((ended, length)) => ended <= days_ago - @added_days() <= ended + length)
}

fn Person.had_job_in_week(self, weeks_ago: Int) -> Bool {
  [0, 1, 2, 3, 4, 5, 6].any(day => @had_job(@days_since_pay_week + 7 * weeks_ago + day))
}

fn Person.was_on_leave(self, days_ago: Int) -> Bool {
  @leave.any(((ended, length)) => ended <= days_ago <= ended + length)
}

// Each pay week's variable pay, and whether it's marked as leave or touched by any.
pub fn Person.marked_weeks(self) -> List<(Int, Bool)> {
  var weeks = List<(Int, Bool)>()
  for ago, (cents, is_leave) in @supplied_weeks() {
    is_touched =
      [0, 1, 2, 3, 4, 5, 6].any(day => @was_on_leave(@days_since_pay_week + 7 * ago + day))
    weeks.push((cents, is_leave or is_touched))
  }

  weeks
}

// The days of work and of breaks in continuous service.
fn model_days(person: Person, terms: Terms) -> (Int, Int) {
  var employed = person.added_days(), breaks = 0, idle = 0
  for ago in 0..=4200 {
    if person.had_job(person.added_days() + ago) {
      employed += 1
      breaks += idle
      idle = 0
    } else {
      idle += 1
      if idle > terms.longest_break { break }
    }
  }

  (employed, breaks)
}

// The days of work before continuous service. No job is more than 4,200 days before the added
// years.
fn model_days_left_out(person: Person, days_since_start: Int) -> List<Int> {
  var days = List<Int>()
  for ago in days_since_start..=person.added_days() + 4200 {
    if person.had_job(ago) { days.push(ago) }
  }

  days
}

fn model_weeks(person: Person, terms: Terms) -> List<(Date, Int)> {
  var used = List<(Date, Int)>()
  for ago, (cents, is_leave) in person.marked_weeks() {
    if not is_leave and person.had_job_in_week(ago) and used.size <= terms.extra_averaging_weeks {
      used.insert(0, (person.week_ending(ago), cents))
    }
  }

  used
}

fn Person.was_marked_as_leave(self, days_ago: Int) -> Bool {
  weeks_ago = (days_ago - @days_since_pay_week).floor_div(7)
  not @has_payslips() and @pay_weeks.get(weeks_ago) is some((_, is_leave)) and is_leave
}

fn Person.earned(self, days_ago: Int) -> Bool {
  days_ago >= 0
    and @had_job(days_ago)
    and not @was_on_leave(days_ago)
    and not @was_marked_as_leave(days_ago)
}

// This walks back through the payslips a day at a time.
fn model_payslips(person: Person, terms: Terms) -> List<Listed> {
  var listed = List<Listed>(), days_left = 7 * (1 + terms.extra_averaging_weeks)
  for (ended, length, paid) in person.supplied_payslips() {
    var slip = Listed {
      range: person.range(ended, length),
      paid,
      earning: 0,
      taken: 0,
      on_leave: 0,
    }

    for ago in ended..=ended + length {
      if ago >= 0 and person.had_job(ago) and person.was_on_leave(ago) { slip.on_leave += 1 }
      if not person.earned(ago) { continue }
      slip.earning += 1
      if days_left > 0 {
        slip.taken += 1
        days_left -= 1
      }
    }

    if slip.taken > 0 or slip.earning == 0 { listed.insert(0, slip) }
  }

  listed
}

// The bonuses in order, and how many earning days they cover.
fn model_bonuses(person: Person, terms: Terms) -> (List<(Range, Int?)>, Int) {
  if not terms.counts_bonuses { return ([], 0) }
  var listed = List<(Range, Int?)>(), covered = Set<Int>()
  for (ended, length, cents) in person.supplied_bonuses() {
    var counted: Int? = none
    for ago in ended..=ended + length {
      if not person.earned(ago) { continue }
      covered.add(ago)
      counted = cents
    }

    range = person.range(ended, length)
    listed.insert(listed.count(((other, _)) => other.from <= range.from), (range, counted))
  }

  (listed, covered.size)
}

fn model_weeks_without_job(person: Person) -> List<Date> {
  var endings = List<Date>()
  for ago, (_, is_leave) in person.marked_weeks() {
    if not is_leave and not person.had_job_in_week(ago) {
      endings.insert(0, person.week_ending(ago))
    }
  }

  endings
}

// The day on which each year began, latest first. This walks back through the real days, and winds
// a calendar back by a day for each one that counts. A year begins whenever that shows an
// anniversary of the day after the last, or March 1 if that's a leap day.
fn model_year_starts(person: Person, terms: Terms, days_since_start: Int) -> List<Date> {
  gone = days_after(person.last_day(), 1)
  new_year = if (gone.month, gone.day) == (2, 29) { days_after(gone, 1) } else { gone }
  var starts = List<Date>(), calendar = gone
  for ago in 0..days_since_start {
    if not terms.breaks_count and not person.had_job(ago) { continue }
    calendar = days_after(calendar, -1)
    if anniversaries(new_year, calendar) != anniversaries(new_year, days_after(calendar, -1)) {
      starts.push(days_after(gone, -1 - ago))
    }
  }

  starts
}

fn model_awards(person: Person, terms: Terms, years: Int, starts: [Date]) -> List<Awarded> {
  if years < terms.minimum_years { return [] }
  var awards = List<Awarded>()
  for began in starts[..at_most(years, terms.max_years)] {
    age = anniversaries(person.born(), began)
    reached = [0, 1, 2].find_where(band => age >= terms.band_age(band))
    weeks = reached.map(band => terms.rates[band] * terms.step.units) else 0
    awards.insert(0, Awarded { began, age, weeks })
  }

  awards
}

fn at_most(value: Int, cap: Int?) -> Int { min(value, cap else value) }

pub fn work_out(person: Person, terms: Terms) -> Working {
  gone = days_after(person.last_day(), 1)
  (days_employed, break_days) = model_days(person, terms)
  start = days_after(gone, -days_employed - break_days)
  counted_from = if terms.breaks_count { start } else { days_after(gone, -days_employed) }
  years = anniversaries(counted_from, gone)

  pay_weeks = model_weeks(person, terms)
  payslips = model_payslips(person, terms)
  variable_total = pay_weeks.sum(((_, cents)) => cents) + payslips.sum(slip => slip.share())
  days_averaged = 7 * pay_weeks.size + payslips.sum(slip => slip.taken)
  variable_mean = if days_averaged == 0 { 0 } else { (7 * variable_total).ceil_div(days_averaged) }
  salary = (person.salary * person.basis.per_year).ceil_div(52)
  (bonuses, bonus_days) = model_bonuses(person, terms)
  bonus_total = bonuses.sum(((_, cents)) => cents else 0)
  bonus_mean = if bonus_days == 0 { 0 } else { (7 * bonus_total).ceil_div(bonus_days) }
  weekly = salary + variable_mean + bonus_mean

  step = terms.step.units
  year_starts = model_year_starts(person, terms, days_employed + break_days)
  awards = model_awards(person, terms, years, year_starts)
  weeks_earned = awards.sum(year => year.weeks)
  weeks_paid = at_most(weeks_earned, terms.max_weeks.map(count => count * step))
  capped_weekly = at_most(weekly, terms.max_weekly_pay)
  amount_earned = (weeks_paid * capped_weekly).ceil_div(10_000)

  above_minimum = max(years * terms.notice_per_year - terms.min_notice, 0)
  notice_due = (terms.min_notice + at_most(above_minimum, terms.notice_range)) * step
  notice_paid = max(notice_due - person.notice_worked * person.step.units, 0)
  Working {
    start,
    days_employed,
    break_days,
    days_left_out: model_days_left_out(person, days_employed + break_days),
    counted_from,
    years,
    salary,
    pay_weeks,
    weeks_without_job: model_weeks_without_job(person),
    payslips,
    variable_total,
    variable_mean,
    bonuses,
    bonus_total,
    bonus_days,
    bonus_mean,
    weekly,
    awards,
    weeks_earned,
    weeks_paid,
    capped_weekly,
    amount_earned,
    notice_due,
    notice_paid,
    items: [
      at_most(amount_earned, terms.max_amount),
      (notice_paid * weekly).ceil_div(10_000),
      (person.leave_days * person.step.units * weekly).ceil_div(person.working_week()),
    ],
  }
}

pub data Sample {
  person: Person,
  law: Terms,
  own: Terms?,
  limit: LumpSum,
  exempt_items: List<Item>,
  // Places the package limit, from a little under the statutory package to a little over the full
  // one.
  approved: Percent?,
}

pub fn Sample.case(self) -> Case {
  Case {
    employee: @person.employee(),
    statutory: @law.formula(),
    employer: @own?.formula(),
    tax: TaxRule { exempt_limit: Money.units(@limit), exempt_items: @exempt_items },
    package_limit: @package_limit().map(cents => Money.units(cents)),
  }
}

pub fn Sample.refusal(self) -> Refusal? {
  if @refusal_of_variable_pay() is some(reason) { return reason }
  has_few_days = [@law, @own else @law].any(terms => 1 <= model_bonuses(@person, terms).1 <= 27)
  if has_few_days { :too_few_bonus_days } else { none }
}

fn Sample.refusal_of_variable_pay(self) -> Refusal? {
  if @person.has_payslips() {
    return match model_payslips(@person, @law).sum(slip => slip.earning) {
      0 => :no_earning_days
      1..=6 => :too_few_payslip_days
      else => none
    }
  }

  pay_weeks = @person.marked_weeks()
  if pay_weeks.is_empty() {
    return if @person.salary == 0 { :no_pay } else { none }
  }

  if not model_weeks(@person, @law).is_empty() { return none }
  if pay_weeks.all(((_, is_leave)) => is_leave) { :only_leave_weeks } else { :no_working_weeks }
}

// What the better formula gives for each item.
pub fn Sample.full_items(self) -> List<Int> {
  by_law = work_out(@person, @law).items
  by_own = work_out(@person, @own else @law).items
  [0, 1, 2].map(at => max(by_law[at], by_own[at]))
}

pub fn Sample.package_limit(self) -> Int? {
  percent = try @approved
  by_law = work_out(@person, @law).items.sum()
  if percent < 10 { return by_law * percent / 10 }
  by_law + (@full_items().sum() - by_law) * (percent - 10) / 100
}

// What's paid for each item. This starts from the statutory amounts, and spends what's left of the
// limit on leave, then notice pay, then severance.
pub fn Sample.items(self) -> List<Int> {
  full = @full_items()
  limit = @package_limit() else return full
  var paid = copy work_out(@person, @law).items[..]
  for at in [2, 1, 0] {
    paid[at] = min(full[at], paid[at] + max(limit - paid.sum(), 0))
  }

  paid
}

pub fn Sample.exempt(self) -> Int {
  items = @items()
  min(Item.all.filter(item => @exempt_items.has(item)).sum(item => items[Int(item)]), @limit)
}

pub fn refusal_of(case: Case) -> Refusal? {
  _ = severance.calculate(case) catch reason { return reason }
  none
}

test "an offer agrees with the model" (sample: Sample) {
  expect refusal_of(sample.case()) == sample.refusal()
  if sample.refusal() is not none { return }

  items = sample.items()
  exempt = sample.exempt()
  offer = severance.calculate(sample.case())
  expect offer.lines.map(line => line.amount.units) == items
  expect offer.lines.map(line => line.amount.units + (line.reduction?.units else 0))
    == sample.full_items()
  expect (offer.exempt.units, offer.taxable.units) == (exempt, items.sum() - exempt)
}

test "marking a pay week as leave gives the same amounts as giving its days in leave" (
  sample: Sample,
  which: Few,
) {
  var marked = sample.case(), ranged = sample.case()
  if which >= marked.employee.pay.weeks.size { return }
  ending = marked.employee.pay.weeks[which].ending
  marked.employee.pay.weeks[which].is_leave = true
  ranged.employee.pay.weeks[which].is_leave = false
  ranged.employee.pay.leave.push(Range { from: days_after(ending, -6), to: ending })

  expect refusal_of(marked) == refusal_of(ranged)
  if refusal_of(marked) is not none { return }
  expect severance.calculate(marked).lines == severance.calculate(ranged).lines
}

type Stretch = Int where 1 <= it <= 480

// A Sample seldom has whole years of work before a break that's bridged, so this one always does.
test "a career with breaks earns the years that the model gives" (
  anyone: Person,
  any_terms: Terms,
  days: [Stretch; 4],
) {
  [current, latest_break, middle, earlier_break] = days
  person = Person {
    ..anyone,
    current_years: 0,
    current_days: current,
    earlier_jobs: [
      (current + latest_break, middle),
      (current + latest_break + middle + earlier_break, 2000),
    ],
    salary: max(anyone.salary, 1),  // A case with no pay is refused.
    pay_weeks: [],
    payslips: [],
    bonuses: [],  // So is one whose bonuses have too few earning days.
  }

  terms = Terms { ..any_terms, longest_break: 2000, minimum_years: 0, max_years: none }
  due = terms.formula().apply(person.employee())
  awards = work_out(person, terms).awards
  expect due.service.year_starts == awards.map(year => year.began)
  expect due.severance.years.map(year => (Int(year.age), year.weeks.units))
    == awards.map(year => (year.age, year.weeks))
}
