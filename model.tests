// A slow model of an offer, which works in cents, a day at a time, and calls none of the library.
// `work_out` follows one formula, and the functions after it make up the package. model_offer.tests
// and model_statement.tests compare the library with it.
import time { Date }
import ./calendar { Range }
import ./formula { Item }
import ./generators { Person, Sample, Terms }
import ./helpers { days_after }
import ./refusal { Refusal }

fn anniversaries(since: Date, by: Date) -> Int {
  by.year - since.year - if (by.month, by.day) < (since.month, since.day) { 1 } else { 0 }
}

// A pay week is leave if it's marked as leave or touched by any.
pub data ModelWeek { ending: Date, cents: Int, is_leave: Bool, had_job: Bool }

pub data ListedBonus { range: Range, cents: Int, is_counted: Bool }

// A payslip that the statement lists.
pub data ListedPayslip { range: Range, paid: Int, earning: Int, taken: Int, on_leave: Int }

pub fn ListedPayslip.share(self) -> Int {
  if @earning == 0 { 0 } else { (@paid * @taken).ceil_div(@earning) }
}

// A year of service that counts, and the weeks that it earns.
pub data Awarded { began: Date, age: Int, weeks: Int }

// Every figure that one formula uses. Money is in cents, and weeks in ten-thousandths.
pub data Working {
  start: Date,
  days_employed: Int,
  break_days: Int,
  days_left_out: List<Int>,  // how many days ago each was, latest first
  counted_from: Date,
  years: Int,
  salary: Int,
  pay_weeks: List<ModelWeek>,     // the ones that are averaged, oldest first
  weeks_without_job: List<Date>,  // oldest first
  leave_weeks: Int,
  payslips: List<ListedPayslip>,  // oldest first
  variable_total: Int,
  variable_mean: Int,
  bonuses: List<ListedBonus>,  // by their first day
  bonus_total: Int,
  bonus_days: Int,
  bonus_mean: Int,
  weekly: Int,
  awards: List<Awarded>,  // earliest first
  weeks_earned: Int,
  weeks_paid: Int,
  capped_weekly: Int,
  amount_earned: Int,
  notice_due: Int,
  notice_paid: Int,
  items: [Int; 3],  // severance, notice pay and leave pay
}

fn Person.had_job(self, days_ago: Int) -> Bool {
  days_ago <= @current_job()
    or @earlier_jobs.any(
      job => job.ended_ago <= days_ago - @added_days() <= job.ended_ago + job.extra_days
    )
}

fn Person.was_on_leave(self, days_ago: Int) -> Bool {
  @leave.any(away => away.ended_ago <= days_ago <= away.ended_ago + away.extra_days)
}

// The days of work and of breaks in continuous service.
fn model_days(person: Person, terms: Terms) -> (Int, Int) {
  var employed = person.added_days(), breaks = 0, idle = 0
  for ago in 0..=4200 {
    if person.had_job(person.added_days() + ago) {
      employed += 1
      breaks += idle
      idle = 0
    } else {
      idle += 1
      if idle > terms.longest_break { break }
    }
  }

  (employed, breaks)
}

// The days of work before continuous service. No job is more than 4,200 days before the added
// years.
fn model_days_left_out(person: Person, days_since_start: Int) -> List<Int> {
  var days = List<Int>()
  for ago in days_since_start..=person.added_days() + 4200 {
    if person.had_job(ago) { days.push(ago) }
  }

  days
}

// Every pay week that was supplied, oldest first.
fn model_weeks(person: Person) -> List<ModelWeek> {
  var weeks = List<ModelWeek>()
  for weeks_ago, week in person.supplied_weeks() {
    days_ago = List.filled_by(7, day => person.days_since_pay_week + 7 * weeks_ago + day)
    weeks.insert(0, ModelWeek {
      ending: person.week_ending(weeks_ago),
      cents: week.cents,
      is_leave: week.is_marked or days_ago.any(ago => person.was_on_leave(ago)),
      had_job: days_ago.any(ago => person.had_job(ago)),
    })
  }

  weeks
}

fn ModelWeek.was_worked(self) -> Bool { @had_job and not @is_leave }

fn Person.was_marked_as_leave(self, days_ago: Int) -> Bool {
  weeks_ago = (days_ago - @days_since_pay_week).floor_div(7)
  not @has_payslips() and @pay_weeks.get(weeks_ago) is some(week) and week.is_marked
}

fn Person.earned(self, days_ago: Int) -> Bool {
  days_ago >= 0
    and @had_job(days_ago)
    and not @was_on_leave(days_ago)
    and not @was_marked_as_leave(days_ago)
}

// This walks back through the payslips a day at a time.
fn model_payslips(person: Person, terms: Terms) -> List<ListedPayslip> {
  var listed = List<ListedPayslip>(), days_left = 7 * (1 + terms.extra_averaging_weeks)
  for payment in person.supplied_payslips() {
    var slip = ListedPayslip {
      range: person.range(payment),
      paid: payment.cents,
      earning: 0,
      taken: 0,
      on_leave: 0,
    }

    for ago in payment.ended_ago..=payment.began_ago {
      if ago >= 0 and person.had_job(ago) and person.was_on_leave(ago) { slip.on_leave += 1 }
      if not person.earned(ago) { continue }
      slip.earning += 1
      if days_left > 0 {
        slip.taken += 1
        days_left -= 1
      }
    }

    if slip.taken > 0 or slip.earning == 0 { listed.insert(0, slip) }
  }

  listed
}

// The bonuses in order, and how many earning days they cover.
fn model_bonuses(person: Person, terms: Terms) -> (List<ListedBonus>, Int) {
  if not terms.counts_bonuses { return ([], 0) }
  var listed = List<ListedBonus>(), covered = Set<Int>()
  for payment in person.supplied_bonuses() {
    var entry = ListedBonus {
      range: person.range(payment),
      cents: payment.cents,
      is_counted: false,
    }

    for ago in payment.ended_ago..=payment.began_ago {
      if not person.earned(ago) { continue }
      covered.add(ago)
      entry.is_counted = true
    }

    listed.insert(listed.count(other => other.range.from <= entry.range.from), entry)
  }

  (listed, covered.size)
}

// The day on which each year began, latest first. This walks back through the real days, and winds
// a calendar back by a day for each one that counts. A year begins whenever that shows an
// anniversary of the day after the last, or March 1 if that's a leap day.
fn model_year_starts(person: Person, terms: Terms, days_since_start: Int) -> List<Date> {
  gone = days_after(person.last_day(), 1)
  new_year = if (gone.month, gone.day) == (2, 29) { days_after(gone, 1) } else { gone }
  var starts = List<Date>(), calendar = gone
  for ago in 0..days_since_start {
    if not terms.breaks_count and not person.had_job(ago) { continue }
    calendar = days_after(calendar, -1)
    if anniversaries(new_year, calendar) != anniversaries(new_year, days_after(calendar, -1)) {
      starts.push(days_after(gone, -1 - ago))
    }
  }

  starts
}

fn model_awards(person: Person, terms: Terms, years: Int, starts: [Date]) -> List<Awarded> {
  if years < terms.minimum_years { return [] }
  var awards = List<Awarded>()
  for began in starts[..at_most(years, terms.max_years)] {
    age = anniversaries(person.born(), began)
    reached = [0, 1, 2].find_where(band => age >= terms.band_age(band))
    weeks = reached.map(band => terms.rates[band] * terms.step.units) else 0
    awards.insert(0, Awarded { began, age, weeks })
  }

  awards
}

fn at_most(value: Int, cap: Int?) -> Int { min(value, cap else value) }

pub fn work_out(person: Person, terms: Terms) -> Working {
  gone = days_after(person.last_day(), 1)
  (days_employed, break_days) = model_days(person, terms)
  start = days_after(gone, -days_employed - break_days)
  counted_from = if terms.breaks_count { start } else { days_after(gone, -days_employed) }
  years = anniversaries(counted_from, gone)

  all_weeks = model_weeks(person)
  worked = all_weeks.filter(week => week.was_worked())
  pay_weeks = worked.last_items(1 + terms.extra_averaging_weeks)
  payslips = model_payslips(person, terms)
  variable_total = pay_weeks.sum(week => week.cents) + payslips.sum(slip => slip.share())
  days_averaged = 7 * pay_weeks.size + payslips.sum(slip => slip.taken)
  variable_mean = if days_averaged == 0 { 0 } else { (7 * variable_total).ceil_div(days_averaged) }
  salary = (person.salary * person.basis.per_year).ceil_div(52)
  (bonuses, bonus_days) = model_bonuses(person, terms)
  bonus_total = bonuses.filter(entry => entry.is_counted).sum(entry => entry.cents)
  bonus_mean = if bonus_days == 0 { 0 } else { (7 * bonus_total).ceil_div(bonus_days) }
  weekly = salary + variable_mean + bonus_mean

  step = terms.step.units
  year_starts = model_year_starts(person, terms, days_employed + break_days)
  awards = model_awards(person, terms, years, year_starts)
  weeks_earned = awards.sum(year => year.weeks)
  weeks_paid = at_most(weeks_earned, terms.max_weeks.map(count => count * step))
  capped_weekly = at_most(weekly, terms.max_weekly_pay)
  amount_earned = (weeks_paid * capped_weekly).ceil_div(10_000)

  above_minimum = max(years * terms.notice_per_year - terms.min_notice, 0)
  notice_due = (terms.min_notice + at_most(above_minimum, terms.notice_range)) * step
  notice_paid = max(notice_due - person.notice_worked * person.step.units, 0)
  Working {
    start,
    days_employed,
    break_days,
    days_left_out: model_days_left_out(person, days_employed + break_days),
    counted_from,
    years,
    salary,
    pay_weeks,
    weeks_without_job: all_weeks
      .filter(week => not week.had_job and not week.is_leave)
      .map(week => week.ending),
    leave_weeks: all_weeks.count(week => week.is_leave),
    payslips,
    variable_total,
    variable_mean,
    bonuses,
    bonus_total,
    bonus_days,
    bonus_mean,
    weekly,
    awards,
    weeks_earned,
    weeks_paid,
    capped_weekly,
    amount_earned,
    notice_due,
    notice_paid,
    items: [
      at_most(amount_earned, terms.max_amount),
      (notice_paid * weekly).ceil_div(10_000),
      (person.leave_days * person.step.units * weekly).ceil_div(person.working_week()),
    ],
  }
}

pub fn refusal(sample: Sample) -> Refusal? {
  if refusal_of_variable_pay(sample) is some(reason) { return reason }
  for terms in [sample.law, sample.own else sample.law] {
    (_, earning_days) = model_bonuses(sample.person, terms)
    if 1 <= earning_days <= 27 { return :too_few_bonus_days }
  }

  none
}

fn refusal_of_variable_pay(sample: Sample) -> Refusal? {
  if sample.person.has_payslips() {
    return match model_payslips(sample.person, sample.law).sum(slip => slip.earning) {
      0 => :no_earning_days
      1..=6 => :too_few_payslip_days
      else => none
    }
  }

  pay_weeks = model_weeks(sample.person)
  if pay_weeks.is_empty() {
    return if sample.person.salary == 0 { :no_pay } else { none }
  }

  if pay_weeks.any(week => week.was_worked()) { return none }
  if pay_weeks.all(week => week.is_leave) { :only_leave_weeks } else { :no_working_weeks }
}

// What the better formula gives for each item.
pub fn full_items(sample: Sample) -> List<Int> {
  by_law = work_out(sample.person, sample.law).items
  by_own = work_out(sample.person, sample.own else sample.law).items
  [0, 1, 2].map(at => max(by_law[at], by_own[at]))
}

pub fn package_limit(sample: Sample) -> Int? {
  percent = try sample.approved
  by_law = work_out(sample.person, sample.law).items.sum()
  if percent < 10 { return by_law * percent / 10 }
  by_law + (full_items(sample).sum() - by_law) * (percent - 10) / 100
}

// What's paid for each item. This starts from the statutory amounts, and spends what's left of the
// limit on leave, then notice pay, then severance.
pub fn paid_items(sample: Sample) -> List<Int> {
  full = full_items(sample)
  limit = package_limit(sample) else return full
  var paid = copy work_out(sample.person, sample.law).items[..]
  for at in [2, 1, 0] {
    paid[at] = min(full[at], paid[at] + max(limit - paid.sum(), 0))
  }

  paid
}

pub fn exempt_portion(sample: Sample) -> Int {
  items = paid_items(sample)
  min(
    Item.all.filter(item => sample.exempt_items.has(item)).sum(item => items[Int(item)]),
    sample.exempt_limit,
  )
}
