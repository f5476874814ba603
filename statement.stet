// Explains an offer line by line, for the officer to go through with the employee.

pub module

import unicode
import ./bonus
import ./formula { Employee, Entitlement, Formula, Item }
import ./money { Amount, Quantity }
import ./notice
import ./pay { Pay, Salary, WeeksPay }
import ./payslip
import ./refusal { Refusal }
import ./scale { Award, Scale }
import ./service { BreakRule, Service }
import ./severance { Case, Offer }

// This calculates the offer itself, so the terms and the figures always come from the same case.
pub fn explain(case: Case) -> Text fails Refusal {
  (_, text) = calculate_and_explain(case)
  text
}

// The same, with the offer that it explains. Nothing here takes an Offer, which could be another
// case's.
internal fn calculate_and_explain(case: Case) -> (Offer, Text) fails Refusal {
  offer = severance.calculate(case)
  var sheet = Sheet {}
  sheet.add("Severance offer: born {case.employee.born}, last day {case.employee.last_day}")
  sheet.add_formula("STATUTORY FORMULA", case.statutory, case.employee, offer.statutory)
  if case.employer is some(own) and offer.employer is some(entitlement) {
    sheet.add_formula("EMPLOYER'S FORMULA", own, case.employee, entitlement)
  }

  sheet.add_offer(case, offer)
  (offer, unicode.format_table(sheet.rows, [:left, :right]))
}

// Each row has a label, and may have a figure.
type Sheet { rows: List<List<Text>> = [] }

fn Sheet.add(edit self, label: Str, figure: Str = "") { @rows.push([label, figure]) }

fn Sheet.add_heading(edit self, heading: Str) {
  @add("")
  @add(heading)
}

fn Sheet.add_formula(edit self, title: Str, terms: Formula, employee: Employee, due: Entitlement) {
  @add_heading(title)
  @add_service(due.service, terms.breaks)
  @add_weeks_pay(due.weeks_pay, terms, employee.pay)
  @add_severance(due.severance, terms.severance, due.service, due.weeks_pay.amount)

  weekly = cash(due.weeks_pay.amount)
  @add(Item.notice.title)
  @add("  Due: {notice_terms(terms.notice, due.service.years)}", weeks(due.notice.weeks_due))
  @add("  Worked", weeks(employee.notice_weeks_worked))
  @add("  {weeks(due.notice.weeks_paid)} x {weekly}", cash(due.notice.amount))

  @add(Item.leave.title)
  leave = counted(employee.unused_leave_days, "day")
  @add("  {leave} / {number(employee.days_per_week)} a week x {weekly}", cash(due.leave_pay))
}

fn Sheet.add_service(edit self, served: Service, rule: BreakRule) {
  @add("Continuous service")
  if served.left_out is some(earlier) {
    limit = days(rule.longest_days)
    @add("  Left out: employment through {earlier.through}", days(earlier.days_employed))
    @add("  Break that followed, over the limit of {limit}", days(earlier.break_days))
  }

  @add("  Employed since {served.start}, overlaps counted once", days(served.days_employed))
  if served.break_days > 0 {
    treatment = if rule.counts_as_service { "counted" } else { "not counted" }
    @add("  Short breaks, {treatment} as service", days(served.break_days))
  }

  @add("  Whole years from {served.counted_from}", years(served.years))
}

fn Sheet.add_weeks_pay(edit self, weekly: WeeksPay, terms: Formula, supplied: Pay) {
  @add("A week's pay")
  @add("  Salary{salary_terms(supplied.salary())}", cash(weekly.salary))
  used = weekly.variable.weeks
  if not used.is_empty() {
    for week in used {
      @add("    Variable pay, week ending {week.ending}", cash(week.variable))
    }

    for week in weekly.weeks_without_job {
      @add("    No job in the week ending {week.ending}", "left out")
    }

    leave_weeks = weekly.count_leave_weeks(supplied)
    if leave_weeks > 0 {
      @add("    Leave left out", leave_weeks.with_noun("week", "weeks"))
    }

    if used.size < terms.averaging_weeks {
      @add("    Supplied: only {used.size} of {terms.averaging_weeks} working weeks")
    }

    mean = "{cash(weekly.variable.total)} / {used.size}"
    @add("  Average variable pay, {mean}", cash(weekly.variable.per_week))
  }

  if weekly.payslips is some(average) { @add_payslips(average) }
  if weekly.bonuses is some(average) { @add_bonuses(average) }
  if not terms.counts_bonuses and not supplied.bonuses.is_empty() {
    @add("  Bonuses, under this formula", "left out")
  }

  @add("  Total", cash(weekly.amount))
}

fn Sheet.add_payslips(edit self, average: payslip.Average) {
  for share in average.shares {
    label = "    Payslip {share.payslip.from} to {share.payslip.to}"
    if share.is_left_out() {
      @add(label, "left out")
    } else {
      part = "{share.days_taken.with_commas()} / {days(share.earning_days)}"
      @add("{label}, {cash(share.payslip.variable)} x {part}", cash(share.amount))
    }
  }

  if average.leave_days > 0 { @add("    Leave left out", days(average.leave_days)) }
  if average.days_taken < average.days_wanted {
    wanted = average.days_wanted.with_commas()
    @add("    Supplied: only {average.days_taken.with_commas()} of {wanted} earning days")
  }

  mean = "{cash(average.total)} x 7 / {days(average.days_taken)}"
  @add("  Average variable pay, {mean}", cash(average.per_week))
}

fn Sheet.add_bonuses(edit self, average: bonus.Average) {
  for entry in average.entries {
    figure = if entry.is_counted { cash(entry.bonus.amount) } else { "left out" }
    @add("    Bonus {entry.bonus.from} to {entry.bonus.to}", figure)
  }

  if average.earning_days > 0 {
    mean = "{cash(average.total)} x 7 / {days(average.earning_days)}"
    @add("  Average bonus, {mean}", cash(average.per_week))
  }
}

// A cap is mentioned only where it took something away.
fn Sheet.add_severance(edit self, award: Award, terms: Scale, served: Service, weekly: Amount) {
  @add(Item.severance.title)
  if not terms.is_qualifying(served.years) {
    return @add("  Needs {years(terms.minimum_years)} of service", cash(award.amount))
  }

  if award.years.size < served.years { @add("  Capped at the latest", years(award.years.size)) }
  var starts = served.year_starts.last_items(award.years.size)
  for run in award.years.chunks_by(year => year.weeks) {
    first = run[0]
    last = run[run.size - 1]
    ages = if first.age == last.age { "{first.age}" } else { "{first.age} to {last.age}" }
    product = "{years(run.size)} x {weeks(first.weeks)}"
    @add("  Aged {ages}, from {starts[0]}: {product}", weeks(first.weeks * run.size))
    starts = starts[run.size..]
  }

  if award.weeks_paid < award.weeks_earned {
    @add("  {weeks(award.weeks_earned)} capped at", weeks(award.weeks_paid))
  }

  if award.weekly_pay < weekly { @add("  A week's pay capped at", cash(award.weekly_pay)) }
  @add("  {weeks(award.weeks_paid)} x {cash(award.weekly_pay)}", cash(award.amount_earned))
  if award.amount < award.amount_earned { @add("  Capped at", cash(award.amount)) }
}

fn Sheet.add_offer(edit self, case: Case, offer: Offer) {
  @add_heading("OFFER")
  for line in offer.lines {
    source = match line.source {
      :statutory => "the statutory formula"
      :employer => "the employer's formula"
    }

    @add("  {line.item.title}, by {source}", cash(line.amount + (line.reduction else 0)))
    if line.reduction is some(reduction) and case.package_limit is some(limit) {
      @add("    Less, for the package limit of {cash(limit)}", "-{cash(reduction)}")
    }
  }

  @add("Package", cash(offer.total))
  items = Item.all.filter(item => case.tax.exempt_items.has(item))
  names = items.map(item => item.title.lower_ascii()).join(" and ")
  reason = if items.is_empty() { "" } else { ": {names} up to {cash(case.tax.exempt_limit)}" }
  @add("  Exempt{reason}", cash(offer.exempt))
  @add("  Taxable", cash(offer.taxable))
  if offer.over_limit is some(excess) and case.package_limit is some(limit) {
    @add("Over the limit of {cash(limit)}, to meet the statutory formula", cash(excess))
  }
}

fn salary_terms(salary: Salary) -> Text {
  match salary {
    :weekly(_) => ""
    :monthly(amount) => ", {cash(amount)} a month x 12 / 52"
    :annual(amount) => ", {cash(amount)} a year / 52"
  }
}

fn notice_terms(rule: notice.Rule, served: Size) -> Text {
  if rule.weeks_per_year == 0 { return "a fixed period" }
  var terms = "{years(served)} x {weeks(rule.weeks_per_year)}"
  if rule.min_weeks > 0 { terms.add(", at least {number(rule.min_weeks)}") }
  if rule.max_weeks is some(most) { terms.add(", at most {number(most)}") }
  terms
}

fn cash(amount: Amount) -> Text { amount.text().with_commas() }
fn number(quantity: Quantity) -> Text { quantity.text().without_trailing_zeros() }
fn weeks(quantity: Quantity) -> Text { counted(quantity, "week") }
fn days(count: Int) -> Text { count.with_noun("day", "days") }
fn years(count: Int) -> Text { count.with_noun("year", "years") }

fn counted(quantity: Quantity, unit: Str) -> Text {
  if quantity == 1 { "1 {unit}" } else { "{number(quantity)} {unit}s" }
}
