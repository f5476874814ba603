// Checks that every line of a statement has the figures that the model used. The model writes them
// from plain integers, with none of the statement's own helpers.
import ./generators { DrawnWeek, EarlierJob, Person, Sample, Terms }
import ./helpers { refusal_of }
import ./model { Awarded, Working, work_out }
import ./statement

fn cash(cents: Int) -> Text { "{(cents / 100).with_commas()}.{(cents % 100).zero_pad(2)}" }

// Writes ten-thousandths with as few places as they need.
fn number(units: Int) -> Text {
  var text = "{units / 10_000}.{(units % 10_000).zero_pad(4)}"
  while text.ends_with("0") { _ = text.pop() }
  text.trim_suffix(".")
}

fn counted(figure: Str, unit: Str) -> Text {
  if figure == "1" { "1 {unit}" } else { "{figure} {unit}s" }
}

fn weeks(units: Int) -> Text { counted(number(units), "week") }
fn whole(count: Int, unit: Str) -> Text { counted(count.with_commas(), unit) }

fn service_lines(person: Person, terms: Terms, work: Working) -> List<Text> {
  var lines: List<Text> = ["Continuous service"]
  if work.days_left_out.first() is some(ago) {
    through = person.days_ago(ago)
    lines.push("Left out: employment through {through} {whole(work.days_left_out.size, "day")}")
    gap = whole(ago - work.days_employed - work.break_days, "day")
    lines.push("Break that followed, over the limit of {whole(terms.longest_break, "day")} {gap}")
  }

  lines.push(
    "Employed since {work.start}, overlaps counted once {whole(work.days_employed, "day")}"
  )
  if work.break_days > 0 {
    treatment = if terms.breaks_count { "counted" } else { "not counted" }
    lines.push("Short breaks, {treatment} as service {whole(work.break_days, "day")}")
  }

  lines + ["Whole years from {work.counted_from} {whole(work.years, "year")}"]
}

fn salary_label(person: Person) -> Text {
  match person.basis {
    :month if person.salary > 0 => "Salary, {cash(person.salary)} a month x 12 / 52"
    :year if person.salary > 0 => "Salary, {cash(person.salary)} a year / 52"
    else => "Salary"
  }
}

fn pay_lines(person: Person, terms: Terms, work: Working) -> List<Text> {
  var lines: List<Text> = ["A week's pay", "{salary_label(person)} {cash(work.salary)}"]
  for week in work.pay_weeks {
    lines.push("Variable pay, week ending {week.ending} {cash(week.cents)}")
  }

  for ending in work.weeks_without_job { lines.push("No job in the week ending {ending} left out") }

  if work.leave_weeks > 0 {
    lines.push("Leave left out {whole(work.leave_weeks, "week")}")
  }

  used = work.pay_weeks.size
  wanted = 1 + terms.extra_averaging_weeks
  if 0 < used < wanted {
    lines.push("Supplied: only {used} of {wanted} working weeks")
  }

  if used > 0 {
    sum = "{cash(work.variable_total)} / {used}"
    lines.push("Average variable pay, {sum} {cash(work.variable_mean)}")
  }

  lines
    + payslip_lines(terms, work)
    + bonus_lines(person, terms, work)
    + ["Total {cash(work.weekly)}"]
}

fn payslip_lines(terms: Terms, work: Working) -> List<Text> {
  if work.payslips.is_empty() { return [] }
  var lines = List<Text>()
  for slip in work.payslips {
    sum = ", {cash(slip.paid)} x {slip.taken} / {whole(slip.earning, "day")} {cash(slip.share())}"
    ending: Text = if slip.earning == 0 { " left out" } else { sum }
    lines.push("Payslip {slip.range.from} to {slip.range.to}{ending}")
  }

  leave = work.payslips.sum(slip => slip.on_leave)
  if leave > 0 { lines.push("Leave left out {whole(leave, "day")}") }

  taken = work.payslips.sum(slip => slip.taken)
  wanted = 7 + 7 * terms.extra_averaging_weeks
  if taken < wanted {
    lines.push("Supplied: only {taken} of {wanted} earning days")
  }

  mean = "{cash(work.variable_total)} x 7 / {whole(taken, "day")}"
  lines + ["Average variable pay, {mean} {cash(work.variable_mean)}"]
}

fn bonus_lines(person: Person, terms: Terms, work: Working) -> List<Text> {
  if person.bonuses.is_empty() { return [] }
  if not terms.counts_bonuses { return ["Bonuses, under this formula left out"] }
  var lines = List<Text>()
  for entry in work.bonuses {
    figure = if entry.is_counted { cash(entry.cents) } else { "left out" }
    lines.push("Bonus {entry.range.from} to {entry.range.to} {figure}")
  }

  if not work.bonuses.any(entry => entry.is_counted) { return lines }
  mean = "{cash(work.bonus_total)} x 7 / {whole(work.bonus_days, "day")}"
  lines + ["Average bonus, {mean} {cash(work.bonus_mean)}"]
}

// There's a line for each run of years that earned the same rate. It has the day on which the run
// began, so that the employee can check the age.
fn award_lines(awards: [Awarded]) -> List<Text> {
  var lines = List<Text>(), count = 0
  for at, year in awards {
    count += 1
    if at + 1 < awards.size and awards[at + 1].weeks == year.weeks { continue }
    first = awards[at + 1 - count]
    ages = if first.age == year.age { "{year.age}" } else { "{first.age} to {year.age}" }
    sum = "{whole(count, "year")} x {weeks(year.weeks)} {weeks(count * year.weeks)}"
    lines.push("Aged {ages}, from {first.began}: {sum}")
    count = 0
  }

  lines
}

fn severance_lines(terms: Terms, work: Working) -> List<Text> {
  if work.years < terms.minimum_years {
    return ["Severance", "Needs {whole(terms.minimum_years, "year")} of service 0.00"]
  }

  var lines: List<Text> = ["Severance"]
  if terms.max_years is some(most) and most < work.years {
    lines.push("Capped at the latest {whole(most, "year")}")
  }

  lines += award_lines(work.awards)
  if work.weeks_paid != work.weeks_earned {
    lines.push("{weeks(work.weeks_earned)} capped at {weeks(work.weeks_paid)}")
  }

  if terms.max_weekly_pay is some(most) and most < work.weekly {
    lines.push("A week's pay capped at {cash(most)}")
  }

  lines.push("{weeks(work.weeks_paid)} x {cash(work.capped_weekly)} {cash(work.amount_earned)}")
  if terms.max_amount is some(most) and most < work.amount_earned {
    lines.push("Capped at {cash(most)}")
  }

  lines
}

fn notice_lines(person: Person, terms: Terms, work: Working) -> List<Text> {
  step = terms.step.units
  var reason = "a fixed period"
  if terms.notice_per_year > 0 {
    reason = "{whole(work.years, "year")} x {weeks(terms.notice_per_year * step)}"
    if terms.min_notice > 0 { reason += ", at least {number(terms.min_notice * step)}" }
    if terms.notice_range is some(range) {
      reason += ", at most {number((terms.min_notice + range) * step)}"
    }
  }

  [
    "Notice pay",
    "Due: {reason} {weeks(work.notice_due)}",
    "Worked {weeks(person.notice_worked * person.step.units)}",
    "{weeks(work.notice_paid)} x {cash(work.weekly)} {cash(work.items[1])}",
  ]
}

fn leave_lines(person: Person, work: Working) -> List<Text> {
  days = counted(number(person.leave_days * person.step.units), "day")
  sum = "{days} / {number(person.working_week())} a week x {cash(work.weekly)}"
  ["Unused leave", "{sum} {cash(work.items[2])}"]
}

fn formula_lines(title: Str, person: Person, terms: Terms) -> List<Text> {
  work = work_out(person, terms)
  heading: List<Text> = ["", title]
  heading
    + service_lines(person, terms, work)
    + pay_lines(person, terms, work)
    + severance_lines(terms, work)
    + notice_lines(person, terms, work)
    + leave_lines(person, work)
}

fn offer_lines(sample: Sample) -> List<Text> {
  items = model.paid_items(sample)
  full = model.full_items(sample)
  by_law = work_out(sample.person, sample.law).items
  var lines: List<Text> = ["", "OFFER"], exempt_names = List<Text>()
  for at, title in ["Severance", "Notice pay", "Unused leave"] {
    source = if full[at] == by_law[at] { "statutory" } else { "employer's" }
    lines.push("{title}, by the {source} formula {cash(full[at])}")
    if items[at] < full[at] and model.package_limit(sample) is some(limit) {
      lines.push("Less, for the package limit of {cash(limit)} -{cash(full[at] - items[at])}")
    }

    if sample.exempt_items.any(item => Int(item) == at) { exempt_names.push(title.lower_ascii()) }
  }

  exempt = model.exempt_portion(sample)
  lines += [
    "Package {cash(items.sum())}",
    if exempt_names.is_empty() {
      "Exempt 0.00"
    } else {
      "Exempt: {exempt_names.join(" and ")} up to {cash(sample.exempt_limit)} {cash(exempt)}"
    },
    "Taxable {cash(items.sum() - exempt)}",
  ]

  if model.package_limit(sample) is some(limit) and items.sum() > limit {
    excess = cash(items.sum() - limit)
    lines.push("Over the limit of {cash(limit)}, to meet the statutory formula {excess}")
  }

  lines
}

fn expect_model_statement(sample: Sample) {
  expect refusal_of(sample.case()) == model.refusal(sample)
  if model.refusal(sample) is not none { return }

  person = sample.person
  var expected: List<Text> = ["Severance offer: born {person.born()}, last day {person.last_day()}"]
  expected += formula_lines("STATUTORY FORMULA", person, sample.law)
  if sample.own is some(own) { expected += formula_lines("EMPLOYER'S FORMULA", person, own) }
  expected += offer_lines(sample)

  printed = statement.explain(sample.case())
  expect printed.lines().map(line => line.words().list().join(" ")) == expected
}

test "each line of a statement has the figures that were used" (sample: Sample) {
  expect_model_statement(sample)
}

type FewDays = Int where 0 <= it <= 20

// A Sample's jobs seldom start or end among its pay weeks or payslips, so these always do.
test "a statement for short jobs with breaks has the figures that were used" (
  sample: Sample,
  days: [FewDays; 6],
  pay_weeks: [DrawnWeek; 12],
  longest_break: FewDays,
) {
  [current, latest_break, middle, earlier_break, earliest, extra] = days
  middle_ended = current + latest_break
  person = Person {
    ..sample.person,
    added_years: 0,
    current_years: 0,
    current_days: current,
    earlier_jobs: [
      EarlierJob { ended_ago: middle_ended + middle + earlier_break, extra_days: earliest },
      EarlierJob { ended_ago: middle_ended, extra_days: middle },
      EarlierJob { ended_ago: middle_ended + extra, extra_days: extra },
    ],
    pay_weeks: copy pay_weeks[..],
  }

  expect_model_statement(Sample { ..sample, person, law: Terms { ..sample.law, longest_break } })
}
