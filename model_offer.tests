// Compares the offers for generated cases with the slow model in model.tests.
import ./calendar { Range }
import ./generators { EarlierJob, Few, Person, Sample, Terms }
import ./helpers { days_after, refusal_of }
import ./model { work_out }
import ./severance

test "an offer agrees with the model" (sample: Sample) {
  expect refusal_of(sample.case()) == model.refusal(sample)
  if model.refusal(sample) is not none { return }

  items = model.paid_items(sample)
  exempt = model.exempt_portion(sample)
  offer = severance.calculate(sample.case())
  expect offer.lines.map(line => line.amount.units) == items
  expect offer.lines.map(line => line.amount.units + (line.reduction?.units else 0))
    == model.full_items(sample)
  expect (offer.exempt.units, offer.taxable.units) == (exempt, items.sum() - exempt)
}

test "marking a pay week as leave gives the same amounts as giving its days in leave" (
  sample: Sample,
  which: Few,
) {
  var marked = sample.case(), ranged = sample.case()
  if which >= marked.employee.pay.weeks.size { return }
  ending = marked.employee.pay.weeks[which].ending
  marked.employee.pay.weeks[which].is_leave = true
  ranged.employee.pay.weeks[which].is_leave = false
  ranged.employee.pay.leave.push(Range { from: days_after(ending, -6), to: ending })

  expect refusal_of(marked) == refusal_of(ranged)
  if refusal_of(marked) is not none { return }
  expect severance.calculate(marked).lines == severance.calculate(ranged).lines
}

type Stretch = Int where 1 <= it <= 480

// A Sample seldom has whole years of work before a break that's bridged, so this one always does.
test "a career with breaks earns the years that the model gives" (
  anyone: Person,
  any_terms: Terms,
  days: [Stretch; 4],
) {
  [current, latest_break, middle, earlier_break] = days
  person = Person {
    ..anyone,
    current_years: 0,
    current_days: current,
    earlier_jobs: [
      EarlierJob { ended_ago: current + latest_break, extra_days: middle },
      EarlierJob { ended_ago: current + latest_break + middle + earlier_break, extra_days: 2000 },
    ],
    salary: max(anyone.salary, 1),  // A case with no pay is refused.
    pay_weeks: [],
    payslips: [],
    bonuses: [],  // So is one whose bonuses have too few earning days.
  }

  terms = Terms { ..any_terms, longest_break: 2000, minimum_years: 0, max_years: none }
  due = terms.formula().apply(person.employee())
  awards = work_out(person, terms).awards
  expect due.service.year_starts == awards.map(year => year.began)
  expect due.severance.years.map(year => (Int(year.age), year.weeks.units))
    == awards.map(year => (year.age, year.weeks))
}
