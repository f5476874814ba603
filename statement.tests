// main.tests has a whole statement, and model_statement.tests checks generated ones. These are the
// lines that the example doesn't need, written out by hand.
import ./helpers { date, sample_case }
import ./pay { Week }
import ./service { Period }
import ./severance { TaxRule }

// The statement's lines, without their padding.
fn lines_of(case: Case) -> List<Text> {
  explain(case).lines().map(line => line.words().list().join(" "))
}

test "a statement leaves out what doesn't apply" {
  lines = lines_of(sample_case())
  expect not lines.any(
    line => line.contains("EMPLOYER") or line.contains("Variable") or line.contains("breaks")
  )
}

test "service that's too short is given as the reason for no severance" {
  var case = sample_case()
  case.statutory.severance.minimum_years = 11
  expect lines_of(case).has("Needs 11 years of service 0.00")
}

test "the caps on years and on the amount are shown" {
  var case = sample_case()
  case.statutory.severance.max_years = 2
  case.statutory.severance.max_amount = 2000
  lines = lines_of(case)
  expect lines.has("Capped at the latest 2 years")
  expect lines.has("3 weeks x 700.00 2,100.00")
  expect lines.has("Capped at 2,000.00")
}

test "a short pay history is pointed out" {
  var case = sample_case()
  case.employee.pay.weeks = [Week { ending: date("2026-12-27"), variable: 10 }]
  expect lines_of(case).has("Supplied: only 1 of 12 working weeks")
}

test "the exempt line names the items that the rule covers" {
  var case = sample_case()
  case.tax = TaxRule { exempt_limit: 500, exempt_items: [:leave, :severance] }
  expect lines_of(case).has("Exempt: severance and unused leave up to 500.00 500.00")
  case.tax.exempt_items = []
  expect lines_of(case).has("Exempt 0.00")
}

test "the leave line has the employee's own working week" {
  var case = sample_case()
  case.employee.unused_leave_days = 1
  case.employee.days_per_week = 2.5
  expect lines_of(case).has("1 day / 2.5 a week x 900.00 360.00")
}

test "the notice line has the minimum that raised it" {
  var case = sample_case()
  case.statutory.notice = notice.Rule { weeks_per_year: 0.25, min_weeks: 4 }
  expect lines_of(case).has("Due: 10 years x 0.25 weeks, at least 4 4 weeks")
}

test "two years at one rate have both their ages" {
  var case = sample_case()
  case.statutory.severance.max_years = 2
  expect lines_of(case).has("Aged 44 to 45, from 2025-01-01: 2 years x 1.5 weeks 3 weeks")
}

test "two years that began at one age name it once" {
  // A day's break makes them begin on February 29, 2024 and February 28, 2025.
  var case = sample_case()
  case.employee.born = date("1984-02-29")
  case.employee.last_day = date("2028-02-28")
  case.employee.periods[0].to = date("2027-06-30")
  case.employee.periods.push(Period { from: date("2027-07-02") })
  case.statutory.breaks.longest_days = 1
  case.statutory.severance.max_years = 4
  expect lines_of(case).has("Aged 40, from 2024-02-29: 2 years x 1 week 2 weeks")
}

test "a case that has changed since its offer is explained with figures that add up" {
  var case = sample_case()
  case.tax.exempt_limit = 30_000
  offer = severance.calculate(case)
  expect (offer.exempt, offer.statutory.leave_pay) == (8750, 450)

  case.tax.exempt_limit = 100
  case.employee.unused_leave_days = 2
  lines = lines_of(case)
  expect lines.has("2 days / 5 a week x 900.00 360.00")
  expect lines.has("Exempt: severance up to 100.00 100.00")
}
