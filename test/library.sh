#!/bin/sh
# Adds the library to a new project, which builds a case by hand, reads one, and has one refused.
set -eu
project=$(cd "$(dirname "$0")/.." && pwd)
caller=$(mktemp -d)
trap 'rm -rf "$caller"' EXIT
cd "$caller"

stet new . tool empty
stet add "$project" acme/severance
cp "$project/examples/redundancy.json" src/
cat > src/main.stet <<'END'
import acme/severance { Case, TaxRule }
import acme/severance/bonus { Bonus }
import acme/severance/calendar { Range }
import acme/severance/formula { Employee, Formula }
import acme/severance/money { Amount }
import acme/severance/notice
import acme/severance/pay { Pay, Week }
import acme/severance/payslip { Payslip }
import acme/severance/refusal { Refusal }
import acme/severance/scale { Band, Scale }
import acme/severance/service { Period }
import acme/severance/statement
import time { Date }

const example: Str = embed "redundancy.json"

fn ten_years_on(weekly_salary: Amount) -> Case {
  Case {
    employee: Employee {
      born: Date { year: 1980, month: 6, day: 15 },
      last_day: Date { year: 2026, month: 12, day: 31 },
      periods: [Period { from: Date { year: 2017, month: 1, day: 1 } }],
      pay: Pay { weekly_salary },
    },
    statutory: Formula {
      averaging_weeks: 12,
      severance: Scale { bands: [Band { from_age: 0, weeks: 1 }] },
      notice: notice.Rule { min_weeks: 4 },
    },
    tax: TaxRule { exempt_limit: 0 },
  }
}

fn main() {
  Console.print(statement.explain(severance.read_case(example)).trim_end())

  var case = ten_years_on(900)
  Console.print("{severance.calculate(case).total}")

  earlier = Date { year: 2016, month: 1, day: 1 }
  case.employee.periods.push(Period { from: earlier, to: earlier })
  case.employee.pay.weeks = [
    Week { ending: Date { year: 2016, month: 6, day: 5 } },
    Week { ending: case.employee.last_day },
  ]
  due = severance.calculate(case).statutory
  for week in due.weeks_pay.weeks_without_job { Console.print("no job {week.ending}") }
  if due.service.left_out is some(left_out) { Console.print("left out {left_out.through}") }

  from = Date { year: 2026, month: 10, day: 1 }
  to = case.employee.last_day
  case.employee.pay = Pay {
    annual_salary: 52_000,
    payslips: [Payslip { from, to, variable: 910 }],
    leave: [Range { from, to: from }],
    bonuses: [Bonus { from, to, amount: 91 }],
  }
  weekly = severance.calculate(case).statutory.weeks_pay
  if weekly.payslips is some(payslips) and weekly.bonuses is some(bonuses) {
    Console.print("{weekly.salary} {payslips.shares[0].amount} {bonuses.per_week} {weekly.amount}")
  }

  var limited = severance.read_case(example)
  limited.package_limit = 40_000
  line = severance.calculate(limited).lines[0]
  Console.print("{line.amount} after {line.reduction else 0}")
  limited.package_limit = 10_000
  if severance.calculate(limited).over_limit is some(excess) { Console.print("{excess} over") }

  case.employee.periods = []
  _ = severance.calculate(case) catch Refusal(reason) { Console.print("{reason}") }
}
END

stet run > out
{
  cat "$project/examples/redundancy.txt"
  echo 12600.00
  echo no job 2016-06-05
  echo left out 2016-01-01
  echo 1000.00 840.00 7.00 1077.00
  echo 31410.70 after 1375.55
  echo 8719.40 over
  echo no employment period includes the last day
} | diff - out

# A caller may also use a week's pay by itself, and prove claims of its own in the library's terms.
cat > src/main.stet <<'END'
import acme/severance/calendar { Range }
import acme/severance/pay { Average, Pay, Week, WeekCount }
import acme/severance/service { Period }
import time { Date }

pub proof fn work_needs_a_job(week: Week, periods: [Period], leave: [Range], last: Date, day: Int) {
  claim if week.was_worked(periods, leave) { week.had_job(periods) }
  claim if calendar.is_earning_day(periods, leave, last, day) { service.has_job(periods, day) }
}

fn main() {
  day = Date { year: 2026, month: 12, day: 31 }
  count: WeekCount = 12
  supplied = Pay { weeks: [Week { ending: day, variable: 90 }] }
  average: Average = pay.weeks_pay(supplied, [Period { from: day }], day, count).variable
  Console.print("{average.per_week}")
}
END

stet prove
[ "$(stet run)" = 90.00 ]
