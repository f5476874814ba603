// Dates and sample cases that the tests share.
import time { Date }
import ./calendar { Range }
import ./formula { Employee, Formula }
import ./notice
import ./pay { Pay }
import ./refusal { Refusal }
import ./scale { Band, Scale }
import ./service { Period }
import ./severance { Case, TaxRule }

pub fn date(text: Str) -> Date { Date.parse(text) else panic("a test's date is valid") }

pub fn days_after(first: Date, days: Int) -> Date {
  first.plus_days(days) else panic("a test's date is in range")
}

pub fn range(from: Str, to: Str) -> Range { Range { from: date(from), to: date(to) } }

// Ten years of service, of which five began at 41 or older, on 900 a week.
pub fn sample_employee() -> Employee {
  Employee {
    born: date("1980-06-15"),
    last_day: date("2026-12-31"),
    periods: [Period { from: date("2017-01-01") }],
    pay: Pay { weekly_salary: 900 },
  }
}

pub fn sample_statute() -> Formula {
  Formula {
    averaging_weeks: 12,
    severance: Scale {
      bands: [Band { from_age: 0, weeks: 1 }, Band { from_age: 41, weeks: 1.5 }],
      max_weekly_pay: 700,
    },
    notice: notice.Rule { weeks_per_year: 1, max_weeks: 12 },
  }
}

// By statute this gives 8,750 of severance, 9,000 for notice and 450 for leave.
pub fn sample_case() -> Case {
  Case {
    employee: Employee { ..sample_employee(), unused_leave_days: 2.5 },
    statutory: sample_statute(),
    tax: TaxRule { exempt_limit: 10_000 },
  }
}

// Why the library refuses a case, if it does.
pub fn refusal_of(case: Case) -> Refusal? {
  _ = severance.calculate(case) catch reason { return reason }
  none
}
