import time { Date }
import ./calendar { Range }
import ./formula { Employee, Formula }
import ./notice
import ./pay { Pay }
import ./refusal { Refusal }
import ./scale { Band, Scale }
import ./service { Period }
import ./severance { Case }

pub fn date(text: Str) -> Date { Date.parse(text) else panic("a test's date is valid") }

pub fn days_after(first: Date, days: Int) -> Date {
  first.plus_days(days) else panic("a test's date is in range")
}

pub fn range(from: Str, to: Str) -> Range { Range { from: date(from), to: date(to) } }

// Ten years of service, of which five began at 41 or older, on 900 a week.
pub fn sample_employee() -> Employee {
  Employee {
    born: date("1980-06-15"),
    last_day: date("2026-12-31"),
    periods: [Period { from: date("2017-01-01") }],
    pay: Pay { weekly_salary: 900 },
  }
}

pub fn sample_statute() -> Formula {
  Formula {
    averaging_weeks: 12,
    severance: Scale {
      bands: [Band { from_age: 0, weeks: 1 }, Band { from_age: 41, weeks: 1.5 }],
      max_weekly_pay: 700,
    },
    notice: notice.Rule { weeks_per_year: 1, max_weeks: 12 },
  }
}

pub fn refusal_of(case: Case) -> Refusal? {
  _ = severance.calculate(case) catch reason { return reason }
  none
}
