// The library's entry point: `calculate` turns a Case into an Offer, or fails with a Refusal.

pub module

import json { Json }
import ./formula { Employee, Entitlement, Formula, Item }
import ./money { Amount }
import ./pay { Pay }
import ./refusal { Refusal }

// The items in `exempt_items` share one allowance, and everything else is taxable.
pub data TaxRule { exempt_limit: Amount, exempt_items: List<Item> = [:severance] }

pub data Case {
  employee: Employee,
  statutory: Formula,
  employer: Formula? = none,
  tax: TaxRule,
  package_limit: Amount? = none,  // It never takes an item below its statutory amount.
}

pub type Source = statutory | employer

pub data Line {
  item: Item,
  source: Source,             // the formula that gave the amount before any reduction
  amount: Amount,             // what's paid
  reduction: Amount? = none,  // what the package limit took off, if it took anything
}

pub data Offer {
  statutory: Entitlement,
  employer: Entitlement?,
  lines: List<Line>,  // one for each Item
  total: Amount,
  exempt: Amount,
  taxable: Amount,
}

pub Case is Json
pub Offer is Json

// A name that isn't known is an error, since a misspelled cap would otherwise be ignored.
pub fn read_case(source: [u8]) -> Case fails json.Error { json.decode_strict<Case>(source) }

// What the offer's lines pay for one item, in cents.
spec fn paid_for(offer: Offer, item: Item) -> Int {
  offer.lines.sum(line => if line.item == item { line.amount.units } else { 0 })
}

spec fn Case.is_usable(self) -> Bool {
  @statutory.can_apply_to(@employee)
    and if @employer is some(own) { own.can_apply_to(@employee) } else { true }
}

pub fn calculate(case: Case) -> Offer fails Refusal {
  claim never panics

  // A case with a mistake is always refused, and any other only if a figure is too large.
  claim if succeeds { case.is_usable() }
  claim if case.is_usable() { succeeds or fails Refusal.too_large }

  // The employee never gets less than the statutory formula gives, for any item or in all.
  claim if succeeds { result.statutory == case.statutory.apply(case.employee) }
  claim if succeeds {
    paid_for(result, :severance) >= result.statutory.severance.amount.units
      and paid_for(result, :notice) >= result.statutory.notice.amount.units
      and paid_for(result, :leave) >= result.statutory.leave_pay.units
  }

  claim if succeeds {
    result.total.units
      >= result.statutory.severance.amount.units
        + result.statutory.notice.amount.units
        + result.statutory.leave_pay.units
  }

  // Each item is paid once, at the higher of the two formulas.
  claim if succeeds {
    if case.employer is some(own) {
      result.employer == own.apply(case.employee)
    } else {
      result.employer is none
    }
  }

  claim if succeeds {
    every item: Item {
      paid_for(result, item)
        == max(result.statutory.amount(item).units, result.employer?.amount(item).units else 0)
    }
  }

  // The employer is credited with a line only where its formula adds something.
  claim if succeeds {
    result.lines.map(line => line.item) == [:severance, :notice, :leave]
  }

  claim if succeeds {
    every line in result.lines {
      (line.source == :employer) == (line.amount > result.statutory.amount(line.item))
    }
  }

  // The lines add up to the package, and so do its two portions.
  claim if succeeds {
    result.total.units == result.lines.sum(line => line.amount.units)
  }

  claim if succeeds {
    result.taxable.units + result.exempt.units == result.total.units
  }

  // As much is exempt as the tax rule allows, and no more.
  claim if succeeds {
    result.exempt.units
      == min(
        case.tax.exempt_limit.units,
        result.lines.sum(line => if case.tax.exempt_items.has(line.item) {
          line.amount.units
        } else {
          0
        }),
      )
  }

  statutory = case.statutory.apply(case.employee)
  employer = case.employer.map(own => own.apply(case.employee))
  in_full = Item.all.map(item => better_line(item, statutory, employer))
  lines = if case.package_limit is some(limit) {
    held_to(limit, in_full, statutory)
  } else {
    in_full
  }

  total = money.total(lines.map(line => line.amount))
  exempt = exempt_portion(lines, case.tax)

  // So the taxable portion can't be negative.
  prove exempt <= total
  Offer { statutory, employer, lines, total, exempt, taxable: total - exempt }
}

// Adding, removing or changing weeks with no job makes no difference to what's offered.
pub proof fn weeks_with_no_job_are_ignored(a: Case, b: Case) {
  spec periods = a.employee.periods

  require b == Case { ..a, employee: Employee { ..a.employee, pay: b.employee.pay } }
  require b.employee.pay == Pay { ..a.employee.pay, weeks: b.employee.pay.weeks }
  require a.employee.pay.weeks.filter(week => week.had_job(periods))
    == b.employee.pay.weeks.filter(week => week.had_job(periods))
  require calculate(a) succeeds, calculate(b) succeeds

  claim calculate(a).lines == calculate(b).lines
  claim calculate(a).total == calculate(b).total
  claim calculate(a).exempt == calculate(b).exempt and calculate(a).taxable == calculate(b).taxable

  pay.worked_weeks_are_kept(a.employee.pay.weeks, periods, a.employee.pay.leave)
  pay.worked_weeks_are_kept(b.employee.pay.weeks, periods, a.employee.pay.leave)
  only_work_is_paid_for(a, b)
}

// Nor does adding, removing or changing payslips or bonuses with no earning day.
pub proof fn only_work_is_paid_for(a: Case, b: Case) {
  require b == Case { ..a, employee: Employee { ..a.employee, pay: b.employee.pay } }
  require a.employee.pay.has_same_work(b.employee.pay, a.employee.periods, a.employee.last_day)
  require calculate(a) succeeds, calculate(b) succeeds

  claim calculate(a).lines == calculate(b).lines
  claim calculate(a).total == calculate(b).total
  claim calculate(a).exempt == calculate(b).exempt and calculate(a).taxable == calculate(b).taxable

  formula.same_work_earns_the_same(a.statutory, a.employee, b.employee)
  if a.employer is some(own) {
    formula.same_work_earns_the_same(own, a.employee, b.employee)
  }

  first = calculate(a)
  second = calculate(b)

  // Both formulas give the same amounts for the two cases.
  prove every item: Item { paid_for(first, item) == paid_for(second, item) }
  each_item_has_one_line(first)
  each_item_has_one_line(second)

  // Those amounts settle each line.
  prove every at in 0..3 { first.lines[at] == second.lines[at] }
  prove first.lines == second.lines
}

proof fn each_item_has_one_line(offer: Offer) {
  require offer.lines.map(line => line.item) == [:severance, :notice, :leave]

  claim offer.lines.size == 3
  claim every line in offer.lines { line.amount.units == paid_for(offer, line.item) }
}

// A tie is put down to the statute, since the employer's formula then adds nothing.
fn better_line(item: Item, statutory: Entitlement, employer: Entitlement?) -> Line {
  if employer is some(own) and own.amount(item) > statutory.amount(item) {
    Line { item, source: :employer, amount: own.amount(item) }
  } else {
    Line { item, source: :statutory, amount: statutory.amount(item) }
  }
}

// Takes the excess off each line in turn. The statutory amounts outrank the limit, so the lines may
// still be over it.
fn held_to(limit: Amount, take in_full: List<Line>, statutory: Entitlement) -> List<Line> {
  var excess = money.total(in_full.map(line => line.amount)) - limit
  var lines = in_full
  for edit line in lines {
    reduction = min(excess, line.amount - statutory.amount(line.item))
    if reduction > 0 {
      line.amount -= reduction
      line.reduction = reduction
      excess -= reduction
    }
  }

  lines
}

fn exempt_portion(lines: [Line], rule: TaxRule) -> Amount {
  claim succeeds or fails Refusal.too_large
  claim if succeeds { result.units <= lines.sum(line => line.amount.units) }

  eligible = lines.filter(line => rule.exempt_items.has(line.item))
  min(money.total(eligible.map(line => line.amount)), rule.exempt_limit)
}
