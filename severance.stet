// The library's entry point: `calculate` turns a Case into an Offer, or fails with a Refusal.

pub module

import json { Json }
import ./calendar { Range }
import ./formula { Employee, Entitlement, Formula, Item }
import ./money { Amount }
import ./pay { Pay }
import ./refusal { Refusal }

// The items in `exempt_items` share one allowance, and everything else is taxable.
pub data TaxRule { exempt_limit: Amount, exempt_items: List<Item> = [:severance] }

pub data Case {
  employee: Employee,
  statutory: Formula,
  employer: Formula? = none,
  tax: TaxRule,
  package_limit: Amount? = none,  // It never takes an item below its statutory amount.
}

pub type Source = statutory | employer

pub data Line {
  item: Item,
  source: Source,             // the formula that gave the amount before any reduction
  amount: Amount,             // what's paid
  reduction: Amount? = none,  // what the package limit took off, if it took anything
}

pub data Offer {
  statutory: Entitlement,
  employer: Entitlement?,
  lines: List<Line>,  // one for each Item
  total: Amount,
  exempt: Amount,
  taxable: Amount,
  over_limit: Amount? = none,  // by how much `total` is over the package limit, if it is
}

pub Case is Json
pub Offer is Json

// A name that isn't known is an error, since a misspelled cap would otherwise be ignored.
pub fn read_case(source: [u8]) -> Case fails json.Error { json.decode_strict<Case>(source) }

// What the offer's lines pay for one item, in cents.
spec fn paid_for(offer: Offer, item: Item) -> Int {
  offer.lines.sum(line => if line.item == item { line.amount.units } else { 0 })
}

// What the package limit took off one item, in cents.
spec fn taken_from(offer: Offer, item: Item) -> Int {
  offer.lines.sum(line => if line.item == item { line.cents_taken() } else { 0 })
}

spec fn Line.cents_taken(self) -> Int { @reduction?.units else 0 }

// What the higher of the two formulas gives for one item, in cents.
spec fn full_for(offer: Offer, item: Item) -> Int {
  max(offer.statutory.amount(item).units, offer.employer?.amount(item).units else 0)
}

spec fn full_package(offer: Offer) -> Int {
  full_for(offer, :severance) + full_for(offer, :notice) + full_for(offer, :leave)
}

spec fn Case.is_usable(self) -> Bool {
  @statutory.can_apply_to(@employee)
    and if @employer is some(own) { own.can_apply_to(@employee) } else { true }
}

pub fn calculate(case: Case) -> Offer fails Refusal {
  claim never panics

  // A case with a mistake is always refused, and any other only if a figure is too large.
  claim if succeeds { case.is_usable() }
  claim if case.is_usable() { succeeds or fails Refusal.too_large }

  // The employee never gets less than the statutory formula gives, for any item or in all.
  claim if succeeds { result.statutory == case.statutory.apply(case.employee) }
  claim if succeeds {
    paid_for(result, :severance) >= result.statutory.severance.amount.units
      and paid_for(result, :notice) >= result.statutory.notice.amount.units
      and paid_for(result, :leave) >= result.statutory.leave_pay.units
  }

  claim if succeeds {
    result.total.units
      >= result.statutory.severance.amount.units
        + result.statutory.notice.amount.units
        + result.statutory.leave_pay.units
  }

  // Each item is paid once, at the higher of the two formulas less its reduction.
  claim if succeeds {
    if case.employer is some(own) {
      result.employer == own.apply(case.employee)
    } else {
      result.employer is none
    }
  }

  claim if succeeds {
    every item: Item {
      paid_for(result, item) == full_for(result, item) - taken_from(result, item)
    }
  }

  // The employer is credited with a line only where its formula adds something.
  claim if succeeds {
    result.lines.map(line => line.item) == [:severance, :notice, :leave]
  }

  claim if succeeds {
    every line in result.lines {
      (line.source == :employer)
        == (line.amount.units + line.cents_taken() > result.statutory.amount(line.item).units)
    }
  }

  // The limit never takes away more than the package was over it.
  claim if succeeds {
    if case.package_limit is some(limit) and full_package(result) > limit.units {
      result.lines.sum(line => line.cents_taken()) <= full_package(result) - limit.units
    } else {
      every line in result.lines { line.reduction is none }
    }
  }

  // The package stays over its limit only if nothing but the statutory amounts is left.
  claim if succeeds and case.package_limit is some(limit) and result.total > limit {
    every line in result.lines { line.amount == result.statutory.amount(line.item) }
  }

  // The offer says that it's over its limit exactly when it is, and by how much.
  claim if succeeds {
    if case.package_limit is some(limit) and result.total > limit {
      result.over_limit is some(excess) and excess.units == result.total.units - limit.units
    } else {
      result.over_limit is none
    }
  }

  // An item is reduced only once those before it are down to their statutory amounts.
  claim if succeeds {
    every at, line in result.lines {
      if line.reduction is some(reduction) {
        reduction > 0 and every before in 0..at {
          result.lines[before].amount == result.statutory.amount(result.lines[before].item)
        }
      }
    }
  }

  // The items, less their reductions, add up to the package.
  claim if succeeds {
    result.total.units == full_package(result) - result.lines.sum(line => line.cents_taken())
  }

  // The lines add up to the package, and so do its two portions.
  claim if succeeds {
    result.total.units == result.lines.sum(line => line.amount.units)
  }

  claim if succeeds {
    result.taxable.units + result.exempt.units == result.total.units
  }

  // As much is exempt as the tax rule allows, and no more.
  claim if succeeds {
    result.exempt.units
      == min(
        case.tax.exempt_limit.units,
        result.lines.sum(line => if case.tax.exempt_items.has(line.item) {
          line.amount.units
        } else {
          0
        }),
      )
  }

  statutory = case.statutory.apply(case.employee)
  employer = case.employer.map(own => own.apply(case.employee))
  in_full = Item.all.map(item => better_line(item, statutory, employer))
  lines = if case.package_limit is some(limit) {
    held_to(limit, in_full, statutory)
  } else {
    in_full
  }

  total = money.total(lines.map(line => line.amount))
  exempt = exempt_portion(lines, case.tax)
  over_limit = if case.package_limit is some(limit) and total > limit {
    total - limit
  } else {
    none
  }

  // So the taxable portion can't be negative.
  prove exempt <= total
  offer = Offer { statutory, employer, lines, total, exempt, taxable: total - exempt, over_limit }
  proof three_lines_add_up(offer)
  offer
}

// Adding, removing or changing weeks with no job makes no difference to what's offered.
pub proof fn weeks_with_no_job_are_ignored(a: Case, b: Case) {
  spec periods = a.employee.periods

  require b == Case { ..a, employee: Employee { ..a.employee, pay: b.employee.pay } }
  require b.employee.pay == Pay { ..a.employee.pay, weeks: b.employee.pay.weeks }
  require a.employee.pay.weeks.filter(week => week.had_job(periods))
    == b.employee.pay.weeks.filter(week => week.had_job(periods))
  require calculate(a) succeeds, calculate(b) succeeds

  claim calculate(a).lines == calculate(b).lines
  claim calculate(a).total == calculate(b).total
  claim calculate(a).exempt == calculate(b).exempt and calculate(a).taxable == calculate(b).taxable

  pay.weeks_with_no_job_are_no_work(a.employee.pay, b.employee.pay, periods, a.employee.last_day)
  only_work_is_paid_for(a, b)
}

// Nor does adding, removing or changing payslips or bonuses with no earning day.
pub proof fn only_work_is_paid_for(a: Case, b: Case) {
  require b == Case { ..a, employee: Employee { ..a.employee, pay: b.employee.pay } }
  require a.employee.pay.has_same_work(b.employee.pay, a.employee.periods, a.employee.last_day)
  require calculate(a) succeeds, calculate(b) succeeds

  claim calculate(a).lines == calculate(b).lines
  claim calculate(a).total == calculate(b).total
  claim calculate(a).exempt == calculate(b).exempt and calculate(a).taxable == calculate(b).taxable

  formula.same_work_earns_the_same(a.statutory, a.employee, b.employee)
  if a.employer is some(own) {
    formula.same_work_earns_the_same(own, a.employee, b.employee)
  }

  first = calculate(a)
  second = calculate(b)

  // Both formulas give the same amounts for the two cases.
  prove every item: Item {
    full_for(first, item) == full_for(second, item)
      and first.statutory.amount(item) == second.statutory.amount(item)
  }

  three_lines_add_up(first)
  three_lines_add_up(second)

  // Those amounts and the limit settle each line.
  prove first.total == second.total
  prove first.lines[0] == second.lines[0]
  prove first.lines[1] == second.lines[1]
  prove first.lines[2] == second.lines[2]
}

// Marking a pay week as leave gives the same amounts as giving its seven days in `leave`.
pub proof fn marking_is_giving_leave(a: Case, b: Case, at: Int, range: Range) {
  require b == Case { ..a, employee: Employee { ..a.employee, pay: b.employee.pay } }
  require b.employee.pay.gives_as_leave(a.employee.pay, at, range)
  require calculate(a) succeeds, calculate(b) succeeds

  claim calculate(a).lines == calculate(b).lines
  claim calculate(a).total == calculate(b).total
  claim calculate(a).exempt == calculate(b).exempt and calculate(a).taxable == calculate(b).taxable

  pay.marking_is_the_same_work(
    a.employee.pay, b.employee.pay, at, range, a.employee.periods, a.employee.last_day,
  )
  only_work_is_paid_for(a, b)
}

proof fn three_lines_add_up(offer: Offer) {
  spec lines = offer.lines

  require lines.size == 3,
    lines[0].item == :severance,
    lines[1].item == :notice,
    lines[2].item == :leave

  claim lines.sum(line => line.amount.units)
    == lines[0].amount.units + lines[1].amount.units + lines[2].amount.units
  claim lines.sum(line => line.cents_taken())
    == lines[0].cents_taken() + lines[1].cents_taken() + lines[2].cents_taken()
  claim every item: Item {
    paid_for(offer, item) == lines[Int(item)].amount.units
      and taken_from(offer, item) == lines[Int(item)].cents_taken()
  }
}

// A tie is put down to the statute, since the employer's formula then adds nothing.
fn better_line(item: Item, statutory: Entitlement, employer: Entitlement?) -> Line {
  if employer is some(own) and own.amount(item) > statutory.amount(item) {
    Line { item, source: :employer, amount: own.amount(item) }
  } else {
    Line { item, source: :statutory, amount: statutory.amount(item) }
  }
}

// It's `full`, less as much of `excess` as its statutory amount allows.
spec fn Line.is_reduced(self, full: Line, excess: Int, statutory: Entitlement) -> Bool {
  taken = min(max(excess, 0), full.amount.units - statutory.amount(full.item).units)
  @item == full.item
    and @source == full.source
    and @amount.units == full.amount.units - taken
    and @cents_taken() == taken
    and (@reduction is none) == (taken == 0)
}

// Takes the excess off each line in turn. The statutory amounts outrank the limit, so the lines may
// still be over it.
fn held_to(limit: Amount, in_full: [Line], statutory: Entitlement) -> List<Line> {
  proved require in_full.size == 3
  proved require every line in in_full {
    line.reduction is none and line.amount >= statutory.amount(line.item)
  }

  spec over =
    in_full[0].amount.units + in_full[1].amount.units + in_full[2].amount.units - limit.units

  claim succeeds or fails Refusal.too_large
  claim if succeeds {
    result.size == 3
      and result[0].is_reduced(in_full[0], over, statutory)
      and result[1].is_reduced(in_full[1], over - result[0].cents_taken(), statutory)
      and result[2].is_reduced(
        in_full[2],
        over - result[0].cents_taken() - result[1].cents_taken(),
        statutory,
      )
  }

  var excess = money.total(in_full.map(line => line.amount)) - limit
  var lines = copy in_full
  for edit line in lines {
    reduction = min(excess, line.amount - statutory.amount(line.item))
    if reduction > 0 {
      line.amount -= reduction
      line.reduction = reduction
      excess -= reduction
    }
  }

  lines
}

fn exempt_portion(lines: [Line], rule: TaxRule) -> Amount {
  claim succeeds or fails Refusal.too_large
  claim if succeeds { result.units <= lines.sum(line => line.amount.units) }
  claim if succeeds {
    result.units
      == min(rule.exempt_limit.units, lines.sum(line => if rule.exempt_items.has(line.item) {
        line.amount.units
      } else {
        0
      }))
  }

  eligible = lines.filter(line => rule.exempt_items.has(line.item))
  min(money.total(eligible.map(line => line.amount)), rule.exempt_limit)
}
