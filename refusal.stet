// The reasons why a case can't be calculated. Each one says what the officer has to put right.

pub module

import time { Date }
import ./day_limits {
  fewest_bonus_earning_days, fewest_payslip_earning_days, longest_bonus_days, shortest_bonus_days,
}

pub type Refusal =
  | period_ends_before_it_starts(Date)
  | period_starts_after_last_day(Date)
  | period_starts_before_birth(Date)
  | not_employed_on_last_day
  | last_day_too_late
  | week_ends_after_last_day(Date)
  | weeks_overlap(Date, Date)
  | leave_ends_before_it_starts(Date)
  | payslip_ends_before_it_starts(Date)
  | payslips_overlap(Date, Date)
  | no_earning_days
  | too_few_payslip_days
  | bonus_ends_before_it_starts(Date)
  | bonus_too_short(Date)
  | bonus_too_long(Date)
  | too_few_bonus_days
  | weeks_and_payslips
  | several_salaries
  | no_pay
  | only_leave_weeks
  | no_working_weeks
  | repeated_band(Int)
  | too_large

Refusal is Shown {
  fn text(self) -> Text {
    match self {
      :period_ends_before_it_starts(from) => "the period from {from} ends before it starts"
      :period_starts_after_last_day(from) => "the period from {from} starts after the last day"
      :period_starts_before_birth(from) => "the period from {from} starts before the date of birth"
      :not_employed_on_last_day => "no employment period includes the last day"
      :last_day_too_late => "the last day must be before 9999-12-31"
      :week_ends_after_last_day(ending) => "the pay week ending {ending} runs past the last day"
      :weeks_overlap(earlier, later) => "the pay weeks ending {earlier} and {later} overlap"
      :leave_ends_before_it_starts(from) => "the leave from {from} ends before it starts"
      :payslip_ends_before_it_starts(from) => "the payslip from {from} ends before it starts"
      :payslips_overlap(earlier, later) => "the payslips from {earlier} and {later} overlap"
      :no_earning_days => "no payslip has an earning day, so supply payslips that were worked"
      :too_few_payslip_days =>
        "the payslips have under {fewest_payslip_earning_days} earning days between them, "
          + "so supply earlier payslips too"
      :bonus_ends_before_it_starts(from) => "the bonus from {from} ends before it starts"
      :bonus_too_short(from) =>
        "the bonus from {from} covers under {shortest_bonus_days} days, so put it in variable pay"
      :bonus_too_long(from) => "the bonus from {from} covers over {longest_bonus_days} days, "
        + "so enter a year's share of it over the dates of the other bonuses"
      :too_few_bonus_days =>
        "the bonuses have under {fewest_bonus_earning_days} earning days between them, "
          + "so supply earlier bonuses too, or leave them out"
      :weeks_and_payslips => "both pay weeks and payslips were supplied, so give just one kind"
      :several_salaries => "more than one salary is above zero, so give just one of them"
      :no_pay => "no pay was supplied, so give a salary above zero or some pay weeks or payslips"
      :only_leave_weeks => "every pay week is leave, so supply earlier weeks that were worked"
      :no_working_weeks => "every pay week is leave or has no job, so supply weeks that were worked"
      :repeated_band(age) => "two age bands start at {age}"
      :too_large => "a figure is too large to calculate exactly"
    }
  }
}
