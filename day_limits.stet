// How many days payslips and bonuses must have. The checks and their refusals both use these. The
// claims have their own figures, so a slip here fails a proof.

// Less than a week would be multiplied up to more than was ever paid.
internal const fewest_payslip_earning_days = 7

// A short range would turn one payment into a high rate for every week.
internal const shortest_bonus_days = 84  // 12 weeks

// A long one would spread the other bonuses thinly over its years.
internal const longest_bonus_days = 371  // 53 weeks

// However long the ranges are, a few earning days would still give a high rate.
internal const fewest_bonus_earning_days = 28  // 4 weeks
