#!/bin/sh
# Runs the longest career that the calendar allows, with a payslip, leave and a bonus for every
# month of it. Each bonus runs for a year and a day, so it overlaps those around it.
set -eu

# The first argument is the day of each month through which the employee was on leave.
payroll() {
  awk -v leave_through="$1" 'BEGIN {
    printf "{\"employee\": {\"born\": \"0000-01-01\", \"last_day\": \"9999-01-27\", \"periods\": ["
    for (year = 9998; year >= 0; year--) for (month = 1; month <= 12; month++) {
      printf "{\"from\": \"%04d-%02d-01\", \"to\": \"%04d-%02d-20\"},\n", year, month, year, month
    }
    printf "{\"from\": \"9998-12-31\"}], \"pay\": {\"payslips\": ["
    for (year = 9998; year >= 0; year--) for (month = 1; month <= 12; month++) {
      printf "{\"from\": \"%04d-%02d-01\", \"to\": \"%04d-%02d-28\", \"variable\": 100},\n",
        year, month, year, month
    }
    printf "{\"from\": \"9998-12-31\", \"to\": \"9999-12-31\", \"variable\": 280}], \"leave\": ["
    for (year = 9998; year >= 0; year--) for (month = 1; month <= 12; month++) {
      printf "{\"from\": \"%04d-%02d-01\", \"to\": \"%04d-%02d-%02d\"},\n",
        year, month, year, month, leave_through
    }
    printf "{\"from\": \"9999-01-28\", \"to\": \"9999-12-31\"}], \"bonuses\": ["
    for (year = 9998; year >= 0; year--) for (month = 1; month <= 12; month++) {
      printf "{\"from\": \"%04d-%02d-01\", \"to\": \"%04d-%02d-01\", \"amount\": 10},\n",
        year, month, year + 1, month
    }
    printf "{\"from\": \"9998-12-31\", \"to\": \"9999-12-31\", \"amount\": 28}]}},"
    printf "\"statutory\": {\"averaging_weeks\": 1000000, \"severance\": {\"bands\": []},"
    printf "\"notice\": {\"min_weeks\": 1}}, \"tax\": {\"exempt_limit\": 0}}"
  }' > case.json
}

# Each of the 119,988 months has ten earning days, and the last job has 28 more. Each of those
# earned 10.00 of variable pay and 1.00 of bonus.
payroll 10
"$PROGRAM" case.json > out
grep -q '^    Leave left out  *1,199,880 days$' out
grep -q '^    Supplied: only 1,199,908 of 7,000,000 earning days$' out
grep -q '^  Average bonus, 1,199,908.00 x 7 / 1,199,908 days  *7.00$' out
grep -q '^Package  *77.00$' out
"$PROGRAM" --json case.json > out
grep -qF '"taxable": 77.00' out

# Now only the last 28 days earn, and just 13 of the bonuses reach them.
payroll 20
"$PROGRAM" case.json > out
[ "$(grep -c '^    Payslip .* left out$' out)" = 119988 ]
grep -q '^  Average variable pay, 280.00 x 7 / 28 days  *70.00$' out
[ "$(grep -c '^    Bonus .* left out$' out)" = 119976 ]
grep -q '^  Average bonus, 148.00 x 7 / 28 days  *37.00$' out
