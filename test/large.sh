#!/bin/sh
# Runs the longest career that the calendar allows, with a period and pay for most weeks of it
# and a band for every age.
set -eu

awk 'BEGIN {
  printf "{\"employee\": {\"born\": \"0000-01-01\", \"last_day\": \"9998-12-31\", \"periods\": ["
  for (year = 9998; year >= 0; year--) for (month = 1; month <= 12; month++) {
    printf "{\"from\": \"%04d-%02d-01\", \"to\": \"%04d-12-31\"},\n", year, month, year
  }
  printf "{\"from\": \"9998-01-01\"}], \"pay\": {\"weeks\": ["
  for (year = 9998; year >= 0; year--) for (month = 1; month <= 12; month++) {
    printf "{\"ending\": \"%04d-%02d-07\", \"variable\": 100},\n", year, month
    printf "{\"ending\": \"%04d-%02d-14\", \"is_leave\": true},\n", year, month
    printf "{\"ending\": \"%04d-%02d-21\", \"variable\": 300},\n", year, month
  }
  printf "{\"ending\": \"9998-12-28\", \"variable\": 200}]}},"
  printf "\"statutory\": {\"averaging_weeks\": 1000000, \"severance\": {\"bands\": ["
  for (age = 1; age <= 9998; age++) printf "{\"from_age\": %d, \"weeks\": %d},\n", age, age % 2
  printf "{\"from_age\": 0, \"weeks\": 1}]}}, \"tax\": {\"exempt_limit\": 30000}}"
}' > case.json

# The 4,999 odd ages and age 0 each earn a week, at 200.
"$PROGRAM" case.json > out
grep -q '^Package  *1,000,000.00$' out
"$PROGRAM" --json case.json > out
grep -qF '"taxable": 970000.00' out

# The 119,988 marked weeks leave 2,812,144 of the 3,652,060 days, and between them these bonuses
# paid 1.00 for each. They raise the employer's severance to 9,999 weeks at 207, which the limit
# brings down.
employer='"employer": {"averaging_weeks": 1, "severance": {"bands": [{"from_age": 0, "weeks": 1}]}}'
sed "s/\"tax\":/$employer, \"package_limit\": 2000000, &/" case.json | awk '{
  at = index($0, "\"weeks\": [")
  if (at == 0) { print; next }
  printf "%s\"bonuses\": [", substr($0, 1, at - 1)
  for (year = 9998; year >= 0; year--) {
    printf "{\"from\": \"%04d-01-01\", \"to\": \"%04d-12-31\", \"amount\": 281},\n", year, year
  }
  print "{\"from\": \"9998-01-01\", \"to\": \"9998-12-31\", \"amount\": 2425}], " substr($0, at)
}' > limited.json
"$PROGRAM" limited.json > out
grep -q '^  Average bonus, 2,812,144.00 x 7 / 2,812,144 days  *7.00$' out
grep -q '^    Less, for the package limit of 2,000,000.00  *-69,793.00$' out
grep -q '^Package  *2,000,000.00$' out

# The same years, with one day's job in each month and pay for most weeks.
awk 'BEGIN {
  printf "{\"employee\": {\"born\": \"0000-01-01\", \"last_day\": \"9998-12-31\", \"periods\": ["
  for (year = 9998; year >= 0; year--) for (month = 1; month <= 12; month++) {
    printf "{\"from\": \"%04d-%02d-01\", \"to\": \"%04d-%02d-01\"},\n", year, month, year, month
  }
  printf "{\"from\": \"9998-12-31\"}], \"pay\": {\"weeks\": ["
  for (year = 9998; year >= 0; year--) for (month = 1; month <= 12; month++) {
    printf "{\"ending\": \"%04d-%02d-07\", \"variable\": 100},\n", year, month
    printf "{\"ending\": \"%04d-%02d-14\"},\n", year, month
    printf "{\"ending\": \"%04d-%02d-21\", \"variable\": 900},\n", year, month
  }
  printf "{\"ending\": \"9998-12-31\", \"variable\": 100}]}},"
  printf "\"statutory\": {\"averaging_weeks\": 1000000, \"severance\": {\"bands\": []},"
  printf "\"notice\": {\"min_weeks\": 1}}, \"tax\": {\"exempt_limit\": 0}}"
}' > case.json

# Each of the 119,988 months has a day that's left out, a working week and two weeks with no job.
"$PROGRAM" case.json > out
grep -q '^  Left out: employment through 9998-12-01  *119,988 days$' out
[ "$(grep -c '^    No job in the week' out)" = 239976 ]
grep -q '^Package  *100.00$' out
