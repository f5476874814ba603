// These tests run the real main on a simulated machine.
import server/scenarios { CommandResult, run_command, start_command }

const example: Str = embed "../examples/redundancy.json"
const example_statement: Str = embed "../examples/redundancy.txt"

// Each NAME.json is a case. Unless it's refused, NAME.txt is its statement, or NAME.offer.json is
// what --json prints for it.
const case_files = embed "cases/"

fn case_file(name: Str) -> Text {
  (_, bytes) = case_files.first_where(((path, _)) => path == name) else panic("the file is there")
  bytes.utf8_lossy()
}

fn with_tool(scene: fn()) {
  scenarios.run(main, autostart: false, files: [("case.json", example)], scene)
}

test "the example is explained, from a file or standard input" with scenarios {
  with_tool(() => {
    expect run_command("case.json") == CommandResult { stdout: example_statement }
    expect run_command(each("", "-"), input: example) == CommandResult { stdout: example_statement }
  })
}

test "--json prints the offer's figures" with scenarios {
  with_tool(() => {
    result = run_command("case.json --json")
    offer = json.decode<severance.Offer>(result.stdout)
    expect offer == severance.calculate(severance.read_case(example))
    expect offer.lines.map(line => line.amount) == [32_786.25, 7371.52, 1217.78]
    expect (offer.total, offer.exempt, offer.taxable) == (41_375.55, 30_000, 11_375.55)
  })
}

fn expect_statement(name: Str) {
  with_tool(() => {
    expect run_command("", input: case_file("{name}.json"))
      == CommandResult { stdout: case_file("{name}.txt") }
  })
}

test "weeks with no job are listed, and aren't averaged" with scenarios {
  expect_statement(each("empty_weeks_in_break", "mixed_weeks"))
}

test "--json lists the weeks with no job" with scenarios {
  with_tool(() => {
    offer = json.parse(run_command("--json", input: case_file("mixed_weeks.json")).stdout)
    weeks = offer.at(each("statutory", "employer")).at("weeks_pay").at("weeks_without_job").items()
    expect weeks.map(week => week.at("ending").text()) == ["2006-12-24", "2026-12-06"]
  })
}

fn expect_refusal(name: Str, message: Str) {
  with_tool(() => {
    expect run_command(each("", "--json"), input: case_file("{name}.json"))
      == CommandResult { exit_code: 1, stderr: "severance: {message}\n" }
  })
}

test "a case whose weeks are all leave or have no job is refused" with scenarios {
  message = "every pay week is leave or has no job, so supply weeks that were worked"
  expect_refusal("no_week_worked", message)
}

test "a case whose weeks are all marked as leave or touched by it is refused" with scenarios {
  message = "every pay week is leave, so supply earlier weeks that were worked"
  expect_refusal("leave_in_every_week", message)
}

test "a case with no pay is refused" with scenarios {
  message = "no pay was supplied, so give a salary above zero or some pay weeks or payslips"
  expect_refusal(each("no_pay", "zero_salary"), message)
}

test "a working week that paid nothing is accepted" with scenarios {
  expect_statement("unpaid_week")
}

test "employment before a break that's too long is reported as left out" with scenarios {
  expect_statement(each("weekend_move", "several_jobs_left_out"))
}

test "--json has the employment that was left out, if there is any" with scenarios {
  with_tool(() => {
    offer = json.parse(run_command("--json", input: case_file("weekend_move.json")).stdout)
    expect offer.at("statutory").at("service").at("left_out").opt_text() is none
    left_out = offer.at("employer").at("service").at("left_out")
    expect left_out.at("through").text() == "2025-06-27"
    expect (left_out.at("days_employed").int(), left_out.at("break_days").int()) == (7481, 2)
  })
}

test "each line of ages has the day on which the first of its years began" with scenarios {
  expect_statement("two_rates")
}

test "a career that ends on the eve of a leap day is paid once at each age" with scenarios {
  expect_statement("eve_of_leap_day")
}

test "a leap day can repeat an age across a break that doesn't count" with scenarios {
  expect_statement("leap_day_across_break")
}

test "years below every band, a cap, surplus notice and no exempt item are shown" with scenarios {
  expect_statement("capped_young_part_timer")
}

test "payslips are averaged over their latest earning days" with scenarios {
  expect_statement("payslips_with_leave")
}

test "payslips that overlap are refused" with scenarios {
  expect_refusal("payslips_overlap", "the payslips from 2026-11-01 and 2026-12-01 overlap")
}

test "payslips with no earning day are refused, even with a salary" with scenarios {
  message = "no payslip has an earning day, so supply payslips that were worked"
  expect_refusal("no_payslip_worked", message)
}

test "payslips with under 7 earning days are refused, even with a salary" with scenarios {
  message = "the payslips have under 7 earning days between them, so supply earlier payslips too"
  expect_refusal("few_payslip_days", message)
}

test "a payslip that ends before it starts is refused" with scenarios {
  with_tool(() => {
    input = case_file("payslips_with_leave.json").replace("2026-09-30", "2026-08-31")
    expect run_command("", input: input).stderr
      == "severance: the payslip from 2026-09-01 ends before it starts\n"
  })
}

test "bonuses are spread over their earning days, unless the formula ignores them" with scenarios {
  expect_statement(each("monthly_payroll", "overlapping_bonuses", "weeks_with_leave_and_bonus"))
}

test "the days of a week that's marked as leave aren't earning days" with scenarios {
  expect_statement("marked_weeks_and_bonus")
}

test "payslips and bonuses with no earning day are listed as left out" with scenarios {
  expect_statement("payslips_left_out")
}

test "a short bonus is refused, even by a formula that ignores bonuses" with scenarios {
  message = "the bonus from 2026-10-10 covers under 84 days, so put it in variable pay"
  expect_refusal("short_bonus", message)
}

test "a bonus for over 371 days is refused" with scenarios {
  message = "the bonus from 2016-06-01 covers over 371 days, "
    + "so enter a year's share of it over the dates of the other bonuses"
  expect_refusal("long_bonus", message)
}

test "bonuses with 1 to 27 earning days are refused" with scenarios {
  message = "the bonuses have under 28 earning days between them, "
    + "so supply earlier bonuses too, or leave them out"
  expect_refusal("few_bonus_days", message)
}

test "someone hired too lately for their bonus to have 28 earning days is refused" with scenarios {
  message = "the bonuses have under 28 earning days between them, "
    + "so supply earlier bonuses too, or leave them out"
  expect_refusal("late_hire_with_bonus", message)
}

test "7 earning days are enough for payslips, and 28 for bonuses" with scenarios {
  expect_statement("just_enough_days")
}

test "--json has the figures for the salary, payslips and bonuses" with scenarios {
  with_tool(() => {
    offer = json.parse(run_command("--json", input: case_file("monthly_payroll.json")).stdout)
    weekly = offer.at("employer").at("weeks_pay")
    expect weekly.at("salary").json() == "788.47"
    expect weekly.at("variable").at("per_week").json() == "620.97"

    payslips = weekly.at("payslips")
    expect ["leave_days", "days_wanted", "days_taken", "total", "per_week"].map(
      name => payslips.at(name).json()
    ) == ["14", "182", "139", "12330.50", "620.97"]
    november = payslips.at("shares").item(3)
    expect ["earning_days", "leave_days", "days_taken", "amount"].map(
      name => november.at(name).json()
    ) == ["16", "14", "16", "1400.00"]

    bonuses = weekly.at("bonuses")
    expect ["total", "earning_days", "per_week"].map(name => bonuses.at(name).json())
      == ["5200.00", "351", "103.71"]
    expect bonuses.at("entries").item(0).at("is_counted").bool()
    expect offer.at("statutory").at("weeks_pay").at("bonuses").opt_text() is none
  })
}

test "--json prints a whole offer from payslips, leave and a bonus" with scenarios {
  with_tool(() => {
    expect run_command("--json", input: case_file("payslips_and_bonus.json"))
      == CommandResult { stdout: case_file("payslips_and_bonus.offer.json") }
  })
}

test "--json prints a whole offer from pay weeks, and warns that it's over its limit"
    with scenarios {
  with_tool(() => {
    expect run_command("--json", input: case_file("marked_week_over_limit.json")) == CommandResult {
      stdout: case_file("marked_week_over_limit.offer.json"),
      stderr: "severance: the package is 150.02 over its limit, to meet the statutory formula\n",
    }
  })
}

test "--json counts the weeks of leave, if ranges of leave were given" with scenarios {
  with_tool(() => {
    input = case_file("weeks_with_leave_and_bonus.json")
    offer = json.parse(run_command("--json", input: input).stdout)
    expect offer.at("statutory").at("weeks_pay").at("leave_weeks").int() == 3
  })
}

test "--json omits leave_weeks, payslips, bonuses and reduction where they don't apply"
    with scenarios {
  with_tool(() => {
    plain = run_command("case.json --json").stdout
    expect not ["leave_weeks", "payslips", "bonuses", "reduction"].any(name => plain.contains(name))
  })
}

fn example_within(limit: Str) -> Text {
  example.replace(`"tax":`, `"package_limit": ` + limit + `, "tax":`)
}

// The formulas' working is the same as with no limit, so only the offer's lines are given.
fn expect_offer_within(limit: Str, offer: Str) {
  (working, _) = example_statement.cut_text("OFFER\n")
  with_tool(() => {
    expect run_command("", input: example_within(limit))
      == CommandResult { stdout: "{working}OFFER\n{offer}\n" }
  })
}

test "a package that's over its limit loses severance first" with scenarios {
  offer = """
      Severance, by the employer's formula                  32,786.25
        Less, for the package limit of 40,000.00            -1,375.55
      Notice pay, by the statutory formula                   7,371.52
      Unused leave, by the employer's formula                1,217.78
    Package                                                 40,000.00
      Exempt: severance up to 30,000.00                     30,000.00
      Taxable                                               10,000.00
    """
  expect_offer_within("40000", offer)
}

test "severance that the limit took isn't counted as exempt" with scenarios {
  offer = """
      Severance, by the employer's formula                  32,786.25
        Less, for the package limit of 35,000.00            -6,375.55
      Notice pay, by the statutory formula                   7,371.52
      Unused leave, by the employer's formula                1,217.78
    Package                                                 35,000.00
      Exempt: severance up to 30,000.00                     26,410.70
      Taxable                                                8,589.30
    """
  expect_offer_within("35000", offer)
}

test "the limit may take a single cent, or all severance and some notice pay" with scenarios {
  expect_statement(each("limit_of_a_cent_less", "limit_reaches_notice"))
}

test "the limit may reduce all three items" with scenarios {
  expect_statement("limit_reaches_leave")
}

test "a package at or under its limit is printed as it is with none" with scenarios {
  with_tool(() => {
    args = each("", "--json")
    expect run_command(args, input: example_within(each("41375.55", "50000")))
      == run_command(args, input: example)
  })
}

test "a limit below the statutory package gives that package, with a warning" with scenarios {
  with_tool(() => {
    args = each("", "--json")
    expect run_command(args, input: example_within("18719.40")).stderr == ""

    result = run_command(args, input: example_within("10000"))
    expect result.exit_code == 0
    expect result.stdout.contains(if args == "" { " 18,719.40\n" } else { `"total": 18719.40` })
    expect result.stderr
      == "severance: the package is 8,719.40 over its limit, to meet the statutory formula\n"
  })
}

test "a statement ends by saying that its package is over the limit, reduced or not"
    with scenarios {
  with_tool(() => {
    (name, excess) = each(("over_limit", "1,000.00"), ("over_limit_by_a_cent", "0.01"))
    expect run_command("", input: case_file("{name}.json")) == CommandResult {
      stdout: case_file("{name}.txt"),
      stderr: "severance: the package is {excess} over its limit, to meet the statutory formula\n",
    }
  })
}

test "--json has the excess over the limit, only where there is one" with scenarios {
  with_tool(() => {
    offer = json.parse(run_command("--json", input: case_file("over_limit.json")).stdout)
    expect offer.at("over_limit").json() == "1000.00"

    within = each(example, example_within("18719.40"), example_within("50000"))
    expect not run_command("--json", input: within).stdout.contains("over_limit")
  })
}

test "a negative limit is refused" with scenarios {
  with_tool(() => {
    result = run_command("", input: case_file("limit_reaches_notice.json").replace("25000", "-1"))
    expect (result.exit_code, result.stdout) == (1, "")
    expect result.stderr.contains("package_limit")
  })
}

test "--json has what's paid for each item, and any reduction" with scenarios {
  with_tool(() => {
    offer = json.parse(run_command("--json", input: case_file("limit_reaches_notice.json")).stdout)
    lines = offer.at("lines").items().list()
    expect lines.map(line => line.at("amount").json()) == ["0.00", "23000.00", "2000.00"]
    expect lines[..2].map(line => line.at("reduction").json()) == ["8000.00", "1000.00"]
    expect lines[2].at("reduction").opt_text() is none
  })
}

// Runs the example with one mistake in it, and returns the message.
fn message_for(correct: Str, mistake: Str) -> Text {
  result = run_command("", input: example.replace(correct, mistake))
  expect (result.exit_code, result.stdout) == (1, "")
  expect run_command("--json", input: example.replace(correct, mistake)) == result
  result.stderr.trim_prefix("severance: ").trim()
}

test "a mistake in a case is named, and no offer is printed" with scenarios {
  with_tool(() => {
    expect message_for("2019-06-28", "2013-06-28")
      == "the period from 2014-03-03 ends before it starts"
    expect message_for("2026-11-29", "2026-11-28")
      == "the pay weeks ending 2026-11-22 and 2026-11-28 overlap"
    expect message_for("2019-07-01", "2029-07-01")
      == "the period from 2029-07-01 starts after the last day"
    expect message_for("2008-09-01", "1908-09-01")
      == "the period from 1908-09-01 starts before the date of birth"
    expect message_for(`"2019-07-01"`, `"2019-07-01", "to": "2026-12-30"`)
      == "no employment period includes the last day"
    expect message_for("2026-12-31", "9999-12-31") == "the last day must be before 9999-12-31"
    expect message_for("2026-12-27", "2027-01-03")
      == "the pay week ending 2027-01-03 runs past the last day"
    expect message_for(`"variable"`, `"is_leave": true, "variable"`)
      == "every pay week is leave, so supply earlier weeks that were worked"
    expect message_for("780", `780, "annual_salary": 40560`)
      == "more than one salary is above zero, so give just one of them"
    expect message_for("780", `780, "leave": [{"from": "2026-05-02", "to": "2026-05-01"}]`)
      == "the leave from 2026-05-02 ends before it starts"
    expect message_for("780", `780, "payslips": [{"from": "2026-05-01", "to": "2026-05-31"}]`)
      == "both pay weeks and payslips were supplied, so give just one kind"
    expect message_for(
      "780",
      `780, "bonuses": [{"from": "2026-05-02", "to": "2025-05-01", "amount": 1}]`,
    ) == "the bonus from 2026-05-02 ends before it starts"
    expect message_for(`"from_age": 22`, `"from_age": 41`) == "two age bands start at 41"

    too_large = "a figure is too large to calculate exactly"
    expect message_for("6.5", "900000000000000") == too_large
    expect message_for(`"weeks_per_year": 1`, `"weeks_per_year": 900000000000000`) == too_large

    expect message_for("max_years", "max_yaers").contains("max_yaers")
    expect message_for("780", each("-780", "780.001", "1e30"))
      .contains("employee.pay.weekly_salary")
    expect message_for("1980-06-15", "1980-02-30").contains("employee.born")
    expect message_for(`"averaging_weeks": 4`, `"averaging_weeks": 0`).contains("averaging_weeks")
    expect message_for("6.5", `6.5, "days_per_week": 0`).contains("employee.days_per_week")
    expect message_for(`"min_weeks": 1`, `"min_weeks": 13`).contains("min_weeks is above max_weeks")
  })
}

test "leave that ends before it starts is named ahead of payslips that overlap" with scenarios {
  expect_refusal("reversed_leave_and_overlap", "the leave from 2026-05-02 ends before it starts")
}

test "a missing file and a wrong option exit with 2" with scenarios {
  with_tool(() => {
    expect run_command("x")
      == CommandResult { exit_code: 2, stderr: "severance: \"x\": no such file or folder\n" }
    expect run_command("--wrong").exit_code == 2
    expect run_command("--help").stdout.contains("usage")
  })
}

test "a reader that goes away ends the tool with 141" with scenarios {
  with_tool(() => {
    process = start_command("case.json")
    process.close_output()
    expect process.wait_for_exit(1m) == 141
  })
}
