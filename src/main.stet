// The command that drives the library. It exits with 1 if the case is refused, 2 if the command
// line or the file can't be used, and 3 if the output was lost.
import cli
import io
import json
import system
import ../severance { Case }
import ../statement

// Calculates a severance offer from a case in JSON. With no FILE, reads standard input.
data Options {
  file: cli.FileOrDash?,
  as_json: Bool,  // print every figure as JSON, in place of the statement
}

Options is cli.Cli { file as "FILE", as_json as "--json" }

fn report(exit_code: u8, message: Str) -> u8 {
  io.report(exit_code, "severance: {system.unquoted_line(message)}")
}

fn describe(case: Case, as_json: Bool) -> Text {
  if as_json {
    json.pretty(json.encode(severance.calculate(case))) + "\n"
  } else {
    statement.explain(case)
  }
}

// The officer has to know before the offer is made, even if the output goes to a file.
fn over_limit_warning(case: Case) -> Text? {
  if case.package_limit is none { return none }
  excess = try severance.calculate(case).over_limit
  "the package is {excess.text().with_commas()} over its limit, to meet the statutory formula"
}

fn main() -> u8 {
  options = cli.read<Options>("severance") catch e { return cli.report(e) }
  source = io.reader_or_stdin(options.file?.path()).read_all() catch e { return report(2, "{e}") }
  case = severance.read_case(source) catch e { return report(1, "{e}") }
  output = describe(case, options.as_json) catch e { return report(1, "{e}") }
  warning = over_limit_warning(case) catch e { return report(1, "{e}") }
  io.with_stdout(add => add(output)) catch e { return report(3, "the output is incomplete: {e}") }

  if warning is some(message) { report(0, message) } else { 0 }
}
