// The command that drives the library. It exits with 1 if the case is refused, 2 if the command
// line or the file can't be used, and 3 if the output was lost.
import cli
import io
import json
import system
import ../severance { Case, Offer }
import ../statement

// Calculates a severance offer from a case in JSON. With no FILE, reads standard input.
data Options {
  file: cli.FileOrDash?,
  as_json: Bool,  // print every figure as JSON, in place of the statement
}

Options is cli.Cli { file as "FILE", as_json as "--json" }

fn report(exit_code: u8, message: Str) -> u8 {
  io.report(exit_code, "severance: {system.unquoted_line(message)}")
}

// The case's offer, and what to print for it.
fn describe(case: Case, as_json: Bool) -> (Offer, Text) {
  if not as_json { return statement.calculate_and_explain(case) }
  offer = severance.calculate(case)
  text = json.pretty(json.encode(offer)) + "\n"
  (offer, text)
}

// The officer has to know before the offer is made, even if the output goes to a file.
fn over_limit_warning(offer: Offer) -> Text? {
  excess = try offer.over_limit
  "the package is {excess.text().with_commas()} over its limit, to meet the statutory formula"
}

fn main() -> u8 {
  options = cli.read<Options>("severance") catch e { return cli.report(e) }
  source = io.reader_or_stdin(options.file?.path()).read_all() catch e { return report(2, "{e}") }
  case = severance.read_case(source) catch e { return report(1, "{e}") }
  (offer, output) = describe(case, options.as_json) catch e { return report(1, "{e}") }
  io.with_stdout(add => add(output)) catch e { return report(3, "the output is incomplete: {e}") }

  if over_limit_warning(offer) is some(message) { report(0, message) } else { 0 }
}
