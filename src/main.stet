// The command, which reads a brief and prints its plan.
import cli
import io
import system
import ./brief { Brief }
import ../fair_hours
import ./report

// Places a conference's sessions in its speakers' waking hours, and shares the awkward times among
// regions. Exits with 1 if a session is left out, and with 2 if the brief is refused.
data Options {
  file: cli.FileOrDash,  // the committee's brief, in JSON, or - for standard input
  json: Bool,  // print the plan as JSON
  effort: Size = fair_hours.default_effort,  // how hard to search for a better program
}

Options is cli.Cli { file as "BRIEF" }

fn complain(exit_code: u8, message: Str) -> u8 {
  // `unquoted_line` escapes every control character but the tab.
  line = system.unquoted_line(message.replace("\t", `\x09`))
  io.report(exit_code, "fair-hours: {line}")
}

fn main() -> u8 {
  options = cli.read<Options>("fair-hours") catch e { return cli.report(e) }
  source = io.reader_or_stdin(options.file.path()).read_all() catch e { return complain(2, "{e}") }
  given = Brief.from_json(source) catch e { return complain(2, "{e}") }
  plan = fair_hours.plan(given, options.effort) catch e { return complain(2, "{e}") }

  output = if options.json { report.as_json(plan) } else { report.as_text(plan) }
  io.with_stdout(add => add(output)) catch e { return complain(3, "the output is incomplete: {e}") }

  if plan.unplaced.is_empty() { 0 } else { 1 }
}
