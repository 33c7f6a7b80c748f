must only panic explicitly

import cli
import io
import system
import ./cores
import ./editing
import ./report
import ./sheet

// Opens a site's orientation sheet in your editor, and then checks each core's sun-compass azimuth
// against its magnetic one.
data Options {
  sheet: cli.File,
  no_edit: Bool,  // check the sheet as it is
}

Options is cli.Cli { sheet as "SHEET" }

table Outcome  | exit_code: u8 {
  all_accepted | 0
  needs_work   | 1
  no_report    | 2
}

fn main() -> u8 {
  options = cli.read<Options>("orient") catch e { return cli.report(e) }
  outcome = run(options) catch e {
    match e {
      editing.NotSaved(failure) => complain("orient: {failure.message}")
      io.Error(failure) => complain("orient: {failure}")
    }

    return Outcome.no_report.exit_code
  }

  outcome.exit_code
}

fn run(options: Options) -> Outcome {
  path = options.sheet.path()
  text = if options.no_edit { io.read_text(path) } else { editing.edit_sheet(path) }
  check(path, text)
}

fn check(path: Path, text: Str) -> Outcome {
  parsed = sheet.parse(text) catch invalid {
    for mistake in invalid.mistakes {
      line = if mistake.line is some(number) { ":{number}" } else { "" }
      complain("{path}{line}: {mistake.message}")
    }

    return :no_report
  }

  findings = parsed.cores.map(core => cores.assess(parsed.site, core))
  io.write_stdout(report.render(parsed.site, findings))

  is_done = not findings.is_empty() and findings.all(finding => finding.verdict is :accepted(_))
  if is_done { :all_accepted } else { :needs_work }
}

// Prints one line on standard error, with any control characters escaped.
fn complain(message: Str) { Log.line(system.unquoted_line(message)) }
