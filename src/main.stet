import cli
import io
import system
import ./cores
import ./report
import ./sheet

// Checks each core's sun-compass azimuth against its magnetic one.
data Options { sheet: cli.File }

Options is cli.Cli { sheet as "SHEET" }

table Outcome  | exit_code: u8 {
  all_accepted | 0
  needs_work   | 1
  no_report    | 2
}

fn main() -> u8 {
  options = cli.read<Options>("orient") catch e { return cli.report(e) }
  outcome = run(options) catch e {
    complain("orient: {e}")
    return Outcome.no_report.exit_code
  }

  outcome.exit_code
}

fn run(options: Options) -> Outcome {
  path = options.sheet.path()
  check(path, io.read_text(path))
}

fn check(path: Path, text: Str) -> Outcome {
  parsed = sheet.parse(text) catch invalid {
    for mistake in invalid.mistakes {
      line = if mistake.line is some(number) { ":{number}" } else { "" }
      complain("{path}{line}: {mistake.message}")
    }

    return :no_report
  }

  findings = parsed.cores.map(core => cores.assess(parsed.site, core))
  io.write_stdout(report.render(parsed.site, findings))

  is_done = not findings.is_empty() and findings.all(finding => finding.verdict is :accepted(_))
  if is_done { :all_accepted } else { :needs_work }
}

// Prints one line on standard error, with any control characters escaped.
fn complain(message: Str) { Log.line(system.unquoted_line(message)) }
