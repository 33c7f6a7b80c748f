must only panic explicitly

import cli
import io
import system
import ./cores
import ./editing
import ./report
import ./sheet

// Opens a site's orientation sheet in your editor, and then checks each core's sun-compass azimuth
// against its magnetic one.
data Options {
  sheet: cli.File,
  no_edit: Bool,  // check the sheet as it is
}

Options is cli.Cli { sheet as "SHEET" }

table Outcome  | exit_code: u8 {
  all_accepted | 0
  needs_work   | 1
  no_report    | 2
}

// Nothing is written except through `edit_sheet`, whose claims say what it may write.
claim never uses files except [files.read, editing.edit_sheet]

fn main() -> u8 {
  claim run called or cli.read failed _
  claim before run(given) { last cli.read<Options> returned parsed and parsed == given }
  claim after run(_) failed _ { complain called }
  claim if check returned :all_accepted { result == 0 }
  claim if check returned :needs_work { result == 1 }
  claim if check returned :no_report or run failed _ { result == 2 }

  // A script that trusts 0 never takes an unchecked sheet for a good one. --help exits with 0 too.
  claim if result == 0 { check returned :all_accepted or cli.read failed _ }

  options = cli.read<Options>("orient") catch e { return cli.report(e) }
  outcome = run(options) catch e {
    match e {
      editing.NotSaved(failure) => complain("orient: {failure.message}")
      io.Error(failure) => complain("orient: {failure}")
    }

    return Outcome.no_report.exit_code
  }

  outcome.exit_code
}

fn run(options: Options) -> Outcome {
  // The outcome is that of checking the sheet that was named, as it was read or as it was edited.
  claim before check(_, text) {
    if options.no_edit {
      any io.read_text(from, _) returned contents {
        from == options.sheet.path() and contents == text
      }
    } else {
      any editing.edit_sheet(from) returned edited {
        from == options.sheet.path() and edited == text
      }
    }
  }

  claim if succeeds {
    check.calls.size == 1 and last check returned outcome and outcome == result
  }

  claim if options.no_edit { editing.edit_sheet never called }

  path = options.sheet.path()
  text = if options.no_edit { io.read_text(path) } else { editing.edit_sheet(path) }
  check(path, text)
}

fn check(path: Path, text: Str) -> Outcome {
  // Every core is assessed and reported, in the sheet's order.
  claim if sheet.parse(text) returns parsed {
    findings = parsed.cores.map(core => cores.assess(parsed.site, core))
    if succeeds {
      io.printed() == report.render(parsed.site, findings).bytes
        and result != :no_report
        and (result == :all_accepted)
          == (findings.size > 0 and every finding in findings { finding.verdict is :accepted(_) })
    } else {
      io.write_stdout failed _
    }
  }

  // A sheet with mistakes gets no report, and each mistake is pointed out.
  claim if sheet.parse(text) fails invalid {
    succeeds
      and result == :no_report
      and io.printed() == []
      and every mistake in invalid.mistakes { complain(mistake_text(path, mistake)) called }
  }

  parsed = sheet.parse(text) catch invalid {
    for mistake in invalid.mistakes { complain(mistake_text(path, mistake)) }
    return :no_report
  }

  findings = parsed.cores.map(core => cores.assess(parsed.site, core))
  io.write_stdout(report.render(parsed.site, findings))

  is_done = not findings.is_empty() and findings.all(finding => finding.verdict is :accepted(_))
  if is_done { :all_accepted } else { :needs_work }
}

fn mistake_text(path: Path, mistake: sheet.Mistake) -> Text {
  line = if mistake.line is some(number) { ":{number}" } else { "" }
  "{path}{line}: {mistake.message}"
}

// Prints one line on standard error, with any control characters escaped.
fn complain(message: Str) {
  claim Log.line.calls.size == 1 and Log.line(system.unquoted_line(message)) called

  Log.line(system.unquoted_line(message))
}
