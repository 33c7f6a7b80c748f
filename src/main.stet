must only panic explicitly

import cli
import io
import ./cores
import ./editing
import ./lab
import ./listing
import ./loading
import ./messages { complain }
import ./repeats { Source }
import ./report
import ./rounding { Decimals }
import ./sheet

// Opens a site's orientation sheet in your editor, and then checks each core's sun-compass azimuth
// against its magnetic one.
data CommandLine {
  sheet: cli.File,
  more_sheets: List<cli.File>,  // only with --lab
  options: Options,
}
  where options.lab or options.decimals is none, "--decimals needs --lab",
    options.lab or more_sheets.is_empty(), "too many arguments for SHEET: expected 1"

CommandLine is cli.Cli { sheet as "SHEET", more_sheets as "MORE" }

// These are a record of their own so that `report_usage` can read them without a sheet.
data Options {
  no_edit: Bool,        // check the sheet as it is
  lab: Bool,            // print each core's azimuth and plunge as CSV, and edit nothing
  decimals: Decimals?,  // with --lab, round the angles to 0, 1 or 2 decimals (default: 2)
}

Options is cli.Cli { decimals as "--decimals N" }

table Outcome | exit_code: u8 {
  all_good    | 0
  needs_work  | 1
  no_result   | 2  // there's no report or list, or it couldn't be printed
}

// Nothing is written except through `edit_sheet`, whose claims say what it may write.
claim never uses files except [files.read, editing.edit_sheet]

fn main() -> u8 {
  claim run called or cli.read failed _
  claim before run(given) {
    last cli.read<CommandLine> returned parsed and parsed == given
  }

  claim after run(_) failed _ { complain called }
  claim if check returned :all_good or list_for_lab returned :all_good { result == 0 }
  claim if check returned :needs_work or list_for_lab returned :needs_work { result == 1 }
  claim if check returned :no_result or list_for_lab returned :no_result or run failed _ {
    result == 2
  }

  // A script that trusts 0 never takes an unchecked sheet for a good one. --help exits with 0 too.
  claim if result == 0 {
    check returned :all_good or list_for_lab returned :all_good or cli.read failed _
  }

  command = cli.read<CommandLine>("orient", reject_repeats: true) catch e { return report_usage(e) }
  outcome = run(command) catch e {
    match e {
      editing.NotSaved(failure) => complain("orient: {failure.message}")
      io.Error(failure) => complain("orient: {failure}")
    }

    return Outcome.no_result.exit_code
  }

  outcome.exit_code
}

// cli counts the sheets before it reads any option's value. But if N is forgotten, the sheet is
// only missing because --decimals took it, so a wrong value is reported first.
fn report_usage(failure: cli.Error) -> u8 {
  if failure.reason is :too_few {
    words = Env.args()
    _ = cli.parse<Options>("orient", words.map(word => word[..])) catch e { return cli.report(e) }
  }

  cli.report(failure)
}

fn run(command: CommandLine) -> Outcome {
  // The outcome is that of checking the sheet that was named, as it was read or as it was edited.
  claim before check(_, text) {
    if command.options.no_edit {
      any io.read_text(from, _) returned contents {
        from == command.sheet.path() and contents == text
      }
    } else {
      any editing.edit_sheet(from) returned edited {
        from == command.sheet.path() and edited == text
      }
    }
  }

  claim if succeeds and not command.options.lab {
    check.calls.size == 1 and last check returned outcome and outcome == result
  }

  // With --lab, it's that of listing all of the sheets that were named, in order.
  claim before list_for_lab(files, _) {
    command.options.lab and identical(files, [command.sheet] + command.more_sheets)
  }

  // The list has the decimals that were asked for, or else two.
  claim before list_for_lab(_, decimals) { decimals == (command.options.decimals else 2) }

  claim if succeeds and command.options.lab {
    check never called
      and list_for_lab.calls.size == 1
      and last list_for_lab returned outcome
      and outcome == result
  }

  claim if command.options.no_edit or command.options.lab { editing.edit_sheet never called }

  options = command.options
  if options.lab {
    return list_for_lab([command.sheet] + command.more_sheets, options.decimals else 2)
  }

  path = command.sheet.path()
  text = if options.no_edit { io.read_text(path) } else { editing.edit_sheet(path) }
  check(path, text)
}

fn check(path: Path, text: Str) -> Outcome {
  // Every core is assessed and reported, in the sheet's order.
  claim if sheet.parse(text) returns parsed {
    findings = parsed.cores.map(core => cores.assess(parsed.site, core))
    if succeeds {
      io.printed() == report.render(parsed.site, findings).bytes
        and result != :no_result
        and (result == :all_good)
          == (findings.size > 0 and every finding in findings { finding.verdict is :accepted(_) })
    } else {
      io.write_stdout failed _
    }
  }

  // A sheet with mistakes gets no report, and `parse_sheet` points each of them out.
  claim loading.parse_sheet(path.display(), text) called
  claim if sheet.parse(text) fails _ { succeeds and result == :no_result and io.printed() == [] }

  // Mistakes name the sheet as the messages about opening and saving it do, with no /./ in it.
  parsed = loading.parse_sheet(path.display(), text) else return :no_result
  findings = cores.assess_all(parsed.site, parsed.cores)
  io.write_stdout(report.render(parsed.site, findings))

  is_done = not findings.is_empty() and findings.all(finding => finding.verdict is :accepted(_))
  if is_done { :all_good } else { :needs_work }
}

fn list_for_lab(files: [cli.File], decimals: Decimals) -> Outcome {
  // There's a list exactly when these sheets were loaded, and it's of them.
  claim before loading.read_sheets(given) { identical(given, files) }
  claim print_list called or loading.read_sheets returned none
  claim before print_list(sources, _) {
    last loading.read_sheets returned found and identical(found, some(sources))
  }

  claim before print_list(_, given) { given == decimals }
  claim if print_list never called { succeeds and result == :no_result and io.printed() == [] }
  claim if print_list called and succeeds {
    print_list.calls.size == 1 and last print_list returned outcome and outcome == result
  }

  sources = loading.read_sheets(files) else return :no_result
  print_list(sources, decimals)
}

fn print_list(sources: [Source], decimals: Decimals) -> Outcome {
  // Each sheet's rows come from that sheet alone.
  claim if sources.map(section_of) returns expected {
    if succeeds {
      io.printed() == listing.render(expected, decimals)
        and result == if listing.is_complete(expected) { :all_good } else { :needs_work }
    } else {
      io.write_stdout failed _
    }
  }

  sections = sources.map(section_of)
  io.write_stdout(listing.render(sections, decimals))
  if listing.is_complete(sections) { :all_good } else { :needs_work }
}

fn section_of(source: Source) -> listing.Section {
  claim result.path == source.path and result.rows == lab.rows(source.sheet)

  listing.Section { path: source.path, rows: lab.rows(source.sheet) }
}
