must only panic explicitly

import cli
import io
import ./angles { Decimals }
import ./cores
import ./editing
import ./lab
import ./listing
import ./messages { complain }
import ./repeats { Source }
import ./report
import ./sheet

// Opens a site's orientation sheet in your editor, and then checks each core's sun-compass azimuth
// against its magnetic one.
data CommandLine {
  sheet: cli.File,
  more_sheets: List<cli.File>,  // only with --lab
  options: Options,
}
  where options.lab or options.decimals is none, "--decimals needs --lab",
    options.lab or more_sheets.is_empty(), "too many arguments for SHEET: expected 1"

CommandLine is cli.Cli { sheet as "SHEET", more_sheets as "MORE" }

// These are a record of their own so that `report_usage` can read them without a sheet.
data Options {
  no_edit: Bool,        // check the sheet as it is
  lab: Bool,            // print each core's azimuth and plunge as CSV, and edit nothing
  decimals: Decimals?,  // with --lab, round the angles to 0, 1 or 2 decimals (default: 2)
}

Options is cli.Cli { decimals as "--decimals N" }

table Outcome | exit_code: u8 {
  all_good    | 0
  needs_work  | 1
  no_report   | 2
}

// Nothing is written except through `edit_sheet`, whose claims say what it may write.
claim never uses files except [files.read, editing.edit_sheet]

fn main() -> u8 {
  claim run called or cli.read failed _
  claim before run(given) {
    last cli.read<CommandLine> returned parsed and parsed == given
  }

  claim after run(_) failed _ { complain called }
  claim if check returned :all_good or list_for_lab returned :all_good { result == 0 }
  claim if check returned :needs_work or list_for_lab returned :needs_work { result == 1 }
  claim if check returned :no_report or list_for_lab returned :no_report or run failed _ {
    result == 2
  }

  // A script that trusts 0 never takes an unchecked sheet for a good one. --help exits with 0 too.
  claim if result == 0 {
    check returned :all_good or list_for_lab returned :all_good or cli.read failed _
  }

  command = cli.read<CommandLine>("orient", reject_repeats: true) catch e { return report_usage(e) }
  outcome = run(command) catch e {
    match e {
      editing.NotSaved(failure) => complain("orient: {failure.message}")
      io.Error(failure) => complain("orient: {failure}")
    }

    return Outcome.no_report.exit_code
  }

  outcome.exit_code
}

// cli counts the sheets before it reads any option's value. But if N is forgotten, the sheet is
// only missing because --decimals took it, so a wrong value is reported first.
fn report_usage(failure: cli.Error) -> u8 {
  if failure.reason is :too_few {
    words = Env.args()
    _ = cli.parse<Options>("orient", words.map(word => word[..])) catch e { return cli.report(e) }
  }

  cli.report(failure)
}

fn run(command: CommandLine) -> Outcome {
  // The outcome is that of checking the sheet that was named, as it was read or as it was edited.
  claim before check(_, text) {
    if command.options.no_edit {
      any io.read_text(from, _) returned contents {
        from == command.sheet.path() and contents == text
      }
    } else {
      any editing.edit_sheet(from) returned edited {
        from == command.sheet.path() and edited == text
      }
    }
  }

  claim if succeeds and not command.options.lab {
    check.calls.size == 1 and last check returned outcome and outcome == result
  }

  // With --lab, it's that of listing all of the sheets that were named, in order.
  claim before list_for_lab(files, _) {
    command.options.lab and identical(files, [command.sheet] + command.more_sheets)
  }

  // The list has the decimals that were asked for, or else two.
  claim before list_for_lab(_, decimals) { decimals == (command.options.decimals else 2) }

  claim if succeeds and command.options.lab {
    check never called
      and list_for_lab.calls.size == 1
      and last list_for_lab returned outcome
      and outcome == result
  }

  claim if command.options.no_edit or command.options.lab { editing.edit_sheet never called }

  options = command.options
  if options.lab {
    return list_for_lab([command.sheet] + command.more_sheets, options.decimals else 2)
  }

  path = command.sheet.path()
  text = if options.no_edit { io.read_text(path) } else { editing.edit_sheet(path) }
  check(path, text)
}

fn check(path: Path, text: Str) -> Outcome {
  // Every core is assessed and reported, in the sheet's order.
  claim if sheet.parse(text) returns parsed {
    findings = parsed.cores.map(core => cores.assess(parsed.site, core))
    if succeeds {
      io.printed() == report.render(parsed.site, findings).bytes
        and result != :no_report
        and (result == :all_good)
          == (findings.size > 0 and every finding in findings { finding.verdict is :accepted(_) })
    } else {
      io.write_stdout failed _
    }
  }

  // A sheet with mistakes gets no report, and each mistake is pointed out.
  claim if sheet.parse(text) fails invalid {
    succeeds and result == :no_report and io.printed() == [] and every mistake in invalid.mistakes {
      complain(mistake_text(path.display(), mistake)) called
    }
  }

  parsed = sheet.parse(text) catch invalid {
    for mistake in invalid.mistakes { complain(mistake_text(path.display(), mistake)) }
    return :no_report
  }

  findings = parsed.cores.map(core => cores.assess(parsed.site, core))
  io.write_stdout(report.render(parsed.site, findings))

  is_done = not findings.is_empty() and findings.all(finding => finding.verdict is :accepted(_))
  if is_done { :all_good } else { :needs_work }
}

fn list_for_lab(files: [cli.File], decimals: Decimals) -> Outcome {
  // Every sheet is looked at, whatever is wrong with the ones before it.
  claim every file in files { read_source(file) called }

  // Nothing is printed unless every sheet was read, and no name is in two of them.
  claim before print_list(sources, _) {
    sources.size == files.size and repeats.find(sources).is_empty() and every at, file in files {
      any read_source(given) returned found {
        identical(given, file) and identical(found, some(sources[at]))
      }
    }
  }

  claim before print_list(_, given) { given == decimals }
  claim if print_list never called { succeeds and result == :no_report and io.printed() == [] }
  claim if print_list called and succeeds {
    print_list.calls.size == 1 and last print_list returned outcome and outcome == result
  }

  // A repeat is pointed out.
  claim after repeats.find(_) returned found {
    every repeat in found { complain(mistake_text(repeat.path, repeat.mistake)) called }
  }

  // Only a repeat or a bad sheet keeps the list from being printed.
  claim print_list called
    or read_source returned none
    or any repeats.find(_) returned found { not found.is_empty() }

  sources = files.filter_map(file => read_source(file))
  repeated = repeats.find(sources)
  for repeat in repeated { complain(mistake_text(repeat.path, repeat.mistake)) }
  if sources.size < files.size or not repeated.is_empty() { return :no_report }

  print_list(sources, decimals)
}

// Returns none after saying why the sheet can't be listed.
fn read_source(file: cli.File) -> Source? {
  claim before io.read_text(from, _) { from == file.path() }
  claim io.read_text called
  claim after io.read_text(_, _) failed _ { result is none and complain called }
  claim after io.read_text(_, _) returned text {
    any parse_source(path, given) returned found {
      path == file.text() and given == text and identical(found, result)
    }
  }

  text = io.read_text(file.path()) catch e {
    complain("orient: {e}")
    return none
  }

  parse_source(file.text(), text)
}

// Returns none after pointing out each mistake.
fn parse_source(path: Str, text: Str) -> Source? {
  claim if sheet.parse(text) returns parsed {
    result is some(source) and source.path == path and identical(source.sheet, parsed)
  }

  claim if sheet.parse(text) fails invalid {
    result is none
      and every mistake in invalid.mistakes { complain(mistake_text(path, mistake)) called }
  }

  parsed = sheet.parse(text) catch invalid {
    for mistake in invalid.mistakes { complain(mistake_text(path, mistake)) }
    return none
  }

  Source { path, sheet: parsed }
}

fn print_list(sources: [Source], decimals: Decimals) -> Outcome {
  // Each sheet's rows come from that sheet alone.
  claim if sources.map(section_of) returns expected {
    if succeeds {
      io.printed() == listing.render(expected, decimals)
        and result == if listing.is_complete(expected) { :all_good } else { :needs_work }
    } else {
      io.write_stdout failed _
    }
  }

  sections = sources.map(section_of)
  io.write_stdout(listing.render(sections, decimals))
  if listing.is_complete(sections) { :all_good } else { :needs_work }
}

fn section_of(source: Source) -> listing.Section {
  claim result.path == source.path and result.rows == lab.rows(source.sheet)

  listing.Section { path: source.path, rows: lab.rows(source.sheet) }
}

fn mistake_text(path: Str, mistake: sheet.Mistake) -> Text {
  line = if mistake.line is some(number) { ":{number}" } else { "" }
  "{path}{line}: {mistake.message}"
}
