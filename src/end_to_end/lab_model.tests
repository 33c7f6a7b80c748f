// The lab's list, against a model that works it out from each sheet's printed report.
import server/scenarios { CommandResult, run_command, write_file }
import ../by_hand { degrees, rounded_azimuth, rounded_cell, signed_degrees }
import ../main { check_sheet, with_tool }
import ../sample_site { declination_hundredths, settings }
import ./drawn_cores { DrawnCore }
import ./samples { list_heading }

// Works out a sheet's rows from its printed report, as the geologist used to by hand.
fn rows_by_hand(path: Str, drawn: [DrawnCore], printed: Str) -> List<Text> {
  lines = printed.lines()
  accepted = lines[1..=drawn.size].count(line => line.contains("accepted"))
  rejected = lines[1..=drawn.size].count(line => line.contains("REJECTED"))
  is_in_doubt = rejected >= 1 and rejected >= accepted
  printed_mean = lines[lines.size - 1].words().list()[3].replace(".", "").to_int()
  (correction, method) = if printed_mean is some(mean) and accepted >= 3 and not is_in_doubt {
    (mean, "local")
  } else {
    (declination_hundredths, "chart")
  }

  var rows = List<Text>()
  for index, core in drawn {
    line = lines[index + 1]
    [name, _, true_azimuth, ..] = line.words().list() else panic("a row has six columns")
    has_sun = core.watch != :unread and core.shadow is not none
    has_magnetic = core.magnetic() is not none
    is_impossible = line.contains("below the horizon") and not line.contains("accepted")
    (compass, note) = match core.chosen {
      some(:sun) if has_sun and is_impossible => ("", "sun warning")
      some(:sun) if has_sun => ("sun", "chosen")
      some(:magnetic) if has_magnetic => ("magnetic", "chosen")
      some(_) => ("", "no reading")
      none if not has_sun and not has_magnetic => ("", "no reading")
      none if line.contains("accepted") => ("sun", "checked")
      none if line.contains("REJECTED") => ("", "rejected")
      none if is_in_doubt => ("", "site in doubt")
      none if has_sun and line.contains("warning") => ("", "sun warning")
      none => (if has_sun { "sun" } else { "magnetic" }, "unchecked")
    }

    plunge = core.plunge.map(signed_degrees) else ""
    cells = match (compass, core.magnetic()) {
      ("sun", _) => "{true_azimuth},{plunge},sun"
      ("magnetic", some(reading)) => "{degrees((reading + correction) % 36_000)},{plunge},{method}"
      else => ",{plunge},"
    }

    rows.push("{path},{name},{cells},{note}\n")
  }

  rows
}

// Rounds a row's two angles, as the geologist used to in a spreadsheet, and leaves its other cells.
fn rounded_row(row: Str, decimals: Int) -> Text {
  [path, name, azimuth, plunge, method, note] = row.split(',').list() else panic("it has six cells")
  cells = "{rounded_azimuth(azimuth, decimals)},{rounded_cell(plunge, decimals)}"
  "{path},{name},{cells},{method},{note}"
}

// A drawn list seldom has enough accepted cores for a local declination, so some are added.
type AddedCount = Int where 0 <= it <= 6
data DrawnSheet { added: AddedCount, cores: List<DrawnCore> }

test "the list is what each sheet's own report gives by hand" (sheets: [DrawnSheet; 2])
    with scenarios {
  sound = DrawnCore { watch: :day, shadow: 6800, needle: :near(-90), plunge: 0, chosen: none }
  with_tool(() => {
    var expected = List<Text>(), is_complete = true
    for at, given in sheets {
      drawn = given.cores + List.filled(given.added, sound)
      var bare = Text(settings), full = Text(settings)
      for index, core in drawn {
        bare.add("c{at}-{index} {core.readings()}\n")
        full.add("c{at}-{index} {core.readings()}{core.extras()}\n")
      }

      checked = check_sheet(bare)
      expect check_sheet(full) == checked
      write_file("s{at}", full)
      expected.append(rows_by_hand("s{at}", drawn, checked.stdout))
      if drawn.is_empty() { is_complete = false }
    }

    exit_code: u8 = if is_complete and not expected.any(row => row.contains(",,")) { 0 } else { 1 }
    expect run_command("--lab s0 s1")
      == CommandResult { exit_code, stdout: list_heading + expected.join("") }

    for decimals in [0, 1] {
      rounded = expected.map(row => rounded_row(row, decimals))
      expect run_command("--lab --decimals {decimals} s0 s1")
        == CommandResult { exit_code, stdout: list_heading + rounded.join("") }
    }
  })
}
