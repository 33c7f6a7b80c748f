// Checking a sheet with --no-edit: the report, the mistakes and the exit code.
import time
import server/scenarios { CommandResult, run_command, write_file }
import ../by_hand { Hundredths, degrees }
import ../main { check_sheet, with_tool }
import ../sample_site { settings, settings_with, shadow_hundredths }
import ./samples { cores_with_choices, good_report, good_sheet, rainier, sheet_that_cancels_out }

test "it exits with 0 only if there are cores and all are accepted" with scenarios {
  with_tool(() => {
    expect check_sheet(good_sheet) == CommandResult { stdout: good_report }
    expect check_sheet(good_sheet + "b 1994-05-23 16:09 68 160").exit_code == 1
    expect check_sheet(good_sheet + "b 1994-05-23 16:09 68 ?").exit_code == 1
    expect check_sheet(settings).exit_code == 1
  })
}

test "a watch in another zone, on another date, gives the same report" with scenarios {
  with_tool(() => {
    in_auckland = settings_with(utc_offset: "12") + "a 1994-05-24 1:09 68 150"
    expect check_sheet(in_auckland) == CommandResult { stdout: good_report }
  })
}

// The core was drilled at 13:09 UT on May 23, and any zone's watch shows May 22, 23 or 24.
test "a watch in any zone gives the same report" (offset: time.Offset) with scenarios {
  minutes = 23 * 1440 + 13 * 60 + 9 + offset
  sign = if offset < 0 { "-" } else { "+" }
  text = settings_with(utc_offset: "{sign}{clock_text(offset.abs())}")
    + "a 1994-05-{minutes / 1440} {clock_text(minutes % 1440)} 68 150"
  with_tool(() => {
    expect check_sheet(text) == CommandResult { stdout: good_report }
  })
}

fn clock_text(minutes: Int) -> Text { "{minutes / 60}:{(minutes % 60).zero_pad(2)}" }

test "a sheet with mistakes gets no report" with scenarios {
  with_tool(() => {
    stderr = """
      site: tolerance is missing, and should be degrees from 0 to 180
      site:6: the shadow angle is "680", but should be degrees from 0 to 360

      """
    expect check_sheet(good_sheet.replace("tolerance", "#").replace("68", "680"))
      == CommandResult { exit_code: 2, stderr }
  })
}

test "an empty sheet that's only checked has its missing settings listed" with scenarios {
  with_tool(() => {
    result = check_sheet("")
    expect result.exit_code == 2 and result.stdout == ""
    expect result.stderr.lines().map(line => Text(line.cut_text(" is missing").0)) == [
      "site: latitude", "site: longitude", "site: utc_offset", "site: declination",
      "site: tolerance",
    ]
  })
}

test "a mistyped year is pointed out, even if the core has a gap" with scenarios {
  with_tool(() => {
    (date, clock) = each([("0226-07-14", "9:42"), ("1899-12-31", "?")])
    stderr = "site:7: the date is \"{date}\", but should be YYYY-MM-DD, from 1900 to 2099\n"
    expect check_sheet("{good_sheet}b {date} {clock} 123.5 31")
      == CommandResult { exit_code: 2, stderr }
  })
}

// In universal time, these cores were drilled in 2099, 1899 and 2100.
test "it's the year as written that has to be from 1900 to 2099" with scenarios {
  with_tool(() => {
    ahead = settings_with("-77.52", "161.85", "13", "150")
    too_late = check_sheet(ahead + "DV-1 2100-01-01 00:30 100 140\n")
    expect too_late.exit_code == 2 and too_late.stdout == ""
    expect too_late.stderr.contains("1900 to 2099")

    first_day = """
      core     sun    true  mag+dec  disagreement  result
      DV-1  204.74  124.74   124.34          0.40  accepted

      Cores: 1 accepted, 0 rejected, 0 incomplete (tolerance 3.00)
      Declination on the sheet: 150.00 (150.00 E)
      Mean local declination: 150.40 (150.40 E)

      """
    expect check_sheet(ahead + "DV-1 1900-01-01 00:30 100 334.34\n")
      == CommandResult { stdout: first_day }

    behind = settings_with("-79.5", "-83.5", "-3", "42")
    last_day = """
      core     sun   true  mag+dec  disagreement  result
      EM-1  224.18  84.18    84.93          0.75  accepted

      Cores: 1 accepted, 0 rejected, 0 incomplete (tolerance 3.00)
      Declination on the sheet: 42.00 (42.00 E)
      Mean local declination: 41.25 (41.25 E)

      """
    expect check_sheet(behind + "EM-1 2099-12-31 23:30 40 42.93\n")
      == CommandResult { stdout: last_day }
  })
}

test "a warning starts just past 1 degree below the horizon, and 85 above it" with scenarios {
  with_tool(() => {
    lines = """
      KI-1 2026-05-17 05:44:10 10 249.24
      KI-2 2026-05-17 05:45:00 30 269.71
      KI-3 2026-05-17 11:56:00 50 308.23
      KI-4 2026-05-17 11:56:50 70 329.43

      """
    stdout = """
      core    sun    true  mag+dec  disagreement  result
      KI-1  68.94  258.94   258.74          0.20  accepted (warning: the sun was below the horizon)
      KI-2  69.01  279.01   279.21          0.20  accepted
      KI-3  88.33  318.33   317.73          0.60  accepted
      KI-4  88.33  338.33   338.93          0.60  accepted (warning: the sun was almost overhead)

      Cores: 4 accepted, 0 rejected, 0 incomplete (tolerance 3.00)
      Declination on the sheet: 9.50 (9.50 E)
      Mean local declination: 9.50 (9.50 E)

      """
    expect check_sheet(settings_with("19.42", "-155.29", "-10", "9.5") + lines)
      == CommandResult { stdout }
  })
}

test "a declination of 180 is east, and one just above it is west" with scenarios {
  with_tool(() => {
    stdout = """
      core    sun    true  mag+dec  disagreement  result
      DC-1  40.83  293.33   293.32          0.01  accepted

      Cores: 1 accepted, 0 rejected, 0 incomplete (tolerance 3.00)
      Declination on the sheet: 180.00 (180.00 E)
      Mean local declination: 180.01 (179.99 W)

      """
    polar = settings_with("-75", "140", "10", "180")
    expect check_sheet(polar + "DC-1 2026-12-20 10:15 72.5 113.32\n") == CommandResult { stdout }
  })
}

test "a plunge and a chosen compass don't show in the report" with scenarios {
  with_tool(() => {
    stdout = """
      core       sun    true  mag+dec  disagreement  result
      RA04-1  102.12   45.62    44.30          1.32  accepted
      RA04-2  107.24    7.24     5.80          1.44  accepted
      RA04-3  113.63  134.63   111.80         22.83  REJECTED
      RA04-4       -       -   358.51             -  incomplete: no time, shadow angle
      RA04-5  128.18   14.18    12.30          1.88  accepted
      RA04-6  135.75  325.75   214.80        110.95  REJECTED

      Cores: 3 accepted, 2 rejected, 1 incomplete (tolerance 3.00)
      Declination on the sheet: 14.80 (14.80 E)
      Mean local declination: 16.35 (16.35 E)

      """
    expect check_sheet(rainier + cores_with_choices) == CommandResult { exit_code: 1, stdout }
  })
}

test "a finer tolerance is rounded down, and a dial's 360 is north" with scenarios {
  with_tool(() => {
    deccan = settings_with("18.52", "73.86", "+5:30", "-0.5", tolerance: "2.999")
    lines = """
      DT-1 2026-02-03 9:15:30 10 308.01
      DT-2 2026-02-03 9:15:30 20 318
      DT-3 2026-02-03 14:05:45 330.26 3.49
      DT-4 2026-02-03 14:05:45 360 30.74

      """
    stdout = """
      core     sun    true  mag+dec  disagreement  result
      DT-1  120.50  310.50   307.51          2.99  accepted
      DT-2  120.50  320.50   317.50          3.00  REJECTED
      DT-3  209.74    0.00     2.99          2.99  accepted
      DT-4  209.74   29.74    30.24          0.50  accepted

      Cores: 3 accepted, 1 rejected, 0 incomplete (tolerance 2.99)
      Declination on the sheet: 359.50 (0.50 W)
      Mean local declination: 359.33 (0.67 W)

      """
    expect check_sheet(deccan + lines) == CommandResult { exit_code: 1, stdout }
  })
}

test "a sheet from a spreadsheet is read, with its settings last and its longitude east"
    with scenarios {
  with_tool(() => {
    lines = [
      "\u{feff}# tolerance = 9",
      "BR#4\t2026-07-14\t09:42\t123.5\t31\t# dip = 40",
      "BR#5\t2026-07-14\t10:05:00\t80\t353\t# dip = 40",
      "",
      "tolerance=3",
      "declination=14.8",
      "utc_offset=-07:00",
      "longitude=238.2396",
      "latitude=46.8529",
    ]
    stdout = """
      core     sun   true  mag+dec  disagreement  result
      BR#4  102.12  45.62    45.80          0.18  accepted
      BR#5  107.24   7.24     7.80          0.56  accepted

      Cores: 2 accepted, 0 rejected, 0 incomplete (tolerance 3.00)
      Declination on the sheet: 14.80 (14.80 E)
      Mean local declination: 14.43 (14.43 E)

      """
    expect check_sheet(lines.join("\r\n")) == CommandResult { stdout }
  })
}

test "there's no mean if the accepted cores cancel out" with scenarios {
  with_tool(() => {
    stdout = """
      core     sun   true  mag+dec  disagreement  result
      A     102.12  45.62    24.80         20.82  accepted
      B     102.12  45.62   144.80         99.18  accepted
      C     102.12  45.62   264.80        140.82  accepted
      D          -      -   114.80             -  incomplete: no date, time, shadow angle

      Cores: 3 accepted, 0 rejected, 1 incomplete (tolerance 180.00)
      Declination on the sheet: 14.80 (14.80 E)
      Mean local declination: none, since the accepted cores cancel out

      """
    expect check_sheet(sheet_that_cancels_out) == CommandResult { exit_code: 1, stdout }
  })
}

test "there's no mean if no core is accepted, and each row shows what it can" with scenarios {
  with_tool(() => {
    lines = """
      A 2026-07-14 9:42 123.5 200
      B ? 9:42 123.5 ?
      C 2026-07-14 10:05 ? 353

      """
    stdout = """
      core     sun   true  mag+dec  disagreement  result
      A     102.12  45.62   214.80        169.18  REJECTED
      B          -      -        -             -  incomplete: no date, magnetic azimuth
      C     107.24      -     7.80             -  incomplete: no shadow angle

      Cores: 0 accepted, 1 rejected, 2 incomplete (tolerance 3.00)
      Declination on the sheet: 14.80 (14.80 E)
      Mean local declination: none, since no core was accepted

      """
    expect check_sheet(rainier + lines) == CommandResult { exit_code: 1, stdout }
  })
}

test "a mistake names its sheet without the /./ that was typed" with scenarios {
  with_tool(() => {
    write_file("trip/a.txt", rainier.replace("14.8", "?") + "A ? ? ? 10\n")
    stderr = "trip/a.txt:4: declination is missing, and should be degrees east, from -180 to 360\n"
    expect run_command("--no-edit trip/./a.txt") == CommandResult { exit_code: 2, stderr }
  })
}

test "a sheet that can't be read" with scenarios {
  with_tool(() => {
    expect run_command("--no-edit site")
      == CommandResult { exit_code: 2, stderr: "orient: \"site\": no such file or folder\n" }
    expect check_sheet([0xb0]).exit_code == 2
  })
}

// The model works in hundredths of a degree, on cores that are all drilled at 16:09.
data Dials { shadow: Hundredths, magnetic: Hundredths }

test "the rows and the mean match a plain model" (
  declination: Hundredths,
  twice_tolerance: Hundredths,
  rows: List<Dials>,
) with scenarios {
  tolerance = twice_tolerance / 2
  var text = settings_with(declination: degrees(declination), tolerance: degrees(tolerance))
  sun = degrees(shadow_hundredths + 18_000)
  var expected_rows = List<Text>(), north = 0.0, east = 0.0
  for index, row in rows {
    text.add("c{index} 1994-05-23 16:09 {degrees(row.shadow)} {degrees(row.magnetic)}\n")
    by_sun = (shadow_hundredths + row.shadow) % 36_000
    by_needle = (row.magnetic + declination) % 36_000
    apart = min((by_sun - by_needle + 36_000) % 36_000, (by_needle - by_sun + 36_000) % 36_000)
    verdict = if apart <= tolerance { "accepted" } else { "REJECTED" }
    expected_rows.push(
      "c{index} {sun} {degrees(by_sun)} {degrees(by_needle)} {degrees(apart)} {verdict}"
    )
    if apart <= tolerance {
      implied = (F64(by_sun - row.magnetic) / 100.0).to_radians()
      north += implied.cos()
      east += implied.sin()
    }
  }

  with_tool(() => {
    lines = check_sheet(text).stdout.lines().map(line => line.words().list().join(" "))
    expect lines[1..=rows.size] == expected_rows

    mean = lines[lines.size - 1].words().get(3)?.to_float()
    expect (mean is none) == (north.hypot(east) < 1e-6)
    if mean is some(printed) {
      error = (printed - east.atan2(north).to_degrees()).abs()
      expect 0.0 <= printed < 360.0 and min(error, (360.0 - error).abs()) < 0.005001
    }
  })
}
