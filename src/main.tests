// These tests run the real main on a simulated machine.
import server/scenarios { CommandResult, run_command, write_file }

const settings = "latitude = 35\nlongitude = 33\nutc_offset = 3\ndeclination = 4\ntolerance = 3\n"
const good_core = "a 1994-05-23 16:09 68 150\n"
const good_sheet = settings + good_core

const good_report = """
  core     sun    true  mag+dec  disagreement  result
  a     266.14  154.14   154.00          0.14  accepted

  Cores: 1 accepted, 0 rejected, 0 incomplete (tolerance 3.00)
  Declination on the sheet: 4.00 (4.00 E)
  Mean local declination: 4.14 (4.14 E)

  """

fn with_tool(scene: fn()) { scenarios.run(main, autostart: false, scene) }

fn check_sheet(contents: [u8]) -> CommandResult {
  write_file("site", contents)
  run_command("site")
}

test "it exits with 0 only if there are cores and all are accepted" with scenarios {
  with_tool(() => {
    expect check_sheet(good_sheet) == CommandResult { stdout: good_report }
    expect check_sheet(good_sheet + "b 1994-05-23 16:09 68 160").exit_code == 1
    expect check_sheet(good_sheet + "b 1994-05-23 16:09 68 ?").exit_code == 1
    expect check_sheet(settings).exit_code == 1
  })
}

test "a watch in another zone, on another date, gives the same report" with scenarios {
  with_tool(() => {
    in_auckland = settings.replace("utc_offset = 3", "utc_offset = 12") + "a 1994-05-24 1:09 68 150"
    expect check_sheet(in_auckland) == CommandResult { stdout: good_report }
  })
}

test "a sheet with mistakes gets no report" with scenarios {
  with_tool(() => {
    stderr = """
      site: tolerance is missing, and should be degrees from 0 to 180
      site:6: the shadow angle is "680", but should be degrees from 0 to 360

      """
    expect check_sheet(good_sheet.replace("tolerance", "#").replace("68", "680"))
      == CommandResult { exit_code: 2, stderr }
  })
}

test "a sheet that can't be read" with scenarios {
  with_tool(() => {
    expect run_command("site")
      == CommandResult { exit_code: 2, stderr: "orient: \"site\": no such file or folder\n" }
    expect check_sheet([0xb0]).exit_code == 2
  })
}

// The model works in hundredths of a degree, on cores whose shadows are all at 86.14.
type Hundredths = Int where 0 <= it < 36_000
data Dials { shadow: Hundredths, magnetic: Hundredths }

fn degrees(hundredths: Int) -> Text { "{hundredths / 100}.{(hundredths % 100).zero_pad(2)}" }

test "the rows and the mean match a plain model" (
  declination: Hundredths,
  twice_tolerance: Hundredths,
  rows: List<Dials>,
) with scenarios {
  tolerance = twice_tolerance / 2
  var text = "latitude = 35\nlongitude = 33\nutc_offset = 3\n"
  text.add("declination = {degrees(declination)}\ntolerance = {degrees(tolerance)}\n")
  var expected_rows = List<Text>(), north = 0.0, east = 0.0
  for index, row in rows {
    text.add("c{index} 1994-05-23 16:09 {degrees(row.shadow)} {degrees(row.magnetic)}\n")
    by_sun = (8614 + row.shadow) % 36_000
    by_needle = (row.magnetic + declination) % 36_000
    apart = min((by_sun - by_needle + 36_000) % 36_000, (by_needle - by_sun + 36_000) % 36_000)
    verdict = if apart <= tolerance { "accepted" } else { "REJECTED" }
    expected_rows.push(
      "c{index} 266.14 {degrees(by_sun)} {degrees(by_needle)} {degrees(apart)} {verdict}"
    )
    if apart <= tolerance {
      implied = (F64(by_sun - row.magnetic) / 100.0).to_radians()
      north += implied.cos()
      east += implied.sin()
    }
  }

  with_tool(() => {
    lines = check_sheet(text).stdout.lines().map(line => line.words().list().join(" "))
    expect lines[1..=rows.size] == expected_rows

    mean = lines[lines.size - 1].words().get(3)?.to_float()
    expect (mean is none) == (north.hypot(east) < 1e-6)
    if mean is some(printed) {
      error = (printed - east.atan2(north).to_degrees()).abs()
      expect 0.0 <= printed < 360.0 and min(error, (360.0 - error).abs()) < 0.005001
    }
  })
}
