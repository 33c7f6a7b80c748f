// These tests run the real main on a simulated machine.
import io
import tasks
import time
import server/scenarios { CommandResult, read_file, run_command, start_command, write_file }
import ./by_hand { Hundredths, degrees }
import ./sample_site { settings, settings_with, shadow_hundredths }
import ./end_to_end/samples {
  cores_with_choices, good_core, good_report, good_sheet, kilauea, list_heading, rainier,
}

pub fn with_tool(scene: fn()) { scenarios.run(main, autostart: false, scene) }

pub fn check_sheet(contents: [u8]) -> CommandResult {
  write_file("site", contents)
  run_command("--no-edit site")
}

pub fn list_sheet(contents: Str, options: Str = "--lab") -> CommandResult {
  write_file("site.txt", contents)
  run_command("{options} site.txt")
}

// Adds what was typed to the end of the file, and quits a minute later. Like vim, it starts by
// emptying the file for ":%d", and exits with 1 after ":cq".
fn fake_editor(_program: Str) -> u8 {
  file = Env.get("APP_FILE") else panic("user.any_editor names the file in this variable")
  {
    typed = io.read("/tmp/typed")
    text = typed.strip_suffix(":cq") else typed
    io.save("{file}", text.strip_prefix(":%d") else concat([io.read("{file}"), text]))
    _ = tasks.sleep(1m)
    if typed.ends_with(":cq") { 1 } else { 0 }
  } catch e {
    panic("the fake editor failed: {e}")
  }
}

// The sheet "site" starts with its settings and no cores.
pub fn with_editor(scene: fn()) {
  scenarios.run(
    main,
    autostart: false,
    settings: ["EDITOR=fake"],
    files: [("site", settings)],
    other_programs: fake_editor,
    scene,
  )
}

pub fn edit_by_typing(typed: [u8]) -> CommandResult {
  write_file("/tmp/typed", typed)
  run_command("site")
}

// Returns while the editor is still open, with what was typed already saved in its copy.
pub fn start_edit(typed: [u8]) -> scenarios.HostProcess {
  write_file("/tmp/typed", typed)
  process = start_command("site")
  scenarios.wait(10s)
  process
}

// Returns what's in the temporary folder, apart from what the fake editor types.
pub fn temporary_files() -> List<List<u8>> {
  var found = List<List<u8>>()
  scenarios.main_host().edit_disk(
    disk => for name, contents in disk.files {
      if name.contains("tmp/") and not name.ends_with("typed") { found.push(contents) }
    }
  )

  found
}

test "it exits with 0 only if there are cores and all are accepted" with scenarios {
  with_tool(() => {
    expect check_sheet(good_sheet) == CommandResult { stdout: good_report }
    expect check_sheet(good_sheet + "b 1994-05-23 16:09 68 160").exit_code == 1
    expect check_sheet(good_sheet + "b 1994-05-23 16:09 68 ?").exit_code == 1
    expect check_sheet(settings).exit_code == 1
  })
}

test "a watch in another zone, on another date, gives the same report" with scenarios {
  with_tool(() => {
    in_auckland = settings_with(utc_offset: "12") + "a 1994-05-24 1:09 68 150"
    expect check_sheet(in_auckland) == CommandResult { stdout: good_report }
  })
}

// The core was drilled at 13:09 UT on May 23, and any zone's watch shows May 22, 23 or 24.
test "a watch in any zone gives the same report" (offset: time.Offset) with scenarios {
  minutes = 23 * 1440 + 13 * 60 + 9 + offset
  sign = if offset < 0 { "-" } else { "+" }
  text = settings_with(utc_offset: "{sign}{clock_text(offset.abs())}")
    + "a 1994-05-{minutes / 1440} {clock_text(minutes % 1440)} 68 150"
  with_tool(() => {
    expect check_sheet(text) == CommandResult { stdout: good_report }
  })
}

fn clock_text(minutes: Int) -> Text { "{minutes / 60}:{(minutes % 60).zero_pad(2)}" }

test "a sheet with mistakes gets no report" with scenarios {
  with_tool(() => {
    stderr = """
      site: tolerance is missing, and should be degrees from 0 to 180
      site:6: the shadow angle is "680", but should be degrees from 0 to 360

      """
    expect check_sheet(good_sheet.replace("tolerance", "#").replace("68", "680"))
      == CommandResult { exit_code: 2, stderr }
  })
}

test "an empty sheet that's only checked has its missing settings listed" with scenarios {
  with_tool(() => {
    result = check_sheet("")
    expect result.exit_code == 2 and result.stdout == ""
    expect result.stderr.lines().map(line => Text(line.cut_text(" is missing").0)) == [
      "site: latitude", "site: longitude", "site: utc_offset", "site: declination",
      "site: tolerance",
    ]
  })
}

test "a mistyped year is pointed out, even if the core has a gap" with scenarios {
  with_tool(() => {
    (date, clock) = each([("0226-07-14", "9:42"), ("1899-12-31", "?")])
    stderr = "site:7: the date is \"{date}\", but should be YYYY-MM-DD, from 1900 to 2099\n"
    expect check_sheet("{good_sheet}b {date} {clock} 123.5 31")
      == CommandResult { exit_code: 2, stderr }
  })
}

// In universal time, these cores were drilled in 2099, 1899 and 2100.
test "it's the year as written that has to be from 1900 to 2099" with scenarios {
  with_tool(() => {
    ahead = settings_with("-77.52", "161.85", "13", "150")
    too_late = check_sheet(ahead + "DV-1 2100-01-01 00:30 100 140\n")
    expect too_late.exit_code == 2 and too_late.stdout == ""
    expect too_late.stderr.contains("1900 to 2099")

    first_day = """
      core     sun    true  mag+dec  disagreement  result
      DV-1  204.74  124.74   124.34          0.40  accepted

      Cores: 1 accepted, 0 rejected, 0 incomplete (tolerance 3.00)
      Declination on the sheet: 150.00 (150.00 E)
      Mean local declination: 150.40 (150.40 E)

      """
    expect check_sheet(ahead + "DV-1 1900-01-01 00:30 100 334.34\n")
      == CommandResult { stdout: first_day }

    behind = settings_with("-79.5", "-83.5", "-3", "42")
    last_day = """
      core     sun   true  mag+dec  disagreement  result
      EM-1  224.18  84.18    84.93          0.75  accepted

      Cores: 1 accepted, 0 rejected, 0 incomplete (tolerance 3.00)
      Declination on the sheet: 42.00 (42.00 E)
      Mean local declination: 41.25 (41.25 E)

      """
    expect check_sheet(behind + "EM-1 2099-12-31 23:30 40 42.93\n")
      == CommandResult { stdout: last_day }
  })
}

test "a warning starts just past 1 degree below the horizon, and 85 above it" with scenarios {
  with_tool(() => {
    lines = """
      KI-1 2026-05-17 05:44:10 10 249.24
      KI-2 2026-05-17 05:45:00 30 269.71
      KI-3 2026-05-17 11:56:00 50 308.23
      KI-4 2026-05-17 11:56:50 70 329.43

      """
    stdout = """
      core    sun    true  mag+dec  disagreement  result
      KI-1  68.94  258.94   258.74          0.20  accepted (warning: the sun was below the horizon)
      KI-2  69.01  279.01   279.21          0.20  accepted
      KI-3  88.33  318.33   317.73          0.60  accepted
      KI-4  88.33  338.33   338.93          0.60  accepted (warning: the sun was almost overhead)

      Cores: 4 accepted, 0 rejected, 0 incomplete (tolerance 3.00)
      Declination on the sheet: 9.50 (9.50 E)
      Mean local declination: 9.50 (9.50 E)

      """
    expect check_sheet(settings_with("19.42", "-155.29", "-10", "9.5") + lines)
      == CommandResult { stdout }
  })
}

test "a declination of 180 is east, and one just above it is west" with scenarios {
  with_tool(() => {
    stdout = """
      core    sun    true  mag+dec  disagreement  result
      DC-1  40.83  293.33   293.32          0.01  accepted

      Cores: 1 accepted, 0 rejected, 0 incomplete (tolerance 3.00)
      Declination on the sheet: 180.00 (180.00 E)
      Mean local declination: 180.01 (179.99 W)

      """
    polar = settings_with("-75", "140", "10", "180")
    expect check_sheet(polar + "DC-1 2026-12-20 10:15 72.5 113.32\n") == CommandResult { stdout }
  })
}

test "a plunge and a chosen compass don't show in the report" with scenarios {
  with_tool(() => {
    stdout = """
      core       sun    true  mag+dec  disagreement  result
      RA04-1  102.12   45.62    44.30          1.32  accepted
      RA04-2  107.24    7.24     5.80          1.44  accepted
      RA04-3  113.63  134.63   111.80         22.83  REJECTED
      RA04-4       -       -   358.51             -  incomplete: no time, shadow angle
      RA04-5  128.18   14.18    12.30          1.88  accepted
      RA04-6  135.75  325.75   214.80        110.95  REJECTED

      Cores: 3 accepted, 2 rejected, 1 incomplete (tolerance 3.00)
      Declination on the sheet: 14.80 (14.80 E)
      Mean local declination: 16.35 (16.35 E)

      """
    expect check_sheet(rainier + cores_with_choices) == CommandResult { exit_code: 1, stdout }
  })
}

test "a sheet that can't be read" with scenarios {
  with_tool(() => {
    expect run_command("--no-edit site")
      == CommandResult { exit_code: 2, stderr: "orient: \"site\": no such file or folder\n" }
    expect check_sheet([0xb0]).exit_code == 2
  })
}

// The model works in hundredths of a degree, on cores that are all drilled at 16:09.
data Dials { shadow: Hundredths, magnetic: Hundredths }

test "the rows and the mean match a plain model" (
  declination: Hundredths,
  twice_tolerance: Hundredths,
  rows: List<Dials>,
) with scenarios {
  tolerance = twice_tolerance / 2
  var text = settings_with(declination: degrees(declination), tolerance: degrees(tolerance))
  sun = degrees(shadow_hundredths + 18_000)
  var expected_rows = List<Text>(), north = 0.0, east = 0.0
  for index, row in rows {
    text.add("c{index} 1994-05-23 16:09 {degrees(row.shadow)} {degrees(row.magnetic)}\n")
    by_sun = (shadow_hundredths + row.shadow) % 36_000
    by_needle = (row.magnetic + declination) % 36_000
    apart = min((by_sun - by_needle + 36_000) % 36_000, (by_needle - by_sun + 36_000) % 36_000)
    verdict = if apart <= tolerance { "accepted" } else { "REJECTED" }
    expected_rows.push(
      "c{index} {sun} {degrees(by_sun)} {degrees(by_needle)} {degrees(apart)} {verdict}"
    )
    if apart <= tolerance {
      implied = (F64(by_sun - row.magnetic) / 100.0).to_radians()
      north += implied.cos()
      east += implied.sin()
    }
  }

  with_tool(() => {
    lines = check_sheet(text).stdout.lines().map(line => line.words().list().join(" "))
    expect lines[1..=rows.size] == expected_rows

    mean = lines[lines.size - 1].words().get(3)?.to_float()
    expect (mean is none) == (north.hypot(east) < 1e-6)
    if mean is some(printed) {
      error = (printed - east.atan2(north).to_degrees()).abs()
      expect 0.0 <= printed < 360.0 and min(error, (360.0 - error).abs()) < 0.005001
    }
  })
}

test "the lab gets a row for every core" with scenarios {
  with_tool(() => {
    lines = """
      RA04-1 2026-07-14 9:42 123.5 29.5 plunge:42
      RA04-2 2026-07-14 10:05 80 351 plunge:35.5
      RA04-3 2026-07-14 10:31 201 97 plunge:60 # near a lightning strike?
      RA04-4 2026-07-14 ? 95.5 350.5 plunge:18
      RA04-5 2026-07-14 11:20 66 357.5 plunge:?
      RA04-6 2026-07-14 11:41 10 ? plunge:51
      RA04-7 2026-07-14 12:02 ? ? plunge:47

      """
    stdout = """
      sheet,core,azimuth,plunge,method,note
      site.txt,RA04-1,45.62,42.00,sun,checked
      site.txt,RA04-2,7.24,35.50,sun,checked
      site.txt,RA04-3,,60.00,,rejected
      site.txt,RA04-4,6.85,18.00,local,unchecked
      site.txt,RA04-5,14.18,,sun,checked
      site.txt,RA04-6,325.75,51.00,sun,unchecked
      site.txt,RA04-7,,47.00,,no reading

      """
    expect list_sheet(rainier + lines) == CommandResult { exit_code: 1, stdout }

    in_tenths = """
      sheet,core,azimuth,plunge,method,note
      site.txt,RA04-1,45.6,42.0,sun,checked
      site.txt,RA04-2,7.2,35.5,sun,checked
      site.txt,RA04-3,,60.0,,rejected
      site.txt,RA04-4,6.9,18.0,local,unchecked
      site.txt,RA04-5,14.2,,sun,checked
      site.txt,RA04-6,325.8,51.0,sun,unchecked
      site.txt,RA04-7,,47.0,,no reading

      """
    expect list_sheet(rainier + lines, "--lab --decimals 1")
      == CommandResult { exit_code: 1, stdout: in_tenths }
  })
}

test "the lab gets the compass that was chosen" with scenarios {
  with_tool(() => {
    stdout = """
      sheet,core,azimuth,plunge,method,note
      site.txt,RA04-1,45.62,90.00,sun,checked
      site.txt,RA04-2,7.35,-12.50,local,chosen
      site.txt,RA04-3,134.63,0.00,sun,chosen
      site.txt,RA04-4,0.06,-90.00,local,unchecked
      site.txt,RA04-5,14.18,33.34,sun,checked
      site.txt,RA04-6,216.35,-0.50,local,chosen

      """
    expect list_sheet(rainier + cores_with_choices, each("--lab", "--lab --no-edit"))
      == CommandResult { stdout }
  })
}

test "a site in doubt only gives the azimuths that were checked or chosen" with scenarios {
  with_tool(() => {
    lines = """
      RA04-1 2026-07-14 9:42 123.5 29.5 plunge:42
      RA04-2 2026-07-14 10:05 80 351 plunge:35.5
      RA04-3 2026-07-14 10:31 201 97 plunge:60 use:sun
      RA04-4 2026-07-14 ? ? 100 plunge:18
      RA04-5 2026-07-14 11:20 66 357.5 plunge:20
      RA04-6 2026-07-14 11:41 10 200 plunge:51
      RA04-7 2026-07-14 12:02 300 50 plunge:47 use:magnetic
      RA04-8 2026-07-14 12:20 150 ? plunge:29
      RA04-9 ? ? ? ? plunge:31

      """
    stdout = """
      sheet,core,azimuth,plunge,method,note
      site.txt,RA04-1,45.62,42.00,sun,checked
      site.txt,RA04-2,7.24,35.50,sun,checked
      site.txt,RA04-3,134.63,60.00,sun,chosen
      site.txt,RA04-4,,18.00,,site in doubt
      site.txt,RA04-5,14.18,20.00,sun,checked
      site.txt,RA04-6,,51.00,,rejected
      site.txt,RA04-7,64.80,47.00,chart,chosen
      site.txt,RA04-8,,29.00,,site in doubt
      site.txt,RA04-9,,31.00,,no reading

      """
    expect list_sheet(rainier + lines) == CommandResult { exit_code: 1, stdout }
  })
}

test "a doubtful sun or a missing reading leaves the azimuth empty" with scenarios {
  with_tool(() => {
    lines = """
      KI-1 2026-05-17 05:44:10 10 249.24 plunge:10
      KI-2 2026-05-17 02:30 30 ? plunge:20
      KI-3 2026-05-17 11:56:50 70 ? plunge:30
      KI-4 2026-05-17 11:56:50 80 ? plunge:40 use:sun
      KI-5 2026-05-17 02:30 ? 360 plunge:50
      KI-6 2026-05-17 ? 50 120 use:sun
      KI-7 2026-05-17 09:00 50 ? plunge:70 use:magnetic
      KI-8 2026-05-17 05:44:10 10 ? plunge:80 use:sun
      KI-9 2026-05-17 05:45:00 30 ? plunge:90 use:sun

      """
    stdout = """
      sheet,core,azimuth,plunge,method,note
      site.txt,KI-1,258.94,10.00,sun,checked
      site.txt,KI-2,,20.00,,sun warning
      site.txt,KI-3,,30.00,,sun warning
      site.txt,KI-4,348.33,40.00,sun,chosen
      site.txt,KI-5,9.50,50.00,chart,unchecked
      site.txt,KI-6,,,,no reading
      site.txt,KI-7,,70.00,,no reading
      site.txt,KI-8,,80.00,,sun warning
      site.txt,KI-9,279.01,90.00,sun,chosen

      """
    expect list_sheet(kilauea + lines) == CommandResult { exit_code: 1, stdout }
  })
}

test "a sun that wasn't up gives no azimuth, even if it was chosen" with scenarios {
  with_tool(() => {
    lines = """
      A 2026-07-14 1:30 123.5 ? plunge:4 use:sun
      B 2026-07-14 13:30 123.5 ? plunge:5 use:sun

      """
    stdout = """
      sheet,core,azimuth,plunge,method,note
      site.txt,A,,4.00,,sun warning
      site.txt,B,132.71,5.00,sun,chosen

      """
    expect list_sheet(rainier + lines) == CommandResult { exit_code: 1, stdout }
  })
}

test "at night, only an accepted core gets the sun's azimuth" with scenarios {
  with_tool(() => {
    lines = """
      A 2026-07-14 1:30 123.5 118 plunge:4 use:sun
      B 2026-07-14 1:30 123.5 118 plunge:5
      C 2026-07-14 1:30 123.5 118 plunge:6 use:magnetic
      D 2026-07-14 1:30 123.5 293 plunge:7 use:sun
      E 2026-07-14 1:30 123.5 293 plunge:8
      F 2026-07-14 1:30 ? 118 plunge:9 use:sun
      G 2026-07-14 10:31 201 97 plunge:10 use:sun

      """
    stdout = """
      sheet,core,azimuth,plunge,method,note
      site.txt,A,,4.0,,sun warning
      site.txt,B,,5.0,,rejected
      site.txt,C,132.8,6.0,chart,chosen
      site.txt,D,307.8,7.0,sun,chosen
      site.txt,E,307.8,8.0,sun,checked
      site.txt,F,,9.0,,no reading
      site.txt,G,134.6,10.0,sun,chosen

      """
    expect list_sheet(rainier + lines, "--lab --decimals 1")
      == CommandResult { exit_code: 1, stdout }
  })
}

test "each sheet in the list is its own site" with scenarios {
  with_tool(() => {
    american = """
      RA04-1 2026-07-14 9:42 123.5 29.5 plunge:42
      RA04-2 2026-07-14 10:05 80 351 plunge:35.5
      RA04-4 2026-07-14 ? ? 100 plunge:18
      RA04-5 2026-07-14 11:20 66 357.5 plunge:20

      """
    icelandic = """
      HE1,top 2026-06-30 10:00 40 347 plunge:25
      HE2-1" 2026-06-30 10:30 200 155 plunge:30
      HE3 2026-06-30 11:00 ? 5 plunge:35

      """
    write_file("ra04.txt", rainier + american)
    write_file("iceland/he.txt", settings_with("64.1", "-21.2", "0", "-11.5") + icelandic)
    stdout = """
      sheet,core,azimuth,plunge,method,note
      ra04.txt,RA04-1,45.62,42.00,sun,checked
      ra04.txt,RA04-2,7.24,35.50,sun,checked
      ra04.txt,RA04-4,116.35,18.00,local,unchecked
      ra04.txt,RA04-5,14.18,20.00,sun,checked
      iceland/he.txt,"HE1,top",334.84,25.00,sun,checked
      iceland/he.txt,"HE2-1""\",142.84,30.00,sun,checked
      iceland/he.txt,HE3,353.50,35.00,chart,unchecked

      """
    expect run_command("--lab ra04.txt iceland/he.txt") == CommandResult { stdout }

    in_degrees = """
      sheet,core,azimuth,plunge,method,note
      ra04.txt,RA04-1,46,42,sun,checked
      ra04.txt,RA04-2,7,36,sun,checked
      ra04.txt,RA04-4,116,18,local,unchecked
      ra04.txt,RA04-5,14,20,sun,checked
      iceland/he.txt,"HE1,top",335,25,sun,checked
      iceland/he.txt,"HE2-1""\",143,30,sun,checked
      iceland/he.txt,HE3,354,35,chart,unchecked

      """
    expect run_command("--lab --decimals 0 ra04.txt iceland/he.txt")
      == CommandResult { stdout: in_degrees }
  })
}

test "there's no list if a later sheet repeats a name or has a mistake" with scenarios {
  with_tool(() => {
    (lines, stderr) = each([
      (
        "KI-1 ? ? ? 10 plunge:5\nra04-1 ? ? ? 20 plunge:6\n",
        "b.txt:7: core ra04-1 is already on line 6 of a.txt\n",
      ),
      (
        "KI-1 ? ? ? 10 plunge:90.01\n",
        "b.txt:6: the plunge is \"90.01\", but should be degrees from -90 to 90\n",
      ),
    ])
    write_file("a.txt", rainier + "RA04-1 2026-07-14 9:42 123.5 31 plunge:42\n")
    write_file("b.txt", kilauea + lines)
    expect run_command("--lab a.txt b.txt") == CommandResult { exit_code: 2, stderr }
  })
}

test "no sheet's trouble hides another's" with scenarios {
  with_tool(() => {
    write_file("first", settings + "b ? ? ? 400\nc ? ? ? ? use:both\n")
    write_file("good", good_sheet)
    write_file("last", settings.replace("tolerance", "#"))
    stderr = """
      first:6: the magnetic azimuth is "400", but should be degrees from 0 to 360
      first:7: the compass to use is "both", but should be sun or magnetic
      orient: "missing": no such file or folder
      last: tolerance is missing, and should be degrees from 0 to 180
      good:6: core a is already on line 6 of good

      """
    expect run_command("--lab first good missing good last")
      == CommandResult { exit_code: 2, stderr }
    expect run_command("--lab good missing")
      == CommandResult { exit_code: 2, stderr: "orient: \"missing\": no such file or folder\n" }
  })
}

test "a list needs work if any sheet has no core" with scenarios {
  with_tool(() => {
    write_file("empty", settings)
    expect run_command("--lab empty") == CommandResult { exit_code: 1, stdout: list_heading }

    stdout = list_heading + "site.txt,a,5.00,2.00,chart,unchecked\n"
    expect list_sheet(settings + "a ? ? ? 1 plunge:2", "--lab empty")
      == CommandResult { exit_code: 1, stdout }
  })
}

test "a sheet's path is listed as it was typed" with scenarios {
  with_tool(() => {
    write_file("trip/site", settings + "a ? ? ? ?")
    path = each("./trip/site", "trip/./site", "trip//site")
    expect run_command("--lab {path}").stdout == "{list_heading}{path},a,,,,no reading\n"
  })
}

test "--lab opens no editor, and creates no sheet" with scenarios {
  with_editor(() => {
    write_file("/tmp/typed", good_core)
    expect run_command("--lab site") == CommandResult { exit_code: 1, stdout: list_heading }
    expect run_command("--lab new").exit_code == 2
    expect read_file("site") == settings and read_file("new") is none
    expect temporary_files().is_empty()
  })
}

test "the list has two decimals, unless it's asked for fewer" with scenarios {
  with_tool(() => {
    lines = """
      C1 ? ? ? 85.15 plunge:-12.25
      C2 ? ? ? 10.45 plunge:-0.04
      C3 ? ? ? 10.44 plunge:-0.05
      C4 ? ? ? 165.2 plunge:89.95
      C5 ? ? ? 200.04 plunge:33.35

      """
    in_hundredths = """
      sheet,core,azimuth,plunge,method,note
      site.txt,C1,99.95,-12.25,chart,unchecked
      site.txt,C2,25.25,-0.04,chart,unchecked
      site.txt,C3,25.24,-0.05,chart,unchecked
      site.txt,C4,180.00,89.95,chart,unchecked
      site.txt,C5,214.84,33.35,chart,unchecked

      """
    in_tenths = """
      sheet,core,azimuth,plunge,method,note
      site.txt,C1,100.0,-12.3,chart,unchecked
      site.txt,C2,25.3,0.0,chart,unchecked
      site.txt,C3,25.2,-0.1,chart,unchecked
      site.txt,C4,180.0,90.0,chart,unchecked
      site.txt,C5,214.8,33.4,chart,unchecked

      """
    expect list_sheet(rainier + lines, each("--lab", "--lab --decimals 2"))
      == CommandResult { stdout: in_hundredths }
    expect run_command("--lab site.txt --decimals 1") == CommandResult { stdout: in_tenths }
  })
}

test "a list in whole degrees is still worked out in hundredths" with scenarios {
  with_tool(() => {
    lines = """
      W1 2026-07-14 9:42 123.5 27.81 plunge:2.5
      W2 2026-07-14 9:42 123.5 27.82 plunge:-0.49
      W3 2026-07-14 10:05 80 351 plunge:-0.5
      W4 2026-07-14 ? ? 100.4 plunge:-89.5
      W5 2026-07-14 ? ? 29.7 plunge:10.45

      """
    stdout = """
      sheet,core,azimuth,plunge,method,note
      site.txt,W1,,3,,rejected
      site.txt,W2,46,0,sun,checked
      site.txt,W3,7,-1,sun,checked
      site.txt,W4,115,-90,chart,unchecked
      site.txt,W5,45,10,chart,unchecked

      """
    expect list_sheet(rainier + lines, "--decimals 0 --lab")
      == CommandResult { exit_code: 1, stdout }
  })
}

test "the list never has an azimuth of 360, and rounds its two-decimal numbers" with scenarios {
  with_tool(() => {
    (decimals, cells) = each([(2, "359.95,10.45"), (1, "0.0,10.5"), (0, "0,10")])
    expect list_sheet(settings + "a ? ? ? 355.949 plunge:10.449", "--lab --decimals {decimals}")
      == CommandResult { stdout: "{list_heading}site.txt,a,{cells},chart,unchecked\n" }
  })
}
