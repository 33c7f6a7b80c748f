// The lab's list, on worked examples.
import server/scenarios { CommandResult, read_file, run_command, write_file }
import ../main { list_sheet, plan_typing, temporary_files, with_editor, with_tool }
import ../sample_site { settings, settings_with }
import ./samples {
  cores_with_choices, good_core, good_sheet, kilauea, list_heading, rainier, sheet_that_cancels_out,
}

test "the lab gets a row for every core" with scenarios {
  with_tool(() => {
    lines = """
      RA04-1 2026-07-14 9:42 123.5 29.5 plunge:42
      RA04-2 2026-07-14 10:05 80 351 plunge:35.5
      RA04-3 2026-07-14 10:31 201 97 plunge:60 # near a lightning strike?
      RA04-4 2026-07-14 ? 95.5 350.5 plunge:18
      RA04-5 2026-07-14 11:20 66 357.5 plunge:?
      RA04-6 2026-07-14 11:41 10 ? plunge:51
      RA04-7 2026-07-14 12:02 ? ? plunge:47

      """
    stdout = """
      sheet,core,azimuth,plunge,method,note
      site.txt,RA04-1,45.62,42.00,sun,checked
      site.txt,RA04-2,7.24,35.50,sun,checked
      site.txt,RA04-3,,60.00,,rejected
      site.txt,RA04-4,6.85,18.00,local,unchecked
      site.txt,RA04-5,14.18,,sun,checked
      site.txt,RA04-6,325.75,51.00,sun,unchecked
      site.txt,RA04-7,,47.00,,no reading

      """
    expect list_sheet(rainier + lines) == CommandResult { exit_code: 1, stdout }

    in_tenths = """
      sheet,core,azimuth,plunge,method,note
      site.txt,RA04-1,45.6,42.0,sun,checked
      site.txt,RA04-2,7.2,35.5,sun,checked
      site.txt,RA04-3,,60.0,,rejected
      site.txt,RA04-4,6.9,18.0,local,unchecked
      site.txt,RA04-5,14.2,,sun,checked
      site.txt,RA04-6,325.8,51.0,sun,unchecked
      site.txt,RA04-7,,47.0,,no reading

      """
    expect list_sheet(rainier + lines, "--lab --decimals 1")
      == CommandResult { exit_code: 1, stdout: in_tenths }
  })
}

test "the lab gets the compass that was chosen" with scenarios {
  with_tool(() => {
    stdout = """
      sheet,core,azimuth,plunge,method,note
      site.txt,RA04-1,45.62,90.00,sun,checked
      site.txt,RA04-2,7.35,-12.50,local,chosen
      site.txt,RA04-3,134.63,0.00,sun,chosen
      site.txt,RA04-4,0.06,-90.00,local,unchecked
      site.txt,RA04-5,14.18,33.34,sun,checked
      site.txt,RA04-6,216.35,-0.50,local,chosen

      """
    expect list_sheet(rainier + cores_with_choices, each("--lab", "--lab --no-edit"))
      == CommandResult { stdout }
  })
}

test "a site in doubt only gives the azimuths that were checked or chosen" with scenarios {
  with_tool(() => {
    lines = """
      RA04-1 2026-07-14 9:42 123.5 29.5 plunge:42
      RA04-2 2026-07-14 10:05 80 351 plunge:35.5
      RA04-3 2026-07-14 10:31 201 97 plunge:60 use:sun
      RA04-4 2026-07-14 ? ? 100 plunge:18
      RA04-5 2026-07-14 11:20 66 357.5 plunge:20
      RA04-6 2026-07-14 11:41 10 200 plunge:51
      RA04-7 2026-07-14 12:02 300 50 plunge:47 use:magnetic
      RA04-8 2026-07-14 12:20 150 ? plunge:29
      RA04-9 ? ? ? ? plunge:31

      """
    stdout = """
      sheet,core,azimuth,plunge,method,note
      site.txt,RA04-1,45.62,42.00,sun,checked
      site.txt,RA04-2,7.24,35.50,sun,checked
      site.txt,RA04-3,134.63,60.00,sun,chosen
      site.txt,RA04-4,,18.00,,site in doubt
      site.txt,RA04-5,14.18,20.00,sun,checked
      site.txt,RA04-6,,51.00,,rejected
      site.txt,RA04-7,64.80,47.00,chart,chosen
      site.txt,RA04-8,,29.00,,site in doubt
      site.txt,RA04-9,,31.00,,no reading

      """
    expect list_sheet(rainier + lines) == CommandResult { exit_code: 1, stdout }
  })
}

test "the chart's declination is added if the accepted cores cancel out" with scenarios {
  with_tool(() => {
    stdout = """
      sheet,core,azimuth,plunge,method,note
      site.txt,A,45.62,5.00,sun,checked
      site.txt,B,45.62,5.00,sun,checked
      site.txt,C,45.62,5.00,sun,checked
      site.txt,D,114.80,5.00,chart,unchecked

      """
    expect list_sheet(sheet_that_cancels_out) == CommandResult { stdout }
  })
}

test "a doubtful sun or a missing reading leaves the azimuth empty" with scenarios {
  with_tool(() => {
    lines = """
      KI-1 2026-05-17 05:44:10 10 249.24 plunge:10
      KI-2 2026-05-17 02:30 30 ? plunge:20
      KI-3 2026-05-17 11:56:50 70 ? plunge:30
      KI-4 2026-05-17 11:56:50 80 ? plunge:40 use:sun
      KI-5 2026-05-17 02:30 ? 360 plunge:50
      KI-6 2026-05-17 ? 50 120 use:sun
      KI-7 2026-05-17 09:00 50 ? plunge:70 use:magnetic
      KI-8 2026-05-17 05:44:10 10 ? plunge:80 use:sun
      KI-9 2026-05-17 05:45:00 30 ? plunge:90 use:sun

      """
    stdout = """
      sheet,core,azimuth,plunge,method,note
      site.txt,KI-1,258.94,10.00,sun,checked
      site.txt,KI-2,,20.00,,sun warning
      site.txt,KI-3,,30.00,,sun warning
      site.txt,KI-4,348.33,40.00,sun,chosen
      site.txt,KI-5,9.50,50.00,chart,unchecked
      site.txt,KI-6,,,,no reading
      site.txt,KI-7,,70.00,,no reading
      site.txt,KI-8,,80.00,,sun warning
      site.txt,KI-9,279.01,90.00,sun,chosen

      """
    expect list_sheet(kilauea + lines) == CommandResult { exit_code: 1, stdout }
  })
}

test "a sun that wasn't up gives no azimuth, even if it was chosen" with scenarios {
  with_tool(() => {
    lines = """
      A 2026-07-14 1:30 123.5 ? plunge:4 use:sun
      B 2026-07-14 13:30 123.5 ? plunge:5 use:sun

      """
    stdout = """
      sheet,core,azimuth,plunge,method,note
      site.txt,A,,4.00,,sun warning
      site.txt,B,132.71,5.00,sun,chosen

      """
    expect list_sheet(rainier + lines) == CommandResult { exit_code: 1, stdout }
  })
}

test "at night, only an accepted core gets the sun's azimuth" with scenarios {
  with_tool(() => {
    lines = """
      A 2026-07-14 1:30 123.5 118 plunge:4 use:sun
      B 2026-07-14 1:30 123.5 118 plunge:5
      C 2026-07-14 1:30 123.5 118 plunge:6 use:magnetic
      D 2026-07-14 1:30 123.5 293 plunge:7 use:sun
      E 2026-07-14 1:30 123.5 293 plunge:8
      F 2026-07-14 1:30 ? 118 plunge:9 use:sun
      G 2026-07-14 10:31 201 97 plunge:10 use:sun

      """
    stdout = """
      sheet,core,azimuth,plunge,method,note
      site.txt,A,,4.0,,sun warning
      site.txt,B,,5.0,,rejected
      site.txt,C,132.8,6.0,chart,chosen
      site.txt,D,307.8,7.0,sun,chosen
      site.txt,E,307.8,8.0,sun,checked
      site.txt,F,,9.0,,no reading
      site.txt,G,134.6,10.0,sun,chosen

      """
    expect list_sheet(rainier + lines, "--lab --decimals 1")
      == CommandResult { exit_code: 1, stdout }
  })
}

test "each sheet in the list is its own site" with scenarios {
  with_tool(() => {
    american = """
      RA04-1 2026-07-14 9:42 123.5 29.5 plunge:42
      RA04-2 2026-07-14 10:05 80 351 plunge:35.5
      RA04-4 2026-07-14 ? ? 100 plunge:18
      RA04-5 2026-07-14 11:20 66 357.5 plunge:20

      """
    icelandic = """
      HE1,top 2026-06-30 10:00 40 347 plunge:25
      HE2-1" 2026-06-30 10:30 200 155 plunge:30
      HE3 2026-06-30 11:00 ? 5 plunge:35

      """
    write_file("ra04.txt", rainier + american)
    write_file("iceland/he.txt", settings_with("64.1", "-21.2", "0", "-11.5") + icelandic)
    stdout = """
      sheet,core,azimuth,plunge,method,note
      ra04.txt,RA04-1,45.62,42.00,sun,checked
      ra04.txt,RA04-2,7.24,35.50,sun,checked
      ra04.txt,RA04-4,116.35,18.00,local,unchecked
      ra04.txt,RA04-5,14.18,20.00,sun,checked
      iceland/he.txt,"HE1,top",334.84,25.00,sun,checked
      iceland/he.txt,"HE2-1""\",142.84,30.00,sun,checked
      iceland/he.txt,HE3,353.50,35.00,chart,unchecked

      """
    expect run_command("--lab ra04.txt iceland/he.txt") == CommandResult { stdout }

    in_degrees = """
      sheet,core,azimuth,plunge,method,note
      ra04.txt,RA04-1,46,42,sun,checked
      ra04.txt,RA04-2,7,36,sun,checked
      ra04.txt,RA04-4,116,18,local,unchecked
      ra04.txt,RA04-5,14,20,sun,checked
      iceland/he.txt,"HE1,top",335,25,sun,checked
      iceland/he.txt,"HE2-1""\",143,30,sun,checked
      iceland/he.txt,HE3,354,35,chart,unchecked

      """
    expect run_command("--lab --decimals 0 ra04.txt iceland/he.txt")
      == CommandResult { stdout: in_degrees }
  })
}

test "there's no list if a later sheet repeats a name or has a mistake" with scenarios {
  with_tool(() => {
    (lines, stderr) = each([
      (
        "KI-1 ? ? ? 10 plunge:5\nra04-1 ? ? ? 20 plunge:6\n",
        "b.txt:7: core ra04-1 is already on line 6 of a.txt\n",
      ),
      (
        "KI-1 ? ? ? 10 plunge:90.01\n",
        "b.txt:6: the plunge is \"90.01\", but should be degrees from -90 to 90\n",
      ),
    ])
    write_file("a.txt", rainier + "RA04-1 2026-07-14 9:42 123.5 31 plunge:42\n")
    write_file("b.txt", kilauea + lines)
    expect run_command("--lab a.txt b.txt") == CommandResult { exit_code: 2, stderr }
  })
}

test "no sheet's trouble hides another's" with scenarios {
  with_tool(() => {
    write_file("first", settings + "b ? ? ? 400\nc ? ? ? ? use:both\n")
    write_file("good", good_sheet)
    write_file("last", settings.replace("tolerance", "#"))
    stderr = """
      first:6: the magnetic azimuth is "400", but should be degrees from 0 to 360
      first:7: the compass to use is "both", but should be sun or magnetic
      orient: "missing": no such file or folder
      last: tolerance is missing, and should be degrees from 0 to 180
      good:6: core a is already on line 6 of good

      """
    expect run_command("--lab first good missing good last")
      == CommandResult { exit_code: 2, stderr }
    expect run_command("--lab good missing")
      == CommandResult { exit_code: 2, stderr: "orient: \"missing\": no such file or folder\n" }
  })
}

test "a list needs work if any sheet has no core" with scenarios {
  with_tool(() => {
    write_file("empty", settings)
    expect run_command("--lab empty") == CommandResult { exit_code: 1, stdout: list_heading }

    stdout = list_heading + "site.txt,a,5.00,2.00,chart,unchecked\n"
    expect list_sheet(settings + "a ? ? ? 1 plunge:2", "--lab empty")
      == CommandResult { exit_code: 1, stdout }
  })
}

test "a sheet's path is listed as it was typed" with scenarios {
  with_tool(() => {
    write_file("trip/site", settings + "a ? ? ? ?")
    path = each("./trip/site", "trip/./site", "trip//site")
    expect run_command("--lab {path}").stdout == "{list_heading}{path},a,,,,no reading\n"
  })
}

test "with --lab, a mistake names its sheet as it was typed" with scenarios {
  with_tool(() => {
    write_file("trip/a.txt", rainier + "A ? ? ? 400\n")
    stderr = """
      orient: "missing.txt": no such file or folder
      trip/./a.txt:6: the magnetic azimuth is "400", but should be degrees from 0 to 360

      """
    expect run_command("--lab missing.txt trip/./a.txt") == CommandResult { exit_code: 2, stderr }
  })
}

test "--lab opens no editor, and creates no sheet" with scenarios {
  with_editor(() => {
    plan_typing(good_core)
    expect run_command("--lab site") == CommandResult { exit_code: 1, stdout: list_heading }
    expect run_command("--lab new").exit_code == 2
    expect read_file("site") == settings and read_file("new") is none
    expect temporary_files().is_empty()
  })
}

test "the list has two decimals, unless it's asked for fewer" with scenarios {
  with_tool(() => {
    lines = """
      C1 ? ? ? 85.15 plunge:-12.25
      C2 ? ? ? 10.45 plunge:-0.04
      C3 ? ? ? 10.44 plunge:-0.05
      C4 ? ? ? 165.2 plunge:89.95
      C5 ? ? ? 200.04 plunge:33.35

      """
    in_hundredths = """
      sheet,core,azimuth,plunge,method,note
      site.txt,C1,99.95,-12.25,chart,unchecked
      site.txt,C2,25.25,-0.04,chart,unchecked
      site.txt,C3,25.24,-0.05,chart,unchecked
      site.txt,C4,180.00,89.95,chart,unchecked
      site.txt,C5,214.84,33.35,chart,unchecked

      """
    in_tenths = """
      sheet,core,azimuth,plunge,method,note
      site.txt,C1,100.0,-12.3,chart,unchecked
      site.txt,C2,25.3,0.0,chart,unchecked
      site.txt,C3,25.2,-0.1,chart,unchecked
      site.txt,C4,180.0,90.0,chart,unchecked
      site.txt,C5,214.8,33.4,chart,unchecked

      """
    expect list_sheet(rainier + lines, each("--lab", "--lab --decimals 2"))
      == CommandResult { stdout: in_hundredths }
    expect run_command("--lab site.txt --decimals 1") == CommandResult { stdout: in_tenths }
  })
}

test "a list in whole degrees is still worked out in hundredths" with scenarios {
  with_tool(() => {
    lines = """
      W1 2026-07-14 9:42 123.5 27.81 plunge:2.5
      W2 2026-07-14 9:42 123.5 27.82 plunge:-0.49
      W3 2026-07-14 10:05 80 351 plunge:-0.5
      W4 2026-07-14 ? ? 100.4 plunge:-89.5
      W5 2026-07-14 ? ? 29.7 plunge:10.45

      """
    stdout = """
      sheet,core,azimuth,plunge,method,note
      site.txt,W1,,3,,rejected
      site.txt,W2,46,0,sun,checked
      site.txt,W3,7,-1,sun,checked
      site.txt,W4,115,-90,chart,unchecked
      site.txt,W5,45,10,chart,unchecked

      """
    expect list_sheet(rainier + lines, "--decimals 0 --lab")
      == CommandResult { exit_code: 1, stdout }
  })
}

test "the list never has an azimuth of 360, and rounds its two-decimal numbers" with scenarios {
  with_tool(() => {
    (decimals, cells) = each([(2, "359.95,10.45"), (1, "0.0,10.5"), (0, "0,10")])
    expect list_sheet(settings + "a ? ? ? 355.949 plunge:10.449", "--lab --decimals {decimals}")
      == CommandResult { stdout: "{list_heading}site.txt,a,{cells},chart,unchecked\n" }
  })
}
