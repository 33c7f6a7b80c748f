// Which names count as the same core, in one sheet or across several.
import server/scenarios { CommandResult, run_command, write_file }
import ../main { check_sheet, list_sheet, with_tool }
import ./samples { list_heading, rainier }

const first_core = "RA04-1 2026-07-14 9:42 123.5 31 plunge:42\n"

test "a control character or another dash doesn't make a core count twice" with scenarios {
  with_tool(() => {
    (name, printed) = each([("RA04-1\u{1}", `RA04-1\x01`), ("RA04\u{2013}1", "RA04\u{2013}1")])
    stderr = "site:7: core {printed} is already on line 6\n"
    expect check_sheet("{rainier}{first_core}{name} 2026-07-14 9:42 123.5 31\n")
      == CommandResult { exit_code: 2, stderr }
  })
}

test "another dash and a blank Braille cell don't hide a repeat in another sheet" with scenarios {
  with_tool(() => {
    name = "ra04\u{2013}1\u{2800}"
    write_file("a.txt", rainier + first_core)
    write_file("b.txt", "{rainier}{name} 2026-07-14 10:05 80 353 plunge:35\n")
    stderr = "b.txt:6: core {name} is already on line 6 of a.txt\n"
    expect run_command("--lab a.txt b.txt") == CommandResult { exit_code: 2, stderr }
  })
}

test "a name of blank Braille cells and control characters is a mistake" with scenarios {
  with_tool(() => {
    stderr =
      "site:7: this line starts with a character that doesn't show, which should be deleted\n"
    expect check_sheet("{rainier}{first_core}\u{2800}\u{7f} 2026-07-14 10:05 80 353\n")
      == CommandResult { exit_code: 2, stderr }
  })
}

test "a name keeps its own dash, and a missing dash or a Cyrillic letter makes another name"
    with scenarios {
  with_tool(() => {
    lines = """
      RA04\u{2013}1 2026-07-14 9:42 123.5 31 plunge:42
      RA041 2026-07-14 10:05 80 353 plunge:35
      R\u{410}04-1 2026-07-14 11:20 66 358.5 plunge:20

      """
    stdout = """
      sheet,core,azimuth,plunge,method,note
      site.txt,RA04\u{2013}1,45.62,42.00,sun,checked
      site.txt,RA041,7.24,35.00,sun,checked
      site.txt,R\u{410}04-1,14.18,20.00,sun,checked

      """
    expect list_sheet(rainier + lines) == CommandResult { stdout }
  })
}

test "a line with a blank Braille cell before its # is listed as a core" with scenarios {
  with_tool(() => {
    write_file("empty.txt", rainier)
    write_file("trip/a.txt", "{rainier}\u{2800}#b 2026-07-14 9:42 123.5 31 plunge:7\n")
    stdout = "{list_heading}./trip//a.txt,\u{2800}#b,45.62,7.00,sun,checked\n"
    expect run_command("--lab --lab empty.txt ./trip//a.txt")
      == CommandResult { exit_code: 1, stdout }
  })
}
