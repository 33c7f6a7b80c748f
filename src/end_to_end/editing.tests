// Editing a sheet: what is saved, what is kept aside and what is said.
import sim
import server/scenarios { CommandResult, read_file, run_command, write_file }
import ../main { check_sheet, edit_by_typing, start_edit, temporary_files, with_editor, with_tool }
import ../sample_site { settings }
import ./drawn_cores { DrawnCore }
import ./samples { good_core, good_report, good_sheet }

test "an edit is saved and then checked" with scenarios {
  with_editor(() => {
    expect edit_by_typing(good_core) == CommandResult { stdout: good_report }
    expect read_file("site") == good_sheet
    expect temporary_files().is_empty()
  })
}

const wait_advice = "The editor has to wait for you, as `code --wait` does."
  + " Anything that it saves later is in the temporary folder, /tmp"

const unchanged_notice = "orient: the sheet wasn't changed in the editor. {wait_advice}\n"

test "a sheet that's left as it was is still checked, with a word about waiting" with scenarios {
  with_editor(() => {
    write_file("site", good_sheet)
    expect edit_by_typing("") == CommandResult { stdout: good_report, stderr: unchanged_notice }
  })
}

test "an unchanged text adds the advice to wait to what --no-edit gives, and nothing else" (
  drawn: List<DrawnCore>,
  ending: Text,
) with scenarios {
  var sheet = Text(each("", settings, good_sheet))
  for index, core in drawn { sheet.add("c{index} {core.readings()}\n") }
  sheet.add(each<Text>("", ending))

  with_editor(() => {
    checked = check_sheet(sheet)
    expect not checked.stderr.contains(wait_advice)
    expect edit_by_typing("")
      == CommandResult { ..checked, stderr: unchanged_notice + checked.stderr }
    expect read_file("site") == sheet and temporary_files().is_empty()
  })
}

test "an edit is saved even if it has mistakes, and such a sheet can be opened again"
    with scenarios {
  with_editor(() => {
    expect edit_by_typing("a 1994-05-23").exit_code == 2
    expect read_file("site") == settings + "a 1994-05-23"
    expect edit_by_typing(" 16:09 68 150\n") == CommandResult { stdout: good_report }
  })
}

test "an emptied edit doesn't wipe the sheet" with scenarios {
  with_editor(() => {
    write_file("site", good_sheet)
    result = edit_by_typing(":%d")
    expect read_file("site") == good_sheet

    stderr = "orient: the edit was empty, so site wasn't changed\n"
    expect result == CommandResult { exit_code: 2, stderr }
  })
}

table Blank       | text: Str {
  space           | " "
  tab             | "\t"
  line_feed       | "\n"
  carriage_return | "\r"
  vertical_tab    | "\u{b}"
  no_break_space  | "\u{a0}"
  wide_space      | "\u{3000}"
  zero_width      | "\u{200b}"
  byte_order_mark | "\u{feff}"
}

test "an edit is canceled exactly when it changes the text and leaves it blank" (
  blanks: List<Blank>,
  at: u8,
) with scenarios {
  sheet = each<Text?>(none, "", "\n", good_sheet)
  left = each("", "#")
  var parts = blanks.map(blank => blank.text)
  parts.insert(Int(at) % (parts.size + 1), left)
  edited = parts.join("")

  with_editor(() => {
    if sheet is some(text) { write_file("site", text) } else { scenarios.remove_file("site") }
    result = edit_by_typing(":%d{edited}")
    expect result.exit_code == 2 and result.stdout == ""
    expect temporary_files().is_empty()
    if left == "" and sheet != edited {
      expect read_file("site") == sheet
      effect = if sheet is none { "created" } else { "changed" }
      expect result.stderr == "orient: the edit was empty, so site wasn't {effect}\n"
    } else {
      expect read_file("site") == edited
      expect result.stderr.contains("latitude is missing")
    }
  })
}

// Returns what's in the file that a message names.
fn kept_edit(stderr: Str) -> Text? {
  read_file((try stderr.cut_text("Your edit is in ").1).trim())
}

test "an editor that fails leaves the sheet alone, and its draft is kept" with scenarios {
  with_editor(() => {
    message = "orient: the editor exited with 1, so the sheet wasn't changed"
    expect edit_by_typing(":cq") == CommandResult { exit_code: 2, stderr: message + "\n" }

    result = edit_by_typing(good_core + ":cq")
    expect result.exit_code == 2 and result.stderr.starts_with(message)
    expect kept_edit(result.stderr) == good_sheet
    expect read_file("site") == settings
  })
}

test "an editor that empties the text and then fails is reported as having failed" with scenarios {
  with_editor(() => {
    result = edit_by_typing(":%d:cq")
    expect result.exit_code == 2 and result.stderr.starts_with("orient: the editor exited with 1")
    expect read_file("site") == settings
  })
}

test "a sheet that isn't UTF-8 isn't opened, since saving would garble it" with scenarios {
  with_editor(() => {
    write_file("site", [0xb0])
    expect edit_by_typing(good_core).exit_code == 2
    expect scenarios.read_file_bytes("site") == [0xb0]
  })
}

test "an edit that isn't UTF-8 is kept aside, and doesn't garble the sheet" with scenarios {
  with_editor(() => {
    // Whether or not the sheet already has a replacement character. 0xb0 is Latin-1's degree sign.
    sheet = settings + each("", "# K\u{fffd}ln\n")
    write_file("site", sheet)
    result = edit_by_typing(concat([good_core, "# dip 40", [0xb0]]))
    expect result.exit_code == 2 and result.stdout == ""
    expect result.stderr.starts_with("orient: the editor didn't save UTF-8")
    expect kept_edit(result.stderr) == "{sheet}{good_core}# dip 40\u{fffd}"
    expect read_file("site") == sheet

    expect edit_by_typing(good_core + "# dip 40°") == CommandResult { stdout: good_report }
    expect read_file("site") == "{sheet}{good_core}# dip 40°"
  })
}

test "mending one lost character doesn't let another one garble the sheet" with scenarios {
  with_editor(() => {
    sheet = "{good_sheet}# K\u{fffd}ln\n"
    write_file("site", sheet)
    result = edit_by_typing(concat([":%d", good_sheet, "# Koeln, dip 40", [0xb0]]))
    expect result.exit_code == 2 and result.stdout == ""
    expect kept_edit(result.stderr) == "{good_sheet}# Koeln, dip 40\u{fffd}"
    expect read_file("site") == sheet
  })
}

const damaged_words: List<Text> = ["K\u{fffd}ln", "40\u{fffd}", "\u{fffd}"]

type Mending = left | deleted | retyped
type HighByte = u8 where it >= 0x80
type NewWord = ascii | utf8 | latin1(HighByte)

test "the sheet gets the very bytes that the editor saved, or stays as it was" (
  mendings: [Mending; 3],
  new_word: NewWord,
) with scenarios {
  sheet = "{good_sheet}# {damaged_words.join(" ")}\n"
  var saved = concat([good_sheet, "# dip"])
  match new_word {
    :ascii => saved.extend("-")
    :utf8 => saved.extend("°")
    :latin1(byte) => saved.push(byte)
  }

  for at, word in damaged_words {
    match mendings[at] {
      :left => saved.extend("\n# {word}")
      :deleted => {}
      :retyped => saved.extend(" {word.replace("\u{fffd}", "ö")}")
    }
  }

  with_editor(() => {
    write_file("site", sheet)
    result = edit_by_typing(concat([":%d", saved]))
    if saved.utf8() is some(text) {
      expect result == CommandResult { stdout: good_report } and read_file("site") == text
    } else {
      expect result.exit_code == 2 and read_file("site") == sheet
      expect kept_edit(result.stderr) == saved.utf8_lossy()
    }
  })
}

test "with no editor, it says what to do" with scenarios {
  with_tool(() => {
    write_file("site", good_sheet)
    stderr = "orient: set VISUAL or EDITOR to your editor, or use --no-edit\n"
    expect run_command("site") == CommandResult { exit_code: 2, stderr }
  })
}

test "when two people edit at once, one is saved and the other's edit is kept aside"
    with scenarios {
  with_editor(() => {
    first = start_edit(good_core)
    second = edit_by_typing("b ? ? ? ?\n")

    expect first.wait_for_exit(1m) == 0
    expect read_file("site") == good_sheet
    expect second.exit_code == 2 and second.stdout == ""
    expect second.stderr.starts_with("orient: site was changed by something else")
    expect kept_edit(second.stderr) == settings + "b ? ? ? ?\n"
  })
}

test "a sheet that changes under an editor that saves nothing gets no report" with scenarios {
  with_editor(() => {
    write_file("site", good_sheet)
    process = start_edit("")
    with_bad_core = good_sheet + "b 1994-05-23 16:09 68 10\n"
    write_file("site", with_bad_core)

    expect process.wait_for_exit(1m) == 2
    expect process.stdout() == ""
    expect process.stderr()
      .starts_with("{unchanged_notice}orient: site was changed by something else")
    expect read_file("site") == with_bad_core
  })
}

test "the advice to wait comes even if the sheet is removed meanwhile" with scenarios {
  with_editor(() => {
    process = start_edit("")
    scenarios.remove_file("site")

    expect process.wait_for_exit(1m) == 2
    expect process.stderr() == "{unchanged_notice}orient: \"site\": no such file or folder\n"
  })
}

test "an edit that can't be saved anywhere is printed" with scenarios {
  with_editor(() => {
    process = start_edit(good_core)
    scenarios.set_disk_fault(:full, checks_next_run: false)

    expect process.wait_for_exit(1m) == 2
    expect process.stderr().starts_with(good_sheet)
    expect process.stderr().contains("Your edit is printed above")
    expect read_file("site") == settings
  })
}

test "an edit outlasts a save that hangs and is killed" with scenarios {
  with_editor(() => {
    process = start_edit(good_core)
    scenarios.set_disk_fault(:stalled("site"), checks_next_run: false)

    expect process.wait_for_exit(5m) is none
    process.signal(:kill)
    scenarios.set_disk_fault(:ok)
    expect process.wait_for_exit(1m) is not none
    expect read_file("site") == settings
    expect temporary_files() == [copy good_sheet.bytes]
  })
}

test "a power cut at any moment leaves the old sheet or the new one" with scenarios {
  with_editor(() => {
    operation = each(1..=60)
    (result, cut) = sim.pause_at_file_operation(
      operation,
      5m,
      () => edit_by_typing(good_core),
      _ => scenarios.power_loss(),
    )
    if operation == 60 { expect cut is none }  // So no operation was left out.

    saved = read_file("site")
    expect saved == good_sheet or (saved == settings and result.exit_code != 0)
  })
}

test "a new sheet starts from the template, and is only created if it's changed" with scenarios {
  with_editor(() => {
    scenarios.remove_file("site")
    stderr = "orient: nothing was filled in, so site wasn't created. {wait_advice}\n"
    expect edit_by_typing("") == CommandResult { exit_code: 2, stderr }
    expect read_file("site") is none

    // Its only mistakes are the four settings that are left to fill in.
    mistakes =
      edit_by_typing(good_core).stderr.lines().map(line => Text(line.cut_text(" is missing").0))
    expect mistakes
      == ["site:3: latitude", "site:4: longitude", "site:5: utc_offset", "site:6: declination"]
    expect read_file("site") is some(saved) and saved.ends_with(good_core)
  })
}
