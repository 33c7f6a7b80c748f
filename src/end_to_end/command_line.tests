// Which command lines are refused, and what the message names.
import server/scenarios { CommandResult, read_file, run_command, write_file }
import ../main { list_sheet, plan_typing, with_editor, with_tool }
import ../sample_site { settings }
import ./samples { good_core, good_sheet }

test "a wrong command line isn't taken for a verdict on the sheet" with scenarios {
  with_tool(() => {
    write_file("site", good_sheet)
    result = run_command(each("", "--no-edit", "--noedit site", "--no-edit site site", "--lab"))
    expect result.exit_code == 2 and result.stdout == ""
  })
}

test "without --lab, a second sheet is refused before any editor opens" with scenarios {
  with_editor(() => {
    plan_typing(good_core)
    stderr = "orient: too many arguments for SHEET: expected 1 (see --help)\n"
    expect run_command(each("site other", "--no-edit site other"))
      == CommandResult { exit_code: 2, stderr }
    expect read_file("site") == settings
  })
}

test "without --lab, --decimals is refused before any editor opens" with scenarios {
  with_editor(() => {
    plan_typing(good_core)
    operands = each("site", "--no-edit site", "site other")
    expect run_command("--decimals {each(0..=2)} {operands}")
      == CommandResult { exit_code: 2, stderr: "orient: --decimals needs --lab (see --help)\n" }
    expect read_file("site") == settings
  })
}

test "a number of decimals other than 0, 1 or 2 is refused" with scenarios {
  with_tool(() => {
    option = each("--decimals 3", "--decimals -1", "--decimals 1.5", "--decimals=", "--decimals")
    result = list_sheet(good_sheet, "{option} --lab")
    expect result.exit_code == 2 and result.stdout == "" and result.stderr.contains("--decimals")
  })
}

test "--decimals is named if its number is forgotten" with scenarios {
  with_tool(() => {
    stderr = "orient: --decimals has to be an integer (see --help)\n"
    expect list_sheet(good_sheet, "--lab --decimals") == CommandResult { exit_code: 2, stderr }
  })
}

test "--decimals can't be given twice, whatever its values" with scenarios {
  with_tool(() => {
    stderr = "orient: --decimals was given twice (see --help)\n"
    expect list_sheet(good_sheet, "--lab --decimals {each(7, 1)} --decimals 1")
      == CommandResult { exit_code: 2, stderr }
  })
}

// Reads a command line by hand. Returns the option or the operand that it gets wrong, if any.
fn fault_in(words: [Text]) -> Text? {
  var numbers = List<Text>(), sheet_count = 0
  for at, word in words {
    if word == "--decimals" {
      numbers.push(words.get(at + 1) else "")
    } else if word.strip_prefix("--decimals=") is some(number) {
      numbers.push(number)
    } else if not word.starts_with("--") and words.get(at - 1) != "--decimals" {
      sheet_count += 1
    }
  }

  if numbers is not ([] | ["0" | "1" | "2"]) { return "--decimals" }
  if sheet_count == 0 { return "SHEET" }
  if words.has("--lab") { return none }
  if not numbers.is_empty() { return "--decimals" }
  if sheet_count > 1 { "SHEET" } else { none }
}

const command_words: List<Text> = [
  "--lab", "--no-edit", "--decimals", "--decimals=2", "--decimals=x", "1", "7", "site",
]

type CommandWord = Int where 0 <= it < 8
type CommandLine = List<CommandWord> where it.size <= 6

fn expect_fault_is_named(words: [Text]) {
  result = run_command(words.join(" "))
  if fault_in(words) is some(fault) {
    expect result.exit_code == 2 and result.stdout == "" and result.stderr.contains(fault)
  } else {
    expect not result.stderr.contains("--help")
  }
}

test "any three words are refused just if they're wrong, and the fault is named" with scenarios {
  first = each(command_words)
  with_tool(() => {
    write_file("site", good_sheet)
    for second in command_words {
      for third in command_words { expect_fault_is_named([first, second, third]) }
    }
  })
}

test "a drawn command line is refused just if it's wrong" (line: CommandLine) with scenarios {
  with_tool(() => {
    write_file("site", good_sheet)
    expect_fault_is_named(line.map(at => command_words[at]))
  })
}
