// Lets the geologist edit a sheet. The editor works on a copy, which replaces the sheet in one
// step.
import exec
import file_changes
import io
import user

// The edit didn't reach the sheet, for this reason.
pub data NotSaved { message: Text }

// Returns the sheet's new text. It's saved whatever mistakes it has, so that no work is lost.
pub fn edit_sheet(path: Path) -> Text {
  before = file_changes.snapshot(path)
  bytes = before.bytes else fail io.error(path, :missing)
  original = bytes.utf8() else fail io.error(path, :not_utf8)
  edited = run_editor(original)
  if edited != original { before.replace_if_unchanged(path, edited) }
  edited
}

fn run_editor(text: Str) -> Text {
  match user.any_editor(text, io.temp_folder(), ".txt") {
    :saved(edited) => edited
    :no_editor => fail NotSaved { message: "set VISUAL or EDITOR to your editor, or use --no-edit" }
    :failed(status) => fail NotSaved { message: editor_failure(status) }
    :draft_left(draft, status) => fail NotSaved {
      message: "{editor_failure(status)}. Your edit is in {draft}",
    }
  }
}

fn editor_failure(status: exec.ExitStatus) -> Text {
  ending: Text = match status {
    :exited(code) => "exited with {code}"
    :killed(signal) => "was ended by signal {signal}"
    else => "couldn't be run"
  }

  "the editor {ending}, so the sheet wasn't changed"
}
