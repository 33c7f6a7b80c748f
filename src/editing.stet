// Lets the geologist edit a sheet. The editor works on a copy, which replaces the sheet in one
// step.
import codec
import exec
import file_changes
import io
import user
import ./messages { complain }

// What a sheet that doesn't exist yet starts as.
const template: [u8] = embed "template.txt"

// The umask is taken from this, as for any new text file. Without it, a new sheet would be private.
const new_sheet_mode = 0o666

// Stands for a character that couldn't be read.
const replacement = "\u{fffd}"

// The sheet doesn't hold what was in the editor, for this reason.
pub data NotSaved { message: Text }

// Returns the sheet's new text. It's saved whatever mistakes it has, so that no work is lost,
// unless it was emptied.
pub fn edit_sheet(path: Path) -> Text {
  // The sheet is only ever replaced by what the editor saved.
  claim before file_changes.Snapshot.replace_if_unchanged(_, _, contents) {
    last user.any_editor returned outcome and outcome is :saved(text) and text.bytes == contents
  }

  // The editor starts from the sheet as it was read, and a save expects it to still be that way.
  claim before file_changes.snapshot(from, _) { from == path and user.any_editor never called }
  claim before user.any_editor(given, _, _) {
    last file_changes.snapshot returned seen
      and given.bytes == if seen.bytes is some(existing) { existing } else { template }
  }

  claim before file_changes.Snapshot.replace_if_unchanged(expected, target, _) {
    target == path and last file_changes.snapshot returned seen and seen.bytes == expected.bytes
  }

  // No sheet is ever wiped, or created with nothing in it.
  claim before file_changes.Snapshot.replace_if_unchanged(_, _, contents) {
    contents.utf8() is some(text) and not text.is_blank()
  }

  // Emptying the text cancels the edit, and no file is written.
  claim after user.any_editor(given, _, _) returned outcome {
    if outcome is :saved(text) and text != given and text.is_blank() {
      fails and save never called and rescue never called
    }
  }

  // Any other change either reaches the sheet or is rescued.
  claim after user.any_editor(given, _, _) returned outcome {
    if outcome is :saved(text) and text != given and not text.is_blank() {
      if succeeds {
        file_changes.Snapshot.replace_if_unchanged(_, _, text.bytes) returned _
      } else {
        rescue(_, text) called
      }
    }
  }

  // Only a replacement character keeps such a change from being offered to the sheet.
  claim after user.any_editor(given, _, _) returned outcome {
    if outcome is :saved(text)
        and text != given
        and not text.is_blank()
        and not text.contains(replacement) {
      file_changes.Snapshot.replace_if_unchanged(_, path, text.bytes) called
    }
  }

  // A save may hang or be killed, so the edit is put somewhere else first, if it can be.
  claim before file_changes.Snapshot.replace_if_unchanged(_, _, contents) {
    io.save_private(_, contents) called
  }

  // What's checked next is what the editor saved.
  claim if succeeds {
    last user.any_editor returned outcome and outcome is :saved(text) and text == result
  }

  // It's also what the sheet holds, having been written there or read from it since the editor
  // closed.
  claim after user.any_editor(_, _, _) returned _ {
    if succeeds {
      file_changes.Snapshot.replace_if_unchanged(_, path, result.bytes) returned _
        or any io.read(from, _) returned contents { from == path and contents == result.bytes }
    }
  }

  // A report never passes for one on an edit that didn't arrive. If the sheet wasn't saved, then
  // something is said, either here or by the failure.
  claim if succeeds { save returned _ or Log.line called }

  // No other file is written.
  claim before rescue(file, _) { last spare_path returned spare and file == spare }
  claim never uses files except [files.read, user.any_editor, save, rescue]

  opened = file_changes.snapshot(path)
  bytes: [u8] = if opened.bytes is some(existing) { existing } else { template }
  original = bytes.utf8() else fail io.error(path, :not_utf8)
  edited = run_editor(original)
  is_new = opened.bytes is none
  match ending_of(original, edited, is_new) {
    :changed => save(path, opened, edited)
    :unchanged => confirm_unchanged(path, edited)
    :untouched_template => fail NotSaved {
      message: "nothing was filled in, so {path} wasn't created. {wait_advice()}",
    }
    :emptied => {
      effect = if is_new { "created" } else { "changed" }
      fail NotSaved { message: "the edit was empty, so {path} wasn't {effect}" }
    }
    :garbled => {
      why = "the editor didn't save UTF-8, or a new word has U+FFFD, so {path} wasn't changed"
      loss = "Characters that weren't UTF-8 are lost"
      fail NotSaved { message: "{why}. {loss}. {rescue(spare_path(), edited)}" }
    }
  }

  edited
}

// What became of the text in the editor.
type Ending = changed | unchanged | untouched_template | emptied | garbled

fn ending_of(original: Str, edited: Str, is_new: Bool) -> Ending {
  if edited == original {
    return if is_new { :untouched_template } else { :unchanged }
  }

  if edited.is_blank() { return :emptied }
  if is_garbled(original, edited) { :garbled } else { :changed }
}

// Says that no edit arrived, and fails unless the sheet still holds the text that will be checked.
fn confirm_unchanged(path: Path, text: Str) {
  complain("orient: the sheet wasn't changed in the editor. {wait_advice()}")
  if io.read(path) != text.bytes {
    fail NotSaved { message: "{changed_meanwhile(path)}, so it wasn't checked" }
  }
}

// An editor that returned at once looks just like one that was closed with no change.
fn wait_advice() -> Text {
  "The editor has to wait for you, as `code --wait` does."
    + " Anything that it saves later is in the temporary folder, {io.temp_folder()}"
}

// `user.any_editor` turns bytes that aren't UTF-8 into replacement characters, and doesn't say so.
// So one is only trusted in a word that the sheet already had, and no more often than it had it.
fn is_garbled(original: Str, edited: Str) -> Bool {
  if not edited.contains(replacement) { return false }

  var added = Map<Text, Int>()
  for word in edited.words() {
    if word.contains(replacement) { added.increment(word) }
  }

  for word in original.words() {
    if edit added.get(word) is some(count) { count -= 1 }
  }

  added.any((_, count) => count > 0)
}

// The editor's copy is gone by now, so `edited` may be all that's left of an evening's typing.
fn save(path: Path, opened: file_changes.Snapshot, edited: Str) {
  claim if fails {
    rescue(_, edited) called
  } else {
    file_changes.Snapshot.replace_if_unchanged(_, _, edited.bytes) returned _
  }

  // Apart from the sheet, only the spare copy is touched, and it stays until the sheet has the
  // edit.
  claim before io.save_private(file, _) { last spare_path returned spare and file == spare }
  claim before io.remove(file, _) {
    last spare_path returned spare
      and file == spare
      and file_changes.Snapshot.replace_if_unchanged(_, path, edited.bytes) returned _
  }

  claim never uses files except [
    files.read,
    file_changes.Snapshot.replace_if_unchanged,
    io.save_private,
    io.remove,
  ]

  spare = spare_path()
  io.save_private(spare, edited) catch _ {}  // The sheet's own disk may still have room.
  opened.replace_if_unchanged(path, edited, mode: new_sheet_mode) catch e {
    why: Text = if e.reason is :changed { changed_meanwhile(path) } else { "couldn't save {e}" }
    fail NotSaved { message: "{why}. {rescue(spare, edited)}" }
  }

  io.remove(spare, durable: false) catch _ {}  // A copy that's left over does no harm.
}

fn spare_path() -> Path { "{io.temp_folder()}/orient-{codec.hex(Random.bytes(6))}.txt" }

fn changed_meanwhile(path: Path) -> Text {
  "{path} was changed by something else while you were editing it"
}

// Puts the edit in `file` or else prints it, and returns a sentence that says where it is.
fn rescue(file: Path, edited: Str) -> Text {
  claim io.print_error(edited) called or any io.save_private(kept, contents) returned _ {
    contents == edited.bytes and result == "Your edit is in {kept}"
  }

  claim before io.save_private(kept, _) { kept == file }
  claim never uses files except [files.read, io.save_private]

  io.save_private(file, edited) catch e {
    io.print_error(edited)
    return "Your edit is printed above, since it couldn't be put in {e}"
  }

  "Your edit is in {file}"
}

fn run_editor(text: Str) -> Text {
  match user.any_editor(text, io.temp_folder(), ".txt") {
    :saved(edited) => edited
    :no_editor => fail NotSaved { message: "set VISUAL or EDITOR to your editor, or use --no-edit" }
    :failed(status) => fail NotSaved { message: editor_failure(status) }
    :draft_left(draft, status) => fail NotSaved {
      message: "{editor_failure(status)}. Your edit is in {draft}",
    }
  }
}

fn editor_failure(status: exec.ExitStatus) -> Text {
  how: Text = match status {
    :exited(code) => "exited with {code}"
    :killed(signal) => "was ended by signal {signal}"
    else => "couldn't be run"
  }

  "the editor {how}, so the sheet wasn't changed"
}
