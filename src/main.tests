// Runs the real main on a simulated machine, for the tests in end_to_end/.
import io
import tasks
import server/scenarios { CommandResult, run_command, start_command, write_file }
import ./sample_site { settings }

pub fn with_tool(scene: fn()) { scenarios.run(main, autostart: false, scene) }

pub fn check_sheet(contents: [u8]) -> CommandResult {
  write_file("site", contents)
  run_command("--no-edit site")
}

pub fn list_sheet(contents: Str, options: Str = "--lab") -> CommandResult {
  write_file("site.txt", contents)
  run_command("{options} site.txt")
}

// Adds what was typed to the end of the file, and quits a minute later. Like vim, it starts by
// emptying the file for ":%d", and exits with 1 after ":cq".
fn fake_editor(_program: Str) -> u8 {
  file = Env.get("APP_FILE") else panic("user.any_editor names the file in this variable")
  {
    typed = io.read("/tmp/typed")
    text = typed.strip_suffix(":cq") else typed
    io.save("{file}", text.strip_prefix(":%d") else concat([io.read("{file}"), text]))
    _ = tasks.sleep(1m)
    if typed.ends_with(":cq") { 1 } else { 0 }
  } catch e {
    panic("the fake editor failed: {e}")
  }
}

// The sheet "site" starts with its settings and no cores.
pub fn with_editor(scene: fn()) {
  scenarios.run(
    main,
    autostart: false,
    settings: ["EDITOR=fake"],
    files: [("site", settings)],
    other_programs: fake_editor,
    scene,
  )
}

// Sets what the fake editor types, if it's opened.
pub fn plan_typing(typed: [u8]) { write_file("/tmp/typed", typed) }

pub fn edit_by_typing(typed: [u8]) -> CommandResult {
  plan_typing(typed)
  run_command("site")
}

// Returns while the editor is still open, with what was typed already saved in its copy.
pub fn start_edit(typed: [u8]) -> scenarios.HostProcess {
  plan_typing(typed)
  process = start_command("site")
  scenarios.wait(10s)
  process
}

// Returns what's in the temporary folder, apart from what the fake editor types.
pub fn temporary_files() -> List<List<u8>> {
  var found = List<List<u8>>()
  scenarios.main_host().edit_disk(
    disk => for name, contents in disk.files {
      if name.contains("tmp/") and not name.ends_with("typed") { found.push(contents) }
    }
  )

  found
}
