// How the tool speaks to the geologist, apart from its report and its list.
import system

// Prints one line on standard error, with any control characters escaped.
pub fn complain(message: Str) {
  claim Log.line.calls.size == 1 and Log.line(system.unquoted_line(message)) called

  Log.line(system.unquoted_line(message))
}
