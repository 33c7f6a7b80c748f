// What the lines of a sheet mean, for the parser's claims. None of this is built.
part of sheet

spec fn starts_comment(line: [u8], at: Int) -> Bool {
  0 <= at < line.size and line[at] == '#' and (at == 0 or line[at - 1].is_space())
}

// Anything but a setting, a comment or a blank line has to be a core.
spec fn is_core_line(line: Str) -> Bool {
  content = without_comment(line)
  not content.has('=') and not content.is_blank()
}

// A reading is left out only where the sheet has a gap. Otherwise it's what its word converts to.
spec fn is_read_from<T: Exact>(reading: T?, word: Str, converted: T?) -> Bool {
  if word == "?" {
    reading is none
  } else {
    converted is not none and identical(reading, converted)
  }
}

spec fn describes(line: Str, core: Core) -> Bool {
  without_comment(line).words().list() is [name, date, clock, shadow, magnetic]
    and core.name == name
    and is_read_from(core.date, date, time.Date.parse(date))
    and is_read_from(core.time, clock, values.time_of_day(clock))
    and is_read_from(core.shadow_angle, shadow, values.dial_reading(shadow))
    and is_read_from(core.magnetic, magnetic, values.dial_reading(magnetic))
}

// There's a core for each line that has to be one, in order, and no others.
spec fn are_cores_of(cores: [Core], lines: [Str]) -> Bool {
  core_lines = lines.filter(line => is_core_line(line))
  cores.size == core_lines.size and every at, core in cores { describes(core_lines[at], core) }
}
