// What the lines of a sheet mean, for the parser's claims. None of this is built.
part of sheet

spec fn lines_of(text: Str) -> List<Str> { text.trim_prefix("\u{feff}").lines() }

spec fn starts_comment(line: [u8], at: Int) -> Bool {
  0 <= at < line.size and line[at] == '#' and (at == 0 or line[at - 1].is_space())
}

// Anything but a setting, a comment or a blank line has to be a core.
spec fn is_core_line(line: Str) -> Bool {
  content = without_comment(line)
  not content.has('=') and not content.is_blank()
}

// A reading is left out only where the sheet has a gap. Otherwise it's what its word converts to.
spec fn is_read_from<T: Exact>(reading: T?, word: Str, converted: T?) -> Bool {
  if word == "?" {
    reading is none
  } else {
    converted is not none and identical(reading, converted)
  }
}

// Returns what follows the label and its colon, if that's how the word starts.
spec fn after_label(word: Str, label: Str) -> Str? {
  (start, rest) = word.cut(':')
  if start == label { rest } else { none }
}

spec fn has_label(word: Str, label: Str) -> Bool { after_label(word, label) is not none }

// A core may have `plunge:` and `use:`, in either order and once each, and no other word.
spec fn has_only_extras(words: [Str]) -> Bool {
  match words {
    [] => true
    [only] => has_label(only, "plunge") or has_label(only, "use")
    [first, second] => (has_label(first, "plunge") and has_label(second, "use"))
      or (has_label(first, "use") and has_label(second, "plunge"))
    else => false
  }
}

// Returns what the label is given, among the two words that a core may add.
spec fn labeled(words: [Str], label: Str) -> Str? {
  match words {
    [] => none
    [only] => after_label(only, label)
    [first, second, ..] => after_label(first, label) else after_label(second, label)
  }
}

spec fn describes_extras(words: [Str], core: Core) -> Bool {
  plunge = labeled(words, "plunge") else "?"
  has_only_extras(words)
    and is_read_from(core.plunge, plunge, values.plunge(plunge))
    and match labeled(words, "use") {
      some(compass) => core.chosen is not none and core.chosen == values.compass(compass)
      none => core.chosen is none
    }
}

spec fn describes(line: Str, core: Core) -> Bool {
  words = without_comment(line).words().list()
  words is [name, date, clock, shadow, magnetic, ..]
    and core.name == name
    and is_read_from(core.date, date, values.date(date))
    and is_read_from(core.time, clock, values.time_of_day(clock))
    and is_read_from(core.shadow_angle, shadow, values.dial_reading(shadow))
    and is_read_from(core.magnetic, magnetic, values.dial_reading(magnetic))
    and describes_extras(words[5..], core)
}

// There's a core for each line that has to be one, in order, and no others.
spec fn are_cores_of(cores: [Core], lines: [Str]) -> Bool {
  core_lines = lines.filter(line => is_core_line(line))
  cores.size == core_lines.size and every at, core in cores { describes(core_lines[at], core) }
}

// Returns none unless the line gives a value to one of the five settings.
spec fn setting_on(line: Str) -> Setting? {
  (name, some(_)) = without_comment(line).cut('=') else return none
  Setting.from_name(name.trim())
}

spec fn value_on(line: Str) -> Str {
  (_, some(value)) = without_comment(line).cut('=') else return ""
  value.trim()
}

spec fn has_setting(site: Site, setting: Setting, value: Str) -> Bool {
  match setting {
    :latitude => identical(values.latitude(value), some(site.place.latitude))
    :longitude => identical(values.longitude(value), some(site.place.longitude))
    :utc_offset => values.utc_offset(value) == site.utc_offset
    :declination => values.declination(value) == site.declination
    :tolerance => values.tolerance(value) == site.tolerance
  }
}

spec fn has_every_setting(lines: [Str]) -> Bool {
  every setting: Setting {
    any line in lines { setting_on(line) == setting }
  }
}

// Each setting is on some line, and every line that gives it has the site's value.
spec fn is_site_of(site: Site, lines: [Str]) -> Bool {
  has_every_setting(lines) and every line in lines {
    if setting_on(line) is some(setting) { has_setting(site, setting, value_on(line)) }
  }
}

spec fn is_valid_value(setting: Setting, value: Str) -> Bool {
  if value.is_empty() or value == "?" { return false }
  match setting {
    :latitude => values.latitude(value) is not none
    :longitude => values.longitude(value) is not none
    :utc_offset => values.utc_offset(value) is not none
    :declination => values.declination(value) is not none
    :tolerance => values.tolerance(value) is not none
  }
}

spec fn are_valid_extras(words: [Str]) -> Bool {
  plunge = labeled(words, "plunge") else "?"
  has_only_extras(words)
    and (plunge == "?" or values.plunge(plunge) is not none)
    and if labeled(words, "use") is some(compass) { values.compass(compass) is not none }
}

spec fn is_valid_core(line: Str) -> Bool {
  opaque
  words = without_comment(line).words().list()
  words is [name, date, clock, shadow, magnetic, ..]
    and values.core_key(name) is not none
    and (date == "?" or values.date(date) is not none)
    and (clock == "?" or values.time_of_day(clock) is not none)
    and (shadow == "?" or values.dial_reading(shadow) is not none)
    and (magnetic == "?" or values.dial_reading(magnetic) is not none)
    and are_valid_extras(words[5..])
}

spec fn is_understood(line: Str) -> Bool {
  content = without_comment(line)
  if hides_text(line[content.size..]) { return false }
  if setting_on(line) is some(setting) { return is_valid_value(setting, value_on(line)) }
  if is_core_line(line) { is_valid_core(line) } else { content.is_blank() }
}

spec fn points_out(mistakes: [Mistake], line: Int) -> Bool {
  any mistake in mistakes { mistake.line == line }
}

// A setting's value isn't looked at until the end, so until then it's enough that it's been kept.
spec fn Parser.accounts_for(self, line: Int, text: Str) -> Bool {
  points_out(@mistakes, line)
    or if setting_on(text) is some(setting) {
      not hides_text(text[without_comment(text).size..])
        and @settings.get(setting) is some(entry)
        and entry.line == line
        and entry.text == value_on(text)
    } else {
      is_understood(text)
    }
}

spec fn has_no_setting_twice(lines: [Str]) -> Bool {
  every at, line in lines {
    every earlier in lines[..at] {
      setting_on(line) is none or setting_on(line) != setting_on(earlier)
    }
  }
}

spec fn has_no_core_twice(cores: [Core]) -> Bool {
  every at, core in cores {
    every earlier in cores[..at] { values.core_key(core.name) != values.core_key(earlier.name) }
  }
}

// Every core so far is known by its name, as being on one of the lines before this one.
spec fn Parser.knows_cores_before(self, line: Int) -> Bool {
  every core in @cores {
    values.core_key(core.name) is some(key)
      and @line_by_core_name.get(key) is some(first_line)
      and first_line < line
  }
}

// What a core's name is compared by. Returns none for any other line.
spec fn core_key_on(line: Str) -> Text? {
  if is_core_line(line) and without_comment(line).words().list() is [name, ..] {
    values.core_key(name)
  } else {
    none
  }
}

spec fn has_no_mistake(lines: [Str]) -> Bool {
  has_every_setting(lines) and has_no_setting_twice(lines) and every at, line in lines {
    is_understood(line) and every earlier in lines[..at] {
      core_key_on(line) is none or core_key_on(line) != core_key_on(earlier)
    }
  }
}

// Whether the line repeats no setting and no core that's been seen.
spec fn Parser.is_new(self, text: Str) -> Bool {
  if setting_on(text) is some(setting) { return not @settings.has(setting) }
  if core_key_on(text) is some(key) { not @line_by_core_name.has(key) } else { true }
}
