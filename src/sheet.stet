// Reads an orientation sheet, which has a `name = value` line for each of the site's settings and a
// line for each core.
import ./angles { Azimuth }
import ./cores { Core, Site }
import ./sun
import ./values

part sheet_meaning

pub data Sheet { site: Site, cores: List<Core> }

// A mistake has no line if it's a setting that was left out.
pub data Mistake { line: Int?, message: Text }

// Has every mistake that was found, in order, so that one edit can mend them all.
pub data Invalid { mistakes: List<Mistake> }

table Setting | expected: Str {
  latitude    | "degrees north, from -90 to 90"
  longitude   | "degrees east, from -180 to 360"
  utc_offset  | "hours ahead of universal time, such as -7 or +5:30"
  declination | "degrees east, from -180 to 360"
  tolerance   | "degrees from 0 to 180"
}

const gap = "?"

const expected_core = "a core's name, date, time, shadow angle and magnetic azimuth"
  + " (with {gap} for a gap), or setting = value"

// Some text in the sheet, and the number of its line.
data Entry { line: Int, text: Text }

// What follows `plunge:` and `use:` on a core's line.
data Extras { plunge: Str? = none, compass: Str? = none }

// A core's line, split into its columns. None of their values has been read yet.
data Columns { name: Str, date: Str, clock: Str, shadow: Str, magnetic: Str, extras: Extras }

// Why a line doesn't have a core's columns. A stray word is one after the magnetic azimuth that has
// neither label, or repeats one.
type BadColumns = too_few | stray_word(Text)

type Parser {
  settings: Map<Setting, Entry> = Map(),
  cores: List<Core> = [],
  line_by_core_name: Map<Text, Int> = Map(),
  mistakes: List<Mistake> = [],
}

pub fn parse(text: Str) -> Sheet {
  // No core is skipped or made up, and no reading is guessed at.
  claim if succeeds { are_cores_of(result.cores, lines_of(text)) }

  // The site has the values that the sheet gives, and none is a default.
  claim if succeeds { is_site_of(result.site, lines_of(text)) }

  // No setting overrides another, and no core can count twice in the mean.
  claim if succeeds {
    has_no_setting_twice(lines_of(text)) and has_no_core_twice(result.cores)
  }

  // Every line that can't be understood is pointed out, by its number.
  claim every index, line in lines_of(text) {
    if not is_understood(line) { fails invalid and points_out(invalid.mistakes, index + 1) }
  }

  // A sheet is only refused for a mistake, and then at least one is listed.
  claim if has_no_mistake(lines_of(text)) { succeeds }
  claim if fails invalid { not invalid.mistakes.is_empty() }

  var parser = Parser {}
  lines = text.trim_prefix("\u{feff}").lines()
  for index, line in lines {
    invariant if parser.mistakes.is_empty() { are_cores_of(parser.cores, lines[..index]) }
    invariant if parser.mistakes.is_empty() {
      has_no_core_twice(parser.cores) and parser.knows_cores_before(index + 1)
    }

    invariant every at in 0..index { parser.accounts_for(at + 1, lines[at]) }
    invariant every setting, entry in parser.settings {
      1 <= entry.line <= index and setting_on(lines[entry.line - 1]) == setting
    }

    invariant if has_no_mistake(lines) { parser.mistakes.is_empty() }
    invariant every key, first_line in parser.line_by_core_name {
      1 <= first_line <= index and core_key_on(lines[first_line - 1]) == key
    }

    // Whatever the parser has seen came from an earlier line, which a good line doesn't repeat.
    prove if has_no_mistake(lines) { is_understood(line) and parser.is_new(line) }
    parser.add_line(index + 1, line)
  }

  found_site = parser.site()
  prove every at, line in lines { is_understood(line) or points_out(parser.mistakes, at + 1) }
  if found_site is some(site) and parser.mistakes.is_empty() {
    return Sheet { site, cores: take parser.cores }
  }

  fail Invalid { mistakes: parser.mistakes.sorted_by(mistake => mistake.line else 0) }
}

// A comment begins with a word that begins with #, so a core can be named BR#4.
fn without_comment(line: Str) -> Str {
  claim line.starts_with(result)
  claim every at in 0..result.size { not starts_comment(line, at) }
  claim result.size == line.size or starts_comment(line, result.size)

  for at, byte in line.bytes {
    if byte == '#' and (at == 0 or line[at - 1].is_space()) { return line[..at] }
  }

  line
}

// Only LF ends a line here, but some editors also start a new one at each of these characters. So
// what looks like the next core would be skipped as part of the comment.
fn hides_text(comment: Str) -> Bool {
  comment.trim_end().chars
    .any(c => c is '\r' | '\u{b}' | '\u{c}' | '\u{85}' | '\u{2028}' | '\u{2029}')
}

fn Parser.add_mistake(edit self, line: Int?, take message: Text) {
  @mistakes.push(Mistake { line, message })
}

fn Parser.add_line(edit self, line: Int, text: Str) {
  // While there's no mistake, a core's line adds that core, and its name is new.
  claim if @mistakes.is_empty() {
    (old @mistakes).is_empty()
      and if is_core_line(text) {
        @cores.last() is some(core) and @cores == old @cores + [core] and describes(text, core)
      } else {
        @cores == old @cores
      }
  }

  claim if @mistakes.is_empty()
      and (old self).knows_cores_before(line)
      and has_no_core_twice(old @cores) {
    @knows_cores_before(line + 1) and has_no_core_twice(@cores)
  }

  // This line is dealt with, and what was found on earlier ones is kept.
  claim @accounts_for(line, text)
  claim (old @mistakes).is_prefix_of(@mistakes)
  claim every setting, entry in old @settings { @settings.get(setting) == entry }
  claim every setting, entry in @settings {
    (old @settings).get(setting) == entry or (entry.line == line and setting_on(text) == setting)
  }

  // A good line adds no mistake, and uses up no name but its own.
  claim if is_understood(text) and (old self).is_new(text) { @mistakes == old @mistakes }
  claim every key, first_line in @line_by_core_name {
    (old @line_by_core_name).get(key) == first_line
      or (first_line == line and core_key_on(text) == key)
  }

  content = without_comment(text)
  match content.cut('=') {
    (name, some(value)) => @add_setting(line, name.trim(), value.trim())
    (_, none) => if not content.is_blank() { @add_core(line, content) }
  }

  if hides_text(text[content.size..]) {
    @add_mistake(line, "an unusual line break hides text in this comment, and should be retyped")
  }
}

fn Parser.add_setting(edit self, line: Int, name: Str, text: Str) {
  setting = Setting.from_name(name) else {
    names = Setting.all.map(known => known.name).join(", ")
    return @add_mistake(line, "\"{name}\" isn't one of the settings: {names}")
  }

  if @settings.get(setting) is some(earlier) {
    return @add_mistake(line, "{name} is already set on line {earlier.line}")
  }

  @settings[setting] = Entry { line, text }
}

fn Parser.add_core(edit self, line: Int, content: Str) {
  columns = split_columns(content) catch bad { return @add_mistake(line, bad.message()) }
  key = values.core_key(columns.name) else {
    advice = "this line starts with a character that doesn't show, which should be deleted"
    return @add_mistake(line, advice)
  }

  @check_for_repeat(line, columns.name, key)
  core = @read_core(line, columns)
  @cores.push(core)
}

fn split_columns(content: Str) -> Columns {
  words = content.words().list()
  [name, date, clock, shadow, magnetic, ..] = words else fail BadColumns.too_few
  Columns { name, date, clock, shadow, magnetic, extras: read_extras(words[5..]) }
}

fn BadColumns.message(self) -> Text {
  match self {
    :too_few => "expected {expected_core}"
    :stray_word(word) =>
      "expected {expected_core}. Only plunge: and use: may follow, once each, so \"{word}\" can't"
  }
}

fn read_extras(words: [Str]) -> Extras {
  claim succeeds == has_only_extras(words)
  claim if succeeds {
    result.plunge == labeled(words, "plunge") and result.compass == labeled(words, "use")
  }

  var extras = Extras {}
  for word in words {
    match word.cut(':') {
      ("plunge", some(text)) if extras.plunge is none => extras.plunge = text
      ("use", some(text)) if extras.compass is none => extras.compass = text
      else => fail BadColumns.stray_word(word)
    }
  }

  extras
}

// A core that's listed twice would count twice in the mean.
fn Parser.check_for_repeat(edit self, line: Int, name: Str, key: Str) {
  first_line = @line_by_core_name.get_or_insert(key, line)
  if first_line != line {
    @add_mistake(line, "core {name} is already on line {first_line}")
  }
}

// A value that can't be read adds a mistake, and is left as a gap.
fn Parser.read_core(edit self, line: Int, columns: Columns) -> Core {
  Columns { name, date, clock, shadow, magnetic, extras } = columns
  plunge = extras.plunge else gap
  Core {
    name,
    line,
    date: @reading(line, date, "the date", "YYYY-MM-DD, from 1900 to 2099", values.date),
    time: @reading(line, clock, "the time", "HH:MM or HH:MM:SS", values.time_of_day),
    shadow_angle: @dial_reading(line, shadow, "the shadow angle"),
    magnetic: @dial_reading(line, magnetic, "the magnetic azimuth"),
    plunge: @reading(line, plunge, "the plunge", "degrees from -90 to 90", values.plunge),
    chosen: if extras.compass is some(text) {
      @value(line, text, "the compass to use", "sun or magnetic", values.compass)
    } else {
      none
    },
  }
}

fn Parser.dial_reading(edit self, line: Int, text: Str, label: Str) -> Azimuth? {
  @reading(line, text, label, "degrees from 0 to 360", values.dial_reading)
}

// Returns none for a gap, or after adding a mistake.
fn Parser.reading<T: Plain>(
  edit self,
  line: Int,
  text: Str,
  label: Str,
  expected: Str,
  convert: fn(Str) -> T?,
) -> T? {
  if text == gap { none } else { @value(line, text, label, expected, convert) }
}

// Returns none only after adding a mistake.
fn Parser.value<T: Plain>(
  edit self,
  line: Int,
  text: Str,
  label: Str,
  expected: Str,
  convert: fn(Str) -> T?,
) -> T? {
  value = convert(text)
  if value is none {
    @add_mistake(line, "{label} is \"{text}\", but should be {expected}")
  }

  value
}

// Returns none only after adding a mistake. No core can be judged without every setting.
fn Parser.setting<T: Plain>(edit self, setting: Setting, convert: fn(Str) -> T?) -> T? {
  entry = @settings.get(setting)
  if entry is some(Entry { line, text }) and not text.is_empty() and text != gap {
    return @value(line, text, setting.name, setting.expected, convert)
  }

  @add_mistake(entry?.line, "{setting.name} is missing, and should be {setting.expected}")
  none
}

fn Parser.site(edit self) -> Site? {
  claim (old @mistakes).is_prefix_of(@mistakes) and @cores == old @cores
  claim every setting, entry in old @settings {
    is_valid_value(setting, entry.text) or points_out(@mistakes, entry.line)
  }

  claim if result is some(site) {
    every setting: Setting {
      (old @settings).get(setting) is some(entry) and has_setting(site, setting, entry.text)
    }
  } else {
    not @mistakes.is_empty()
  }

  claim if every setting: Setting {
    (old @settings).get(setting) is some(entry) and is_valid_value(setting, entry.text)
  } {
    result is not none and @mistakes == old @mistakes
  }

  // Every setting is read before giving up, so that each can add its mistake.
  latitude = @setting(:latitude, values.latitude)
  longitude = @setting(:longitude, values.longitude)
  utc_offset = @setting(:utc_offset, values.utc_offset)
  declination = @setting(:declination, values.declination)
  tolerance = @setting(:tolerance, values.tolerance)
  Site {
    place: sun.Place { latitude: try latitude, longitude: try longitude },
    utc_offset: try utc_offset,
    declination: try declination,
    tolerance: try tolerance,
  }
}
