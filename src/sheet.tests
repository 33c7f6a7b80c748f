import time
import unicode
import ./angles { Plunge }
import ./cores { Compass, FieldDate }
import ./sample_site

const settings = sample_site.settings_with(utc_offset: "+3", declination: "-2")
const core_line = "a 1994-05-23 16:09 68 150"
const unusual_breaks: List<Text> = ["\r", "\u{b}", "\u{c}", "\u{85}", "\u{2028}", "\u{2029}"]

fn mistakes_in(text: Str) -> List<Text> {
  _ = parse(text) catch invalid {
    return invalid.mistakes.map(mistake => "{mistake.line else 0}: {mistake.message}")
  }

  []
}

test "a sheet gives its site and its cores" {
  sheet = parse(settings + core_line)
  place = sample_site.place
  expect sheet.site == Site { place, utc_offset: 180, declination: 358, tolerance: 3 }
  date = time.Date.of(1994, 5, 23)
  expect sheet.cores == [
    Core {
      name: "a",
      line: 6,
      date,
      time: time.TimeOfDay.of(16, 9, 0),
      shadow_angle: 68,
      magnetic: 150,
    },
  ]
}

test "comments, tabs, order, CR LF and a byte-order mark make no difference" {
  untidy =
    "\u{feff}# x = 1\n\n a\t1994-05-23  16:09 68 150\t# dip = 40\n" + settings.replace(" ", "")
  tidy = parse(settings + core_line)
  expect parse(untidy.replace("\n", "\r\n"))
    == Sheet { ..tidy, cores: tidy.cores.map(core => Core { ..core, line: 3 }) }
}

test "a # inside a name isn't a comment" {
  expect parse(settings + "B#4 ? ? ? ?").cores[0].name == "B#4"
}

test "a core that follows a comment and an unusual line break isn't skipped" {
  line_break = each(unusual_breaks)
  expect mistakes_in("{settings}{core_line} # fresh rock{line_break}b ? ? ? ?\n")
    == ["6: an unusual line break hides text in this comment, and should be retyped"]
}

test "a stray carriage return at the end of a comment hides nothing" {
  expect parse("{settings}{core_line} # fresh rock\r\r\n") == parse(settings + core_line)
}

test "a zero-width space doesn't hide that a core is listed twice" {
  expect mistakes_in("{settings}{core_line}\n\u{200b}{core_line}")
    == ["7: core \u{200b}a is already on line 6"]
}

test "a no-break space doesn't bring back a core that's commented out" {
  expect mistakes_in("{settings}\u{a0}#{core_line}")
    == ["6: this line starts with a character that doesn't show, which should be deleted"]
}

fn chars_with(property: Str) -> List<Char> {
  bounds = unicode.property_ranges(property) else panic("Unicode has that property")
  var chars = List<Char>()
  for at in 0..bounds.size by 2 {
    for code in bounds[at]..=bounds[at + 1] {
      chars.push(Char.of(u32(code)) else panic("it isn't a surrogate"))
    }
  }

  chars
}

fn ignorable_chars() -> List<Char> {
  chars_with("White_Space") + chars_with("Default_Ignorable_Code_Point")
}

const control_chars_and_blank_cell = chars_with("Cc") + ['\u{2800}']
const dashes = "-\u{2010}\u{2011}\u{2012}\u{2013}\u{2014}\u{2015}\u{2212}".char_list()

fn unseen_chars() -> List<Char> { ignorable_chars() + control_chars_and_blank_cell }

// Each line would repeat the first core, be a comment or lack a name, but for what's put in it.
test "no character that doesn't show adds a core to a sheet" {
  (before, after) =
    each([("", "é1"), ("e", "\u{301}1"), ("É", "1"), ("é1", ""), ("", "#b"), ("", "")])
  for unseen in if after == "#b" { ignorable_chars() } else { unseen_chars() } {
    sheet = parse("{settings}é1 ? ? ? ?\n{before}{unseen}{after} ? ? ? ?") catch _ { continue }
    expect sheet.cores.map(core => core.name) == ["é1"]
  }
}

// Such a line is a core like any other, so its name is compared without those characters.
test "a name may have a # after a control character or a blank Braille cell" {
  for unseen in control_chars_and_blank_cell.filter(c => not c.is_space()) {
    expect parse("{settings}{unseen}#b ? ? ? ?").cores[0].name == "{unseen}#b"
    expect mistakes_in("{settings}{unseen}#b ? ? ? ?\n\u{1}{unseen}#B ? ? ? ?")
      == ["7: core \u{1}{unseen}#B is already on line 6"]
  }
}

test "of all characters, just the unseen ones count as nothing, and just the dashes as a hyphen" {
  unseen = Set.of(unseen_chars())
  (plain, hyphenated) = (values.core_key("a1"), values.core_key("a-1"))
  for code in 0..=0x10ffff {
    c = Char.of(u32(code)) else continue
    key = values.core_key("a{c}1")
    expect (key == plain) == unseen.has(c) and (key == hyphenated) == dashes.has(c)
  }
}

test "letters that only look alike, and Turkish dotted and dotless i, make different names" {
  (name, other) = each([("A1", "\u{410}1"), ("IŞIK", "ışık"), ("İz", "iz"), ("iz", "ız")])
  expect parse("{settings}{name} ? ? ? ?\n{other} ? ? ? ?").cores.size == 2
}

// Puts a character that doesn't show into a name.
data Slip { at: u8, is_control: Bool, pick: u16 }

fn retyped(name: Str, slips: [Slip]) -> Text {
  var chars = name.char_list()
  for slip in slips {
    choices = if slip.is_control { control_chars_and_blank_cell } else { ignorable_chars() }
    typed = choices[Int(slip.pick) % choices.size]
    if typed.is_space() and Int(typed) < 0x80 { continue }  // That would end the word.
    chars.insert(Int(slip.at) % (chars.size + 1), typed)
  }

  chars.map(c => "{c}").join("")
}

test "however two copies of a name are retyped, the second is refused" (
  picks: [u8; 4],
  first: List<Slip>,
  second: List<Slip>,
) {
  dash = picks.map(pick => dashes[Int(pick) % dashes.size])
  name = retyped("Ré{dash[0]}4{dash[1]}1", first)
  other = retyped("RE\u{301}{dash[2]}4{dash[3]}1", second)
  expect mistakes_in("{settings}{name} ? ? ? ?\n{other} ? ? ? ?")
    == ["7: core {other} is already on line 6"]
}

test "a name with nothing that shows is a mistake" (slips: List<Slip>) {
  expect mistakes_in("{settings}{retyped("\u{2800}", slips)} ? ? ? ?")
    == ["6: this line starts with a character that doesn't show, which should be deleted"]
}

// Persian, for one, is spelled with a zero-width non-joiner.
test "a name that isn't repeated may have a character that doesn't show" {
  for unseen in unseen_chars().filter(c => not c.is_space()) {
    expect parse("{settings}a{unseen}1 ? ? ? ?\na{unseen}2 ? ? ? ?").cores.size == 2
  }
}

test "every mistake is listed, by line" {
  text = """
    latitude = 135
    a 1994-02-30 4pm 680 15O
    longitude = ?
    tolerence = 3
    declination = 2
    declination = 2
    A ? ? ? ?
    utc_offset =
    """
  expect mistakes_in(text) == [
    "0: tolerance is missing, and should be degrees from 0 to 180",
    `1: latitude is "135", but should be degrees north, from -90 to 90`,
    `2: the date is "1994-02-30", but should be YYYY-MM-DD, from 1900 to 2099`,
    `2: the time is "4pm", but should be HH:MM or HH:MM:SS`,
    `2: the shadow angle is "680", but should be degrees from 0 to 360`,
    `2: the magnetic azimuth is "15O", but should be degrees from 0 to 360`,
    "3: longitude is missing, and should be degrees east, from -180 to 360",
    `4: "tolerence" isn't one of the settings: latitude, longitude, utc_offset, declination, tolerance`,
    "6: declination is already set on line 5",
    "7: core A is already on line 2",
    "8: utc_offset is missing, and should be hours ahead of universal time, such as -7 or +5:30",
  ]
}

test "a line with a column too few or too many isn't guessed at" {
  line = each("a", "a 1994-05-23 16:09 150", core_line + " 45")
  expect mistakes_in(settings + line) is [only] and only.starts_with("6: expected a core's name")
}

fn extras_in(words: Str) -> (Plunge?, Compass?) {
  core = parse("{settings}{core_line} {words}").cores[0]
  (core.plunge, core.chosen)
}

test "a plunge and a compass may follow, in either order" {
  expect extras_in(each("plunge:42.5 use:sun", "use:sun\tplunge:42.5 # fresh")) == (42.5, :sun)
  expect extras_in("plunge:-7") == (-7, none)
  expect extras_in(each("use:magnetic", "plunge:? use:magnetic")) == (none, :magnetic)
  expect extras_in(each("", "plunge:?", "# plunge:4 use:sun")) == (none, none)
}

test "any other word after the magnetic azimuth is named as a mistake" {
  (before, word) = each([
    ("", "45"),
    ("", "?"),
    ("", "dip:4"),
    ("", "plunge"),
    ("", "Use:sun"),
    ("plunge:4", "sun"),
    ("plunge:4", "plunge:4"),
    ("plunge:? use:sun", "plunge:5"),
    ("use:sun", "use:magnetic"),
  ])
  expect mistakes_in("{settings}{core_line} {before} {word}") is [only]
    and only.starts_with("6: expected a core's name")
    and only.ends_with(". Only plunge: and use: may follow, once each, so \"{word}\" can't")
}

test "a bad plunge and a bad compass are both pointed out" {
  (plunge, compass) = each([("90.01", "?"), ("", ""), ("4:5", "Sun")])
  expect mistakes_in("{settings}{core_line} use:{compass} plunge:{plunge}") == [
    "6: the plunge is \"{plunge}\", but should be degrees from -90 to 90",
    "6: the compass to use is \"{compass}\", but should be sun or magnetic",
  ]
}

test "a plunge doesn't stand in for a reading that's left out" {
  expect mistakes_in("{settings}a 1994-05-23 16:09 68 plunge:40")
    == [`6: the magnetic azimuth is "plunge:40", but should be degrees from 0 to 360`]
}

// Counts the days by itself, so that it doesn't rely on the calendar that the parser uses.
fn is_day_from_1900_to_2099(year: Int, month: Int, day: Int) -> Bool {
  february = if year % 4 == 0 and year != 1900 { 29 } else { 28 }
  lengths = [31, february, 31, 30, 31, 30, 31, 31, 30, 31, 30, 31]
  1900 <= year <= 2099 and 1 <= month <= 12 and 1 <= day <= lengths[month - 1]
}

fn expect_date_reading(year: Int, month: Int, day: Int) {
  date = "{year.zero_pad(4)}-{month.zero_pad(2)}-{day.zero_pad(2)}"
  text = "{settings}a {date} ? ? ?"
  if is_day_from_1900_to_2099(year, month, day) {
    expect cell(parse(text).cores[0].date) == date
  } else {
    expect mistakes_in(text) is [only] and only.starts_with("6: the date is \"{date}\"")
  }
}

test "a date is taken exactly when it's a real day from 1900 to 2099" {
  for year in 0..=9999 { expect_date_reading(year, 7, 14) }
  for year in 1899..=2100 {
    for month in 0..=13 {
      for day in 0..=32 { expect_date_reading(year, month, day) }
    }
  }
}

data Readings {
  date: FieldDate?,
  time: time.TimeOfDay?,
  shadow_angle: Azimuth?,
  magnetic: Azimuth?,
  plunge: Plunge?,
  chosen: Compass?,
}

fn cell<T: Shown>(value: T?) -> Text {
  if value is some(known) { "{known}" } else { "?" }
}

test "cores read back as they were written" (rows: List<Readings>) {
  var text = Text(settings), expected = List<Core>()
  for index, row in rows {
    Readings { date, time: clock, shadow_angle, magnetic, plunge, chosen } = row
    name = "c{index}"
    text.add("{name} {cell(date)} {cell(clock)} {cell(shadow_angle)} {cell(magnetic)}")
    if plunge is some(known) { text.add(" plunge:{known}") }
    if chosen is some(compass) { text.add(" use:{compass.name}") }
    text.add("\n")
    expected.push(Core {
      name,
      line: 6 + index,
      date,
      time: clock,
      shadow_angle,
      magnetic,
      plunge,
      chosen,
    })
  }

  expect parse(text).cores == expected
}

test "a damaged core is either read or reported, and never dropped" (position: u8, typo: Char) {
  at = Int(position) % core_line.size
  if at == 0 and typo == '#' { return }  // That comments the core out.
  text = "{settings}{core_line[..at]}{typo}{core_line[at + 1..]}"
  expect not mistakes_in(text).is_empty() or parse(text).cores.size == 1
}

test "any text is either a sheet or has a mistake" (text: Text) {
  _ = parse(settings + text) catch invalid {
    expect not invalid.mistakes.is_empty()
    return
  }
}

// What a plain reader, written from NOTES.md, makes of a sheet. Line 0 stands for a missing
// setting.
data Understood {
  bad_lines: Set<Int> = Set(),
  settings: Map<Text, Text> = Map(),
  cores: List<Core> = [],
}

const setting_names: List<Text> = [
  "latitude", "longitude", "utc_offset", "declination", "tolerance",
]

fn is_valid_setting(name: Str, value: Str) -> Bool {
  match name {
    "latitude" => values.latitude(value) is not none
    "longitude" => values.longitude(value) is not none
    "utc_offset" => values.utc_offset(value) is not none
    "declination" => values.declination(value) is not none
    "tolerance" => values.tolerance(value) is not none
    else => false
  }
}

fn without_ignorables(name: Str) -> Text {
  unicode.split_where(name, c => c.is_space() or unicode.is_default_ignorable(c)).join("")
}

fn as_seen(name: Str) -> Text {
  shown =
    unicode.split_where(without_ignorables(name), c => control_chars_and_blank_cell.has(c)).join("")
  unicode.name_key(unicode.split_where(shown, c => dashes.has(c)).join("-"))
}

// Returns whether the words are a setting or a core that can be understood.
fn Understood.add(edit self, line_number: Int, words: [Str]) -> Bool {
  line = words.join(" ")
  if line.cut('=') is (name, some(value)) {
    if @settings.has(name.trim()) { return false }
    @settings[name.trim()] = value.trim()
    return is_valid_setting(name.trim(), value.trim())
  }

  [name, date, clock, shadow, magnetic, ..] = words else return words.is_empty()
  plunges = words[5..].filter_map(word => word.strip_prefix("plunge:"))
  choices = words[5..].filter_map(word => word.strip_prefix("use:"))
  if plunges.size > 1 or choices.size > 1 or words.size > 5 + plunges.size + choices.size {
    return false
  }

  if as_seen(name).is_empty() or without_ignorables(name).starts_with("#") { return false }
  is_new = @cores.all(core => as_seen(core.name) != as_seen(name))
  core = Core {
    name,
    line: line_number,
    date: if date.starts_with("19") or date.starts_with("20") {
      time.Date.parse(date)
    } else {
      none
    },
    time: values.time_of_day(clock),
    shadow_angle: values.dial_reading(shadow),
    magnetic: values.dial_reading(magnetic),
    plunge: if plunges is [text] { values.plunge(text) } else { none },
    chosen: match choices {
      ["sun"] => :sun
      ["magnetic"] => :magnetic
      else => none
    },
  }

  unread = [core.date is none, core.time is none, core.shadow_angle is none, core.magnetic is none]
  @cores.push(core)
  is_new
    and unread == words[1..5].map(word => word == "?")
    and (core.plunge is none) == plunges.all(text => text == "?")
    and (core.chosen is none) == choices.is_empty()
}

fn plain_reading(text: Str) -> Understood {
  var understood = Understood {}
  for index, line in text.trim_prefix("\u{feff}").lines() {
    words = line.words().list()
    comment_at = words.find_where(word => word.starts_with("#")) else words.size
    is_blank = words[..comment_at].all(word => word.is_blank())
    if not is_blank and not understood.add(index + 1, words[..comment_at]) {
      understood.bad_lines.add(index + 1)
    }

    // The comment is what's left of the line after the words before it.
    var comment = line.trim()
    for word in words[..comment_at] { comment = comment[word.size..].trim() }
    if unusual_breaks.any(line_break => comment.contains(line_break)) {
      understood.bad_lines.add(index + 1)
    }
  }

  if not setting_names.all(name => understood.settings.has(name)) { understood.bad_lines.add(0) }
  understood
}

// Exactly the bad lines have to be pointed out, and if there are none, all has to be read.
fn expect_plain_reading(text: Str) {
  understood = plain_reading(text)
  sheet = parse(text) catch invalid {
    expect not invalid.mistakes.is_empty()
    expect Set.of(invalid.mistakes.map(mistake => mistake.line else 0)) == understood.bad_lines
    return
  }

  expect understood.bad_lines.is_empty()
  expect sheet.cores == understood.cores
  expect sheet.site.place.latitude == values.latitude(understood.settings["latitude"])
  expect sheet.site.place.longitude == values.longitude(understood.settings["longitude"])
  expect sheet.site.utc_offset == values.utc_offset(understood.settings["utc_offset"])
  expect sheet.site.declination == values.declination(understood.settings["declination"])
  expect sheet.site.tolerance == values.tolerance(understood.settings["tolerance"])
}

// It has every kind of line, and names that are one typo apart.
const varied_sheet = """
  # Site 4
  latitude = 35.5 # GPS
  longitude=-33
  a 1994-05-23 16:09 68 150 # fresh

  utc_offset = +5:30
  A1 ? 9:05:30 ? 7.5
  declination = -2
  B#4 1994-05-24 ? 360 ?\r
  tolerance = 3
  c ? ? ? 9 plunge:-8.5 use:sun
  d ? ? 1 ? use:magnetic plunge:?
  """

const typos: List<Text> = ["", " ", "\n", "\r", "#", "=", "?", "1", "-", ".", ":", "a", "\u{a0}"]

test "one typo anywhere in a sheet is either read as it stands or pointed out" {
  expect parse(varied_sheet).cores.size == 5
  typo = each(typos)
  for at in 0..varied_sheet.size {
    expect_plain_reading("{varied_sheet[..at]}{typo}{varied_sheet[at..]}")
    expect_plain_reading("{varied_sheet[..at]}{typo}{varied_sheet[at + 1..]}")
  }
}

type Damage = insert(u8, Char) | delete(u8) | repeat_line(u8) | drop_line(u8) | swap_lines(u8, u8)

fn damaged(text: Str, damage: Damage) -> Text {
  var chars = text.char_list().map(c => "{c}"), lines = text.split('\n').list()
  match damage {
    :insert(at, typo) => chars.insert(Int(at) % (chars.size + 1), "{typo}")
    :delete(at) => if not chars.is_empty() { chars.remove(Int(at) % chars.size) }
    :repeat_line(at) => return "{text}\n{lines[Int(at) % lines.size]}"
    :drop_line(at) => {
      lines.remove(Int(at) % lines.size)
      return lines.join("\n")
    }
    :swap_lines(a, b) => {
      lines.swap(Int(a) % lines.size, Int(b) % lines.size)
      return lines.join("\n")
    }
  }

  chars.join("")
}

test "however a sheet is damaged, exactly its bad lines are pointed out" (damages: List<Damage>) {
  var text = Text(varied_sheet)
  for damage in damages {
    text = damaged(text, damage)
    expect_plain_reading(text)
  }
}
