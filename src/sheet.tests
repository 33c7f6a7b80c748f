import ./angles { Azimuth }

const settings = "latitude = 35\nlongitude = 33\nutc_offset = +3\ndeclination = -2\ntolerance = 3\n"
const core_line = "a 1994-05-23 16:09 68 150"

fn mistakes_in(text: Str) -> List<Text> {
  _ = parse(text) catch invalid {
    return invalid.mistakes.map(mistake => "{mistake.line else 0}: {mistake.message}")
  }

  []
}

test "a sheet gives its site and its cores" {
  sheet = parse(settings + core_line)
  place = sun.Place { latitude: 35.0, longitude: 33.0 }
  expect sheet.site == Site { place, utc_offset: 180, declination: 358, tolerance: 3 }
  date = time.Date.of(1994, 5, 23)
  expect sheet.cores == [
    Core { name: "a", date, time: time.TimeOfDay.of(16, 9, 0), shadow_angle: 68, magnetic: 150 },
  ]
}

test "comments, tabs, order, CR LF and a byte-order mark make no difference" {
  untidy =
    "\u{feff}# x = 1\n\n a\t1994-05-23  16:09 68 150\t# dip = 40\n" + settings.replace(" ", "")
  expect parse(untidy.replace("\n", "\r\n")) == parse(settings + core_line)
}

test "a # inside a name isn't a comment" {
  expect parse(settings + "B#4 ? ? ? ?").cores[0].name == "B#4"
}

test "a core that follows a comment and an unusual line break isn't skipped" {
  line_break = each("\r", "\u{b}", "\u{c}", "\u{85}", "\u{2028}", "\u{2029}")
  expect mistakes_in("{settings}{core_line} # fresh rock{line_break}b ? ? ? ?\n")
    == ["6: an unusual line break hides text in this comment, and should be retyped"]
}

test "a stray carriage return at the end of a comment hides nothing" {
  expect parse("{settings}{core_line} # fresh rock\r\r\n") == parse(settings + core_line)
}

test "every mistake is listed, by line" {
  text = """
    latitude = 135
    a 1994-02-30 4pm 680 15O
    longitude = ?
    tolerence = 3
    declination = 2
    declination = 2
    A ? ? ? ?
    utc_offset =
    """
  expect mistakes_in(text) == [
    "0: tolerance is missing, and should be degrees from 0 to 180",
    `1: latitude is "135", but should be degrees north, from -90 to 90`,
    `2: the date is "1994-02-30", but should be YYYY-MM-DD`,
    `2: the time is "4pm", but should be HH:MM or HH:MM:SS`,
    `2: the shadow angle is "680", but should be degrees from 0 to 360`,
    `2: the magnetic azimuth is "15O", but should be degrees from 0 to 360`,
    "3: longitude is missing, and should be degrees east, from -180 to 360",
    `4: "tolerence" isn't one of the settings: latitude, longitude, utc_offset, declination, tolerance`,
    "6: declination is already set on line 5",
    "7: core A is already on line 2",
    "8: utc_offset is missing, and should be hours ahead of universal time, such as -7 or +5:30",
  ]
}

test "a line with a column too few or too many isn't guessed at" {
  line = each("a", "a 1994-05-23 16:09 150", core_line + " 45")
  expect mistakes_in(settings + line) is [only] and only.starts_with("6: expected a core's name")
}

data Readings {
  date: time.Date?,
  time: time.TimeOfDay?,
  shadow_angle: Azimuth?,
  magnetic: Azimuth?,
}

fn cell<T: Shown>(value: T?) -> Text {
  if value is some(known) { "{known}" } else { "?" }
}

test "cores read back as they were written" (rows: List<Readings>) {
  var text = Text(settings), expected = List<Core>()
  for index, row in rows {
    Readings { date, time: clock, shadow_angle, magnetic } = row
    text.add("c{index} {cell(date)} {cell(clock)} {cell(shadow_angle)} {cell(magnetic)}\n")
    expected.push(Core { name: "c{index}", date, time: clock, shadow_angle, magnetic })
  }

  expect parse(text).cores == expected
}

test "a damaged core is either read or reported, and never dropped" (position: u8, typo: Char) {
  at = Int(position) % core_line.size
  if at == 0 and typo == '#' { return }  // That comments the core out.
  text = "{settings}{core_line[..at]}{typo}{core_line[at + 1..]}"
  expect not mistakes_in(text).is_empty() or parse(text).cores.size == 1
}

test "any text is either a sheet or has a mistake" (text: Text) {
  _ = parse(settings + text) catch invalid {
    expect not invalid.mistakes.is_empty()
    return
  }
}
