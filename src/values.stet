// Reads the values in a sheet. Each function returns none for text that's malformed or out of
// range.
import time
import unicode
import ./angles { Azimuth, Degrees, Plunge, Separation }
import ./cores { Compass, FieldDate }
import ./sun

// Three exact places, and a fourth that says whether anything but zeros came after them. That's all
// that a range or a rounding to hundredths depends on.
type Number = Decimal(4)

// Exponents are refused, so that "12e1" is taken for a typo and not for 120.
fn number_within(text: Str, low: Number, high: Number) -> Number? {
  if not text.bytes.all(byte => byte is '0'..='9' | '.' | '+' | '-') { return none }
  end = min(text.find_or_end('.') + 4, text.size)
  (exact, finer) = (text[..end], text.bytes[end..])
  if not finer.all(byte => byte.is_digit()) { return none }

  number = try Number.read(if finer.all(byte => byte == '0') { Text(exact) } else { exact + "1" })
  if low <= number <= high { number } else { none }
}

fn angle_within(text: Str, low: Number, high: Number, rounding: Round) -> Degrees? {
  Degrees.from_decimal(try number_within(text, low, high), rounding)
}

// A place keeps all the digits that a float can hold.
fn coordinate_within(text: Str, low: Number, high: Number) -> F64? {
  _ = try number_within(text, low, high)
  text.to_float()
}

pub fn latitude(text: Str) -> sun.Latitude? {
  sun.Latitude.of(try coordinate_within(text, -90, 90))
}

pub fn longitude(text: Str) -> sun.Longitude? {
  sun.Longitude.of(try coordinate_within(text, -180, 360))
}

// Many dials mark north as 360.
pub fn dial_reading(text: Str) -> Azimuth? {
  angles.normalize(try angle_within(text, 0, 360, :half_up))
}

pub fn declination(text: Str) -> Azimuth? {
  angles.normalize(try angle_within(text, -180, 360, :half_up))
}

// Rounding down never admits a disagreement that's above what was written.
pub fn tolerance(text: Str) -> Separation? { Separation.of(try angle_within(text, 0, 180, :down)) }

pub fn plunge(text: Str) -> Plunge? { Plunge.of(try angle_within(text, -90, 90, :half_up)) }

pub fn compass(text: Str) -> Compass? {
  claim (result is some(:sun)) == (text == "sun")
  claim (result is some(:magnetic)) == (text == "magnetic")

  Compass.from_name(text)
}

pub fn date(text: Str) -> FieldDate? {
  // Every real date in those years is taken, as it's written.
  claim if time.Date.parse(text) is some(written) and 1900 <= written.year <= 2099 {
    result == written
  } else {
    result is none
  }

  FieldDate.of(try time.Date.parse(text))
}

// Reads H:MM or H:MM:SS, where the hour may have two digits.
pub fn time_of_day(text: Str) -> time.TimeOfDay? {
  time.TimeOfDay.parse(if text.find(':') == 1 { "0" + text } else { Text(text) })
}

// Reads whole hours, or hours and minutes, as in -7 or +05:30.
pub fn utc_offset(text: Str) -> time.Offset? {
  is_behind = text.starts_with("-")
  unsigned = if is_behind { text.trim_prefix("-") } else { text.trim_prefix("+") }
  size = try match unsigned.count(":") {
    0 => time_of_day("{unsigned}:00")
    1 => time_of_day(unsigned)
    else => none
  }

  minutes = size.hour * 60 + size.minute
  if is_behind { -minutes } else { minutes }
}

// Returns what a core's name is compared by, which leaves out its case, the kind of each dash and
// the characters that don't show. Returns none if nothing shows, or if it's a comment in disguise.
pub fn core_key(name: Str) -> Text? {
  if is_disguised_comment(name) { return none }

  var visible = ""
  for c in name.chars {
    match look_of(c) {
      :white_space | :other_unseen => {}
      :dash => visible.push('-')
      :itself => visible.push_char(c)
    }
  }

  if visible.is_empty() { none } else { unicode.name_key(visible) }
}

// A # after nothing but white space, such as a no-break space, looks like a core that's commented
// out. After any other unseen character it's part of a name, by a rule in NOTES.md, since refusing
// that would take the report away from sheets that have always had one.
fn is_disguised_comment(name: Str) -> Bool {
  name.chars.first_where(c => look_of(c) is not :white_space) == '#'
}

// How a character in a name looks. The first two don't show.
type Look =
  | white_space   // including the zero-width kinds, and all else that Unicode says to ignore
  | other_unseen  // any other control character, or the blank Braille cell
  | dash
  | itself

fn look_of(c: Char) -> Look {
  if c.is_space() or unicode.is_default_ignorable(c) { return :white_space }
  match c {
    '\u{0}'..='\u{1f}' | '\u{7f}'..='\u{9f}' | '\u{2800}' => :other_unseen
    '\u{2010}'..='\u{2015}' | '\u{2212}' => :dash
    else => :itself
  }
}
