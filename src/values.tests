test "a dial reading is rounded to hundredths, and 360 is north" {
  expect dial_reading("88") == 88
  expect dial_reading("007.5") == 7.5
  expect dial_reading("12.345") == 12.35
  expect dial_reading("360") == 0
  expect dial_reading("359.999") == 0
}

test "a typo isn't read as an angle" {
  expect dial_reading(each("", ".", "-1", "360.001", "1235", "12,5", "1O", "12e1", "1.2.3", "nan"))
    is none
}

test "a west declination can be written either way" {
  expect declination(each("-3.5", "356.5")) == 356.5
  expect declination("+15.2") == 15.2
  expect declination(each("-180.1", "361", "3.5W")) is none
}

test "a tolerance is never rounded up" {
  expect tolerance("2.999") == 2.99
  expect tolerance("0") == 0
  expect tolerance("180") == 180
  expect tolerance(each("-0.001", "180.001", "inf")) is none
}

test "a plunge is from -90 to 90, and is rounded the same way up and down" {
  expect plunge("90") == 90 and plunge("-90") == -90
  expect plunge("33.335") == 33.34 and plunge("-33.335") == -33.34
  expect plunge(each("0", "-0", "-0.004")) is some(level) and "{level}" == "0.00"
  expect plunge(each("", "90.001", "-90.001", "270", "4e1", "42,5")) is none
}

test "a number with many digits is rounded only once" {
  expect tolerance("2.99999999999999999999") == 2.99
  expect dial_reading("1.00499999999999999999") == 1
  expect dial_reading("360.00000000000000000001") is none
}

test "an angle reads back as it's printed" (azimuth: Azimuth, separation: Separation) {
  expect dial_reading("{azimuth}") == azimuth
  expect declination("{azimuth}") == azimuth
  expect tolerance("{separation}") == separation
}

test "a position has to be on Earth" {
  expect latitude("-90") == -90.0
  expect latitude("46.852947") == 46.852947
  expect latitude(each("90.1", "-121.76", "46N", "nan")) is none
  expect longitude("-121.76") == -121.76
  expect longitude("238.24") == 238.24
  expect longitude(each("-180.1", "360.1")) is none
}

test "a time is on the 24-hour clock" {
  expect time_of_day(each("9:05", "09:05", "9:05:00")) == time.TimeOfDay.of(9, 5, 0)
  expect time_of_day("23:59:59") == time.TimeOfDay.of(23, 59, 59)
  expect time_of_day(each("24:00", "9:60", "9:5", "905", "2:30pm", "")) is none
}

test "an offset's sign covers its minutes" {
  expect utc_offset(each("0", "+0", "-00:00")) == 0
  expect utc_offset(each("-7", "-07", "-07:00")) == -420
  expect utc_offset(each("5:45", "+05:45")) == 345
  expect utc_offset("-3:30") == -210
  expect utc_offset("-0:30") == -30
  expect utc_offset(each("", "-", "+-7", "--7", "5.5", "24", "530", "5:60", "5:30:10", "PDT"))
    is none
}

// Returns every text of at most `size` characters from the alphabet.
fn spellings(alphabet: Str, size: Int) -> List<Text> {
  var all: List<Text> = [""], longest: List<Text> = [""]
  for _ in 0..size {
    longest = longest.flat_map(start => alphabet.char_list().map(c => "{start}{c}"))
    all.extend(longest)
  }

  all
}

fn sign_and_rest(text: Str) -> (Int, Str) {
  if text.starts_with("-") { return (-1, text[1..]) }
  (1, text.trim_prefix("+"))
}

// Reads digits with a sign and a point, either of which may be left out, using no floats.
fn ten_thousandths(text: Str) -> Int? {
  (sign, rest) = sign_and_rest(text)
  (whole, after_point) = rest.cut('.')
  fraction = after_point else ""
  if whole.is_empty() and fraction.is_empty() { return none }
  sign * Int(try "{whole}{fraction.pad_end(4, '0')}".parse_digits(10))
}

test "a short text is read as an angle exactly when it's a plain number in range" {
  for text in spellings("0359.+-e", 5) { expect_plain_number(text) }
}

fn expect_plain_number(text: Str) {
  exact = ten_thousandths(text) else {
    expect dial_reading(text) is none and declination(text) is none and tolerance(text) is none
    expect latitude(text) is none and longitude(text) is none and plunge(text) is none
    return
  }

  signed = exact.sign() * ((exact.abs() + 50) / 100)
  rounded = signed.floor_mod(36_000)
  degrees = F64(exact) / 10_000.0
  expect dial_reading(text)?.units == within(exact, 0, 360, rounded)
  expect declination(text)?.units == within(exact, -180, 360, rounded)
  expect tolerance(text)?.units == within(exact, 0, 180, exact / 100)
  expect plunge(text)?.units == within(exact, -90, 90, signed)
  expect latitude(text) == within(exact, -90, 90, degrees)
  expect longitude(text) == within(exact, -180, 360, degrees)
}

type Digit = Int where 0 <= it <= 9
type RunLength = Int where 0 <= it <= 40

// Rounding and ranges turn on multiples of 0.005, so all of the numbers that lie strictly between
// two thousandths mean the same.
test "a long number is read like a short one between the same thousandths" (
  filler: Digit,
  length: RunLength,
) {
  start = each("", "-", "+", "0".repeat(30)) + each("0", "2", "90", "180", "359", "360")
  for thousandths in ["000", "004", "005", "999"] {
    short = "{start}.{thousandths}"
    expect_plain_number(short)
    expect_plain_number("{short}5")
    expect_same_reading("{short}{"{filler}".repeat(length)}1", "{short}5")
    expect_same_reading("{short}{"0".repeat(length)}", short)
    for typo in ["-", ".", "e0"] { expect_same_reading("{short}{"0".repeat(length)}{typo}", "") }
  }
}

fn expect_same_reading(long: Str, short: Str) {
  expect dial_reading(long) == dial_reading(short)
  expect declination(long) == declination(short)
  expect tolerance(long) == tolerance(short)
  expect plunge(long) == plunge(short)
  expect (latitude(long) is none) == (latitude(short) is none)
  expect (longitude(long) is none) == (longitude(short) is none)
}

fn within<T: Plain>(exact: Int, low: Int, high: Int, value: T) -> T? {
  if low * 10_000 <= exact <= high * 10_000 { value } else { none }
}

// Reads H, HH, H:MM or HH:MM.
fn minutes_in(text: Str) -> Int? {
  (hour_digits, after_colon) = text.cut(':')
  minute_digits = after_colon else "00"
  if hour_digits.size > 2 or minute_digits.size != 2 { return none }
  (hour, minute) = (try hour_digits.parse_digits(10), try minute_digits.parse_digits(10))
  if hour < 24 and minute < 60 { Int(hour * 60 + minute) } else { none }
}

test "a short text is read as a time or an offset exactly when it's hours and minutes" {
  for text in spellings("026:+-", 6) {
    (sign, rest) = sign_and_rest(text)
    expect utc_offset(text) == minutes_in(rest).map(minutes => sign * minutes)
    expect time_of_day(text).map(clock => clock.hour * 60 + clock.minute)
      == if text.has(':') { minutes_in(text) } else { none }
  }
}
