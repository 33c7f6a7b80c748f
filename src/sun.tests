fn watch(date: Str, clock: Str, utc_offset: time.Offset) -> LocalTime {
  LocalTime {
    date: time.Date.parse(date) else panic("that's a date"),
    time: time.TimeOfDay.parse(clock) else panic("that's a time"),
    utc_offset,
  }
}

test "universal time may fall on another day, or in another year" {
  expect "{watch("2026-07-14", "10:42", -420).universal()}" == "2026-07-14T17:42:00.000Z"
  expect "{watch("2027-01-01", "09:00", 780).universal()}" == "2026-12-31T20:00:00.000Z"
  expect "{watch("2024-02-28", "17:30", -570).universal()}" == "2024-02-29T03:00:00.000Z"
}

// Reda and Andreas, Solar Position Algorithm for Solar Radiation Applications, appendix A.5.
test "NREL's worked example" {
  golden = Place { latitude: 39.742476, longitude: -105.1786 }
  sun = position(golden, watch("2003-10-17", "12:30:30", -420))
  expect sun.azimuth == 194.34
  expect (sun.elevation - 39.872).abs() < 0.01
}

// At the pole, the sun's elevation is its declination.
test "Meeus's example 25.a" {
  sun = position(Place { latitude: 90.0, longitude: 0.0 }, watch("1992-10-13", "00:00", 0))
  expect (sun.elevation - -7.78507).abs() < 0.001
}

// The equation of time is almost zero on June 13, so 12:00 UT is noon on the prime meridian.
test "at noon in June, the sun is in the direction of the Tropic of Cancer" {
  noon = watch("2026-06-13", "12:00", 0)
  for (latitude, expected) in [(60.0, 180), (35.0, 180), (10.0, 0), (-45.0, 0)] {
    sun = position(Place { latitude, longitude: 0.0 }, noon)
    expect angles.disagreement(sun.azimuth, Degrees(expected)) < 0.2
  }
}

// The Astronomical Almanac's short formulas, with spherical trigonometry in place of rotations.
// Returns the azimuth and the elevation.
fn almanac(latitude: F64, longitude: F64, days: F64) -> (F64, F64) {
  mean = 280.460 + 0.9856474 * days
  anomaly = (357.528 + 0.9856003 * days).to_radians()
  ecliptic = (mean + 1.915 * anomaly.sin() + 0.020 * (2.0 * anomaly).sin()).to_radians()
  tilt = (23.439 - 0.0000004 * days).to_radians()
  right_ascension = (tilt.cos() * ecliptic.sin()).atan2(ecliptic.cos())
  declination = (tilt.sin() * ecliptic.sin()).asin()
  sidereal_hours = 18.697374558 + 24.06570982441908 * days
  hour_angle = (15.0 * sidereal_hours + longitude).to_radians() - right_ascension
  phi = latitude.to_radians()
  from_south = hour_angle.sin().atan2(hour_angle.cos() * phi.sin() - declination.tan() * phi.cos())
  height = phi.sin() * declination.sin() + phi.cos() * declination.cos() * hour_angle.cos()
  (from_south.to_degrees() + 180.0, height.asin().to_degrees())
}

type MinuteOfDay = Int where 0 <= it < 1440

// The days and minutes count from `j2000`, and the limit is in degrees of sky.
fn expect_near_almanac(place: Place, day: Int, minute: MinuteOfDay, limit: F64) {
  sun = position_at(place, j2000 + 24h * day + 1m * minute)
  (azimuth, elevation) = almanac(place.latitude, place.longitude, F64(day) + F64(minute) / 1440.0)
  expect (sun.elevation - elevation).abs() < limit

  // An azimuth's degrees cover less of the sky as the sun gets higher.
  apart = (F64(sun.azimuth) - azimuth).abs()
  expect min(apart, 360.0 - apart) * elevation.to_radians().cos() < limit
}

type DayFrom1950To2050 = Int where -18_262 <= it <= 18_262

test "matches the Almanac's formulas anywhere on Earth" (
  place: Place,
  day: DayFrom1950To2050,
  minute: MinuteOfDay,
) {
  expect_near_almanac(place, day, minute, 0.01)
}

test "matches them a little less closely on every day from 1900 to 2099, in any zone" (
  place: Place,
  minute: MinuteOfDay,
) {
  (first_day, last_day) = (-36_526, 36_526)
  expect j2000 + 24h * first_day <= watch("1900-01-01", "00:00", 1439).universal()
  expect j2000 + 24h * last_day >= watch("2099-12-31", "23:59:59", -1439).universal()
  for day in first_day..=last_day { expect_near_almanac(place, day, minute, 0.02) }
}

test "any place and time has a sun" (place: Place, local: LocalTime) {
  expect -90.0 <= position(place, local).elevation <= 90.0
}

fn warning_at(elevation: F64) -> Text? {
  Text(try Position { azimuth: 0, elevation }.warning()?.text)
}

test "a sun that's exactly at a limit gets no warning" {
  expect warning_at(each(-90.0, -1.000001)) == "the sun was below the horizon"
  expect warning_at(each(-1.0, 0.0, 85.0)) is none
  expect warning_at(each(85.000001, 90.0)) == "the sun was almost overhead"
}
