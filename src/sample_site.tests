// The site in Cyprus that most tests use. Their cores are drilled there on 1994-05-23, either at
// 16:09, when the sun is at 266.14, or at 4:09, when it's below the horizon.
import time
import ./sun

pub const place = sun.Place { latitude: 35.0, longitude: 33.0 }
pub const offset_minutes: time.Offset = 180

// For the models, which work in hundredths of a degree: where the shadow points at 16:09, and the
// declination in `settings`.
pub const shadow_hundredths = 8614
pub const declination_hundredths = 400

// Returns the five lines of a sheet's settings. Those that aren't given are this site's.
pub fn settings_with(
  latitude: Str = "35",
  longitude: Str = "33",
  utc_offset: Str = "3",
  declination: Str = "4",
  tolerance: Str = "3",
) -> Text {
  position = "latitude = {latitude}\nlongitude = {longitude}\n"
  "{position}utc_offset = {utc_offset}\ndeclination = {declination}\ntolerance = {tolerance}\n"
}

pub const settings = settings_with()
