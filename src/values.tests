test "a dial reading is rounded to hundredths, and 360 is north" {
  expect dial_reading("88") == 88
  expect dial_reading("007.5") == 7.5
  expect dial_reading("12.345") == 12.35
  expect dial_reading("360") == 0
  expect dial_reading("359.999") == 0
}

test "a typo isn't read as an angle" {
  expect dial_reading(each("", ".", "-1", "360.001", "1235", "12,5", "1O", "12e1", "1.2.3", "nan"))
    is none
}

test "a west declination can be written either way" {
  expect declination(each("-3.5", "356.5")) == 356.5
  expect declination("+15.2") == 15.2
  expect declination(each("-180.1", "361", "3.5W")) is none
}

test "a tolerance is never rounded up" {
  expect tolerance("2.999") == 2.99
  expect tolerance("0") == 0
  expect tolerance("180") == 180
  expect tolerance(each("-0.001", "180.001", "inf")) is none
}

test "an angle reads back as it's printed" (azimuth: Azimuth, separation: Separation) {
  expect dial_reading("{azimuth}") == azimuth
  expect declination("{azimuth}") == azimuth
  expect tolerance("{separation}") == separation
}

test "a position has to be on Earth" {
  expect latitude("-90") == -90.0
  expect latitude("46.852947") == 46.852947
  expect latitude(each("90.1", "-121.76", "46N", "nan")) is none
  expect longitude("-121.76") == -121.76
  expect longitude("238.24") == 238.24
  expect longitude(each("-180.1", "360.1")) is none
}

test "a time is on the 24-hour clock" {
  expect time_of_day(each("9:05", "09:05", "9:05:00")) == time.TimeOfDay.of(9, 5, 0)
  expect time_of_day("23:59:59") == time.TimeOfDay.of(23, 59, 59)
  expect time_of_day(each("24:00", "9:60", "9:5", "905", "2:30pm", "")) is none
}

test "an offset's sign covers its minutes" {
  expect utc_offset(each("0", "+0", "-00:00")) == 0
  expect utc_offset(each("-7", "-07", "-07:00")) == -420
  expect utc_offset(each("5:45", "+05:45")) == 345
  expect utc_offset("-3:30") == -210
  expect utc_offset("-0:30") == -30
  expect utc_offset(each("", "-", "+-7", "--7", "5.5", "24", "530", "5:60", "5:30:10", "PDT"))
    is none
}
