// Where the sun is in the sky, to about a hundredth of a degree. The series are from Meeus,
// Astronomical Algorithms, chapters 12, 22 and 25. Refraction is left out, as it doesn't change an
// azimuth.
import time
import vectors { Vec3, vec2 }
import extra/space
import ./angles { Azimuth, Degrees }

// North is positive.
pub type Latitude = F64 where -90.0 <= it <= 90.0

// East is positive. Geologists write 10 degrees west as both -10 and 350.
pub type Longitude = F64 where -180.0 <= it <= 360.0

pub data Place { latitude: Latitude, longitude: Longitude }

// What the geologist's watch showed, and how many minutes it was ahead of universal time.
pub data LocalTime { date: time.Date, time: time.TimeOfDay, utc_offset: time.Offset }

// The elevation is in degrees above the horizon.
pub data Position { azimuth: Azimuth, elevation: F64 }

// Why an azimuth from the sun is doubtful. The report prints it, and it can keep one from the lab.
pub table Warning | text: Str {
  below_horizon   | "the sun was below the horizon"
  almost_overhead | "the sun was almost overhead"
}

// Refraction shows the sun's edge until its center is almost a degree below the horizon.
const lowest_visible_elevation = -1.0

// Any higher, and a watch that's a minute off can move the azimuth by 3 degrees or more.
const highest_reliable_elevation = 85.0

pub fn Position.warning(self) -> Warning? {
  if @elevation < lowest_visible_elevation { return :below_horizon }
  if @elevation > highest_reliable_elevation { return :almost_overhead }
  none
}

// Noon UT on January 1, 2000, from which the series count.
const j2000 = Moment.from_seconds(946_728_000)

pub fn LocalTime.universal(self) -> Moment {
  claim result.micros() + @utc_offset * 60_000_000 == @date.at(@time).micros()

  @date.at(@time) - 1m * @utc_offset
}

pub fn position(place: Place, local: LocalTime) -> Position {
  position_at(place, local.universal())
}

// Two watches that show the same instant give the same sun, whatever their zones and dates.
pub proof fn zone_makes_no_difference(place: Place, a: LocalTime, b: LocalTime) {
  require a.date.at(a.time).micros() - b.date.at(b.time).micros()
    == (a.utc_offset - b.utc_offset) * 60_000_000

  claim if position(place, a) returns by_a and position(place, b) returns by_b {
    identical(by_a, by_b)
  }
}

fn position_at(place: Place, moment: Moment) -> Position {
  days = (moment - j2000).float_seconds() / 86_400.0
  centuries = days / 36_525.0

  // The moon makes the Earth's axis nod, which changes its tilt and shifts the equinox.
  lunar_node = (125.04 - 1934.136 * centuries).to_radians()
  nutation = -0.00478 * lunar_node.sin()
  obliquity = (23.439291 - 0.0130042 * centuries + 0.00256 * lunar_node.cos()).to_radians()
  sidereal_angle = mean_sidereal_angle(days, centuries) + nutation * obliquity.cos()

  // Read from the last angle to the first, this tilts the ecliptic onto the equator, spins the
  // site's meridian onto x, and then tips the site's zenith onto x.
  to_horizon = space.Quat.from_euler(
    :yzx,
    place.latitude.to_radians(),
    -(sidereal_angle + place.longitude).to_radians(),
    obliquity,
  )

  along_ecliptic = space.direction_from_degrees(ecliptic_longitude(centuries) + nutation)
  Vec3 { x: up, y: east, z: north } = to_horizon.rotate(Vec3.of(along_ecliptic, 0.0))
  bearing = vec2(north, east)
  Position {
    azimuth: angles.azimuth_of(bearing),
    elevation: space.angle_of(vec2(bearing.length(), up)).to_degrees(),
  }
}

// Returns the degrees that the prime meridian has turned past the mean March equinox.
fn mean_sidereal_angle(days: F64, centuries: F64) -> F64 {
  280.46061837 + 360.98564736629 * days + 0.000387933 * centuries * centuries
}

// Returns the degrees from the mean March equinox to where the sun appears to be.
fn ecliptic_longitude(centuries: F64) -> F64 {
  mean_longitude = 280.46646 + (36_000.76983 + 0.0003032 * centuries) * centuries
  anomaly = (357.52911 + (35_999.05029 - 0.0001537 * centuries) * centuries).to_radians()
  equation_of_center = (1.914602 - 0.004817 * centuries) * anomaly.sin()
    + (0.019993 - 0.000101 * centuries) * (2.0 * anomaly).sin()
    + 0.000289 * (3.0 * anomaly).sin()
  aberration = 0.00569
  mean_longitude + equation_of_center - aberration
}
