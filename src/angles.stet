// Angles are exact hundredths of a degree. So the numbers in the report are the ones that were
// compared, and no later rounding can turn 359.999 into 360.00.
import vectors { Vec2 }
import extra/space

pub type Degrees = Decimal(2)

// A direction, clockwise from north.
pub type Azimuth = Degrees where 0 <= it < 360

// The size of the angle between two directions.
pub type Separation = Degrees where 0 <= it <= 180

// The angle below the horizontal, which is negative for a core that points up.
pub type Plunge = Degrees where -90 <= it <= 90

// How many decimals an angle is printed with.
pub type Decimals = Int where 0 <= it <= 2, "has to be 0, 1 or 2"

const full_turn: Degrees = 360

// Returns the azimuth that points the same way as `angle`.
pub fn normalize(angle: Degrees) -> Azimuth {
  claim (angle.units - result.units) % 36_000 == 0

  Degrees.units(angle.units.floor_mod(full_turn.units))
}

pub fn disagreement(a: Azimuth, b: Azimuth) -> Separation {
  // Turning that far, one way or the other, leads from `a` to `b`. Going the other way around
  // can't be shorter, since a Separation is at most half a turn.
  claim normalize(a + result) == b or normalize(a - result) == b

  apart = (a - b).abs()
  min(apart, full_turn - apart)
}

// An azimuth that rounds up to 360 is north, and is printed as 0.
pub fn azimuth_text(azimuth: Azimuth, decimals: Decimals) -> Text {
  spec rounded = nearest(azimuth.units, decimals)
  claim shows(result, if rounded == 36_000 { 0 } else { rounded }, decimals)

  // The lab never gets 360, or an azimuth that's off by more than half of its last digit.
  claim any shown: Azimuth {
    shows(result, shown.units, decimals)
      and 2 * disagreement(shown, azimuth).units <= step(decimals)
  }

  fixed_text(normalize(round(azimuth, decimals)), decimals)
}

pub fn plunge_text(plunge: Plunge, decimals: Decimals) -> Text {
  claim shows(result, nearest(plunge.units, decimals), decimals)

  // The lab never gets a plunge beyond the vertical, or one that's off by more than that half.
  claim any shown: Plunge {
    shows(result, shown.units, decimals)
      and 2 * (shown.units - plunge.units).abs() <= step(decimals)
  }

  fixed_text(round(plunge, decimals), decimals)
}

pub proof fn two_decimals_change_nothing(azimuth: Azimuth, plunge: Plunge) {
  claim azimuth_text(azimuth, 2) == "{azimuth}" and plunge_text(plunge, 2) == "{plunge}"
}

// What the last digit is worth, in hundredths.
spec fn step(decimals: Decimals) -> Int {
  if decimals == 0 { 100 } else if decimals == 1 { 10 } else { 1 }
}

spec fn nearest(hundredths: Int, decimals: Decimals) -> Int {
  hundredths.sign() * ((hundredths.abs() + step(decimals) / 2) / step(decimals)) * step(decimals)
}

// Whether the text is exactly that many hundredths, written with that many decimals.
spec fn shows(text: Str, hundredths: Int, decimals: Decimals) -> Bool {
  -36_000 <= hundredths <= 36_000 and hundredths % step(decimals) == 0 and match decimals {
    0 => text == "{hundredths / 100}"
    1 => text == "{Tenths.units(hundredths / 10)}"
    else => text == "{Degrees.units(hundredths)}"
  }
}

// An angle that's halfway goes away from zero.
fn round(angle: Degrees, decimals: Decimals) -> Degrees {
  angle.round(decimals, :half_up) else panic("an angle is far below a Decimal's limit")
}

type Tenths = Decimal(1)

// Prints an angle that has already been rounded to that many decimals.
fn fixed_text(angle: Degrees, decimals: Decimals) -> Text {
  match decimals {
    0 => "{angle.units / 100}"
    1 => "{Tenths.units(angle.units / 10)}"
    else => "{angle}"
  }
}

// Returns the azimuth of a horizontal direction whose x is north and whose y is east.
pub fn azimuth_of(direction: Vec2<F64>) -> Azimuth {
  angle = Degrees.from_float(space.angle_of(direction).to_degrees(), :half_even)
    else panic("a direction has finite parts")
  normalize(angle)
}

// Each unit vector carries a rounding error, so a sum whose length for each of them is below this
// may really be zero.
const shortest_mean_vector = 1e-9

// Returns the direction of the sum of unit vectors, so that the mean of 359 and 1 is 0 and not 180.
// Returns none if there are no azimuths, or if they cancel out.
pub fn circular_mean(azimuths: [Azimuth]) -> Azimuth? {
  var sum = Vec2<F64>.zero()
  for azimuth in azimuths { sum += space.direction_from_degrees(F64(azimuth)) }

  if sum.length() <= shortest_mean_vector * F64(azimuths.size) { return none }
  azimuth_of(sum)
}
