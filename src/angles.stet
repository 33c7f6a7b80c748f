// Angles are exact hundredths of a degree. So the numbers in the report are the ones that were
// compared, and no later rounding can turn 359.999 into 360.00.
import vectors { Vec2 }
import extra/space

pub type Degrees = Decimal(2)

// A direction, clockwise from north.
pub type Azimuth = Degrees where 0 <= it < 360

// The size of the angle between two directions.
pub type Separation = Degrees where 0 <= it <= 180

// The angle below the horizontal, which is negative for a core that points up.
pub type Plunge = Degrees where -90 <= it <= 90

const full_turn: Degrees = 360

// Returns the azimuth that points the same way as `angle`.
pub fn normalize(angle: Degrees) -> Azimuth {
  claim (angle.units - result.units) % 36_000 == 0

  Degrees.units(angle.units.floor_mod(full_turn.units))
}

pub fn disagreement(a: Azimuth, b: Azimuth) -> Separation {
  // Turning that far, one way or the other, leads from `a` to `b`. Going the other way around
  // can't be shorter, since a Separation is at most half a turn.
  claim normalize(a + result) == b or normalize(a - result) == b

  apart = (a - b).abs()
  min(apart, full_turn - apart)
}

// Returns the azimuth of a horizontal direction whose x is north and whose y is east.
pub fn azimuth_of(direction: Vec2<F64>) -> Azimuth {
  angle = Degrees.from_float(space.angle_of(direction).to_degrees(), :half_even)
    else panic("a direction has finite parts")
  normalize(angle)
}

// Each unit vector carries a rounding error, so a sum whose length for each of them is below this
// may really be zero.
const shortest_mean_vector = 1e-9

// Returns the direction of the sum of unit vectors, so that the mean of 359 and 1 is 0 and not 180.
// Returns none if there are no azimuths, or if they cancel out.
pub fn circular_mean(azimuths: [Azimuth]) -> Azimuth? {
  var sum = Vec2<F64>.zero()
  for azimuth in azimuths { sum += space.direction_from_degrees(F64(azimuth)) }

  if sum.length() <= shortest_mean_vector * F64(azimuths.size) { return none }
  azimuth_of(sum)
}
