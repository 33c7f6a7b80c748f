import vectors { vec2 }

test "an angle is wrapped into one turn" {
  expect normalize(0) == 0
  expect normalize(359.99) == 359.99
  expect normalize(360) == 0
  expect normalize(-0.01) == 359.99
  expect normalize(-360) == 0
  expect normalize(725.5) == 5.5
}

test "a disagreement takes the shorter way around" {
  expect disagreement(10, 10) == 0
  expect disagreement(359, 1) == 2
  expect disagreement(1, 359) == 2
  expect disagreement(90, 270) == 180
  expect disagreement(0, 180.01) == 179.99
}

test "azimuths run clockwise from north" {
  expect azimuth_of(vec2(1.0, 0.0)) == 0
  expect azimuth_of(vec2(0.0, 1.0)) == 90
  expect azimuth_of(vec2(-1.0, 0.0)) == 180
  expect azimuth_of(vec2(0.0, -1.0)) == 270
}

test "a direction just west of north rounds to 0, and not to 360" {
  expect azimuth_of(vec2(1.0, -0.00001)) == 0
}

test "a mean isn't thrown off by crossing north or south" {
  expect circular_mean([359, 1]) == 0
  expect circular_mean([358, 359, 0]) == 359
  expect circular_mean([179, 181]) == 180
  expect circular_mean([0, 0, 90]) == 26.57  // The arctangent of 1/2.
}

test "there's no mean of nothing, or of directions that cancel out" {
  expect circular_mean([]) is none
  expect circular_mean([12.34, 192.34]) is none
  expect circular_mean([7, 127, 247]) is none
  expect circular_mean([0, 179.98]) == 89.99
}

type Scatter = Degrees where 0 <= it < 90

test "the mean of evenly scattered azimuths is their center" (
  center: Azimuth,
  scatters: List<Scatter>,
) {
  var azimuths: List<Azimuth> = [center]
  for scatter in scatters {
    azimuths.push(normalize(center + scatter))
    azimuths.push(normalize(center - scatter))
  }

  expect circular_mean(azimuths) == center
}
