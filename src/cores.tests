import ./angles { Degrees }
import ./sample_site

fn cyprus(declination: Azimuth, tolerance: Separation) -> Site {
  Site { place: sample_site.place, utc_offset: sample_site.offset_minutes, declination, tolerance }
}

fn core_reading(magnetic: Azimuth?) -> Core {
  Core {
    name: "a",
    line: 6,
    date: time.Date.of(1994, 5, 23),
    time: time.TimeOfDay.of(16, 9, 0),
    shadow_angle: 68,
    magnetic,
  }
}

fn true_azimuth() -> Azimuth {
  assess(cyprus(0, 0), core_reading(none)).true_azimuth else panic("it has a sun reading")
}

// Assesses a core whose two compasses differ by `implied`.
fn implying(site: Site, implied: Degrees) -> Finding {
  assess(site, core_reading(normalize(true_azimuth() - implied)))
}

// By the Astronomical Almanac's formulas, the sun is at 266.138, so the shadow is at 86.138.
test "the shadow angle is measured clockwise from the shadow" { expect true_azimuth() == 154.14 }

test "a core exactly at the tolerance is accepted, and one just past it isn't" {
  site = cyprus(3, 2)
  expect implying(site, 5).verdict
    == :accepted(Comparison { disagreement: 2, implied_declination: 5 })
  expect implying(site, 1).verdict is :accepted(_)
  expect implying(site, 5.01).verdict is :rejected(Comparison { disagreement: 2.01, .. })
  expect implying(site, 0.99).verdict is :rejected(_)
}

test "an east declination is added to the magnetic reading, and a west one is taken off" {
  expect assess(cyprus(15, 3), core_reading(350)).corrected_magnetic == 5
  expect assess(cyprus(345, 3), core_reading(10)).corrected_magnetic == 355
}

test "a tolerance of 0 accepts only a perfect match, and one of 180 accepts anything" {
  expect implying(cyprus(3, 0), 3).verdict is :accepted(_)
  expect implying(cyprus(3, 0), 3.01).verdict is :rejected(_)
  expect implying(cyprus(3, 180), 183).verdict is :accepted(_)
}

test "a core with a gap still gets what can be worked out" {
  no_time = assess(cyprus(3, 2), Core { ..core_reading(150), time: none })
  expect no_time.verdict is :incomplete and no_time.sun is none and no_time.true_azimuth is none
  expect no_time.corrected_magnetic == 153

  no_shadow = assess(cyprus(3, 2), Core { ..core_reading(150), shadow_angle: none })
  expect no_shadow.verdict is :incomplete and no_shadow.sun is not none
}

test "the mean leaves out rejected and incomplete cores" {
  site = cyprus(0, 3)
  left_out = [implying(site, 40), assess(site, core_reading(none))]
  expect mean_declination([implying(site, -2), left_out[0], left_out[1], implying(site, 1)])
    == 359.5
  expect mean_declination(left_out) is none
}

test "the mean is as close to the site's declination as the cores had to be" (
  declination: Azimuth,
  tolerance: Separation,
  implied: List<Azimuth>,
) {
  if tolerance >= 90 { return }  // Directions that span half a turn can average to anything.
  site = cyprus(declination, tolerance)
  findings = implied.map(angle => implying(site, angle)) + [implying(site, declination + tolerance)]
  expect mean_declination(findings) is some(mean) and disagreement(mean, declination) <= tolerance
}
