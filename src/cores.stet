// Compares each core's two compasses, and averages the cores that pass.
import time
import ./angles { Azimuth, Plunge, Separation, disagreement, normalize }
import ./sun

pub data Site {
  place: sun.Place,
  utc_offset: time.Offset,
  declination: Azimuth,  // where magnetic north is expected to be
  tolerance: Separation,
}

// A date as it's written on the sheet, whatever it is in universal time. Any other year is a typo.
pub type FieldDate = time.Date where 1900 <= it.year <= 2099

pub type Compass = sun | magnetic

// What was recorded in the field. Any reading may be a gap that hasn't been filled yet.
pub data Core {
  name: Text,
  line: Int,  // where it is in its sheet
  date: FieldDate?,
  time: time.TimeOfDay?,
  shadow_angle: Azimuth?,  // clockwise from the shadow to the core
  magnetic: Azimuth?,
  plunge: Plunge? = none,
  // the compass that the geologist trusts, which only the lab's list heeds
  chosen: Compass? = none,
}

pub data Comparison { disagreement: Separation, implied_declination: Azimuth }
pub type Verdict = accepted(Comparison) | rejected(Comparison) | incomplete

// As much as can be worked out from a core's readings.
pub data Finding {
  core: Core,
  sun: sun.Position?,
  true_azimuth: Azimuth?,
  corrected_magnetic: Azimuth?,  // the magnetic reading plus the site's declination
  verdict: Verdict,
}

pub fn Finding.sun_warning(self) -> sun.Warning? { (try @sun).warning() }

// Whether two angles, in hundredths of a degree, differ only by whole turns.
pub spec fn same_direction(a: Int, b: Int) -> Bool { (a - b) % 36_000 == 0 }

pub fn assess(site: Site, core: Core) -> Finding {
  claim result.core == core

  // The sun is the one over this site, at this core's date and time in the site's zone.
  claim if core.date is some(date) and core.time is some(clock) {
    watch = sun.LocalTime { date, time: clock, utc_offset: site.utc_offset }
    result.sun is some(seen) and identical(seen, sun.position(site.place, watch))
  } else {
    result.sun is none
  }

  // The true azimuth is the sun's, plus half a turn to its shadow, plus the shadow angle.
  claim if result.sun is some(seen) and core.shadow_angle is some(angle) {
    result.true_azimuth is some(by_sun)
      and same_direction(by_sun.units, seen.azimuth.units + 18_000 + angle.units)
  } else {
    result.true_azimuth is none
  }

  // It's compared with the magnetic reading plus the site's declination.
  claim if core.magnetic is some(magnetic) {
    result.corrected_magnetic is some(by_needle)
      and same_direction(by_needle.units, magnetic.units + site.declination.units)
  } else {
    result.corrected_magnetic is none
  }

  // The implied declination is the one that would make the two compasses agree exactly.
  claim if result.verdict is :accepted(comparison) | :rejected(comparison) {
    result.true_azimuth is some(by_sun)
      and core.magnetic is some(magnetic)
      and same_direction(by_sun.units, magnetic.units + comparison.implied_declination.units)
  }

  // A core is left unjudged only if it has a gap.
  claim (result.verdict is :incomplete)
    == (core.date is none
      or core.time is none
      or core.shadow_angle is none
      or core.magnetic is none)

  // The verdict is about the two azimuths that are reported with it.
  claim if result.true_azimuth is some(by_sun) and result.corrected_magnetic is some(by_needle) {
    apart = disagreement(by_sun, by_needle)
    match result.verdict {
      :accepted(comparison) => comparison.disagreement == apart and apart <= site.tolerance
      :rejected(comparison) => comparison.disagreement == apart and apart > site.tolerance
      :incomplete => false
    }
  } else {
    result.verdict is :incomplete
  }

  // No wild value can get into the mean.
  claim if result.verdict is :accepted(comparison) {
    disagreement(comparison.implied_declination, site.declination) <= site.tolerance
  }

  position = sun_position(site, core)
  true_azimuth: Azimuth? = if position is some(seen) and core.shadow_angle is some(angle) {
    core_azimuth(seen.azimuth, angle)
  } else {
    none
  }

  corrected_magnetic = core.magnetic.map(magnetic => corrected(site, magnetic))
  verdict: Verdict = if true_azimuth is some(by_sun) and core.magnetic is some(magnetic) {
    judge(site, by_sun, magnetic)
  } else {
    :incomplete
  }

  Finding { core, sun: position, true_azimuth, corrected_magnetic, verdict }
}

pub fn assess_all(site: Site, cores: [Core]) -> List<Finding> {
  cores.map(core => assess(site, core))
}

// Writing a core's time in another zone, with that zone's offset, changes nothing that's worked
// out.
pub proof fn zone_changes_no_finding(site: Site, core: Core, other: sun.LocalTime) {
  require FieldDate.of(other.date) is not none
  require core.date is some(date)
    and core.time is some(clock)
    and date.at(clock).micros() - other.date.at(other.time).micros()
      == (site.utc_offset - other.utc_offset) * 60_000_000

  spec other_site = Site { ..site, utc_offset: other.utc_offset }
  spec other_core = Core { ..core, date: other.date, time: other.time }
  claim if assess(site, core) returns before and assess(other_site, other_core) returns after {
    identical(after, Finding { ..before, core: other_core })
  }
}

// A wrong declination on the sheet can get a core rejected, but can't bias what the core implies.
pub proof fn declination_biases_no_core(site: Site, core: Core, declination: Azimuth) {
  spec other_site = Site { ..site, declination }
  claim if assess(site, core) returns before and assess(other_site, core) returns after {
    implied_by(before) == implied_by(after)
  }
}

// A plunge and a chosen compass change nothing that's worked out for a core.
pub proof fn extras_change_no_finding(site: Site, core: Core, plunge: Plunge?, chosen: Compass?) {
  spec other_core = Core { ..core, plunge, chosen }
  claim if assess(site, core) returns before and assess(site, other_core) returns after {
    identical(after, Finding { ..before, core: other_core })
  }
}

// Whether the findings are the same, apart from their cores' plunges and chosen compasses.
pub spec fn differ_only_in_extras(findings: [Finding], others: [Finding]) -> Bool {
  findings.size == others.size and every at, other in others {
    core = Core { ..findings[at].core, plunge: other.core.plunge, chosen: other.core.chosen }
    identical(other, Finding { ..findings[at], core })
  }
}

spec fn implied_by(finding: Finding) -> Azimuth? {
  match finding.verdict {
    :accepted(comparison) | :rejected(comparison) => comparison.implied_declination
    :incomplete => none
  }
}

fn sun_position(site: Site, core: Core) -> sun.Position? {
  local = sun.LocalTime { date: try core.date, time: try core.time, utc_offset: site.utc_offset }
  sun.position(site.place, local)
}

// The shadow points away from the sun.
fn core_azimuth(sun_azimuth: Azimuth, shadow_angle: Azimuth) -> Azimuth {
  normalize(sun_azimuth + 180 + shadow_angle)
}

fn corrected(site: Site, magnetic: Azimuth) -> Azimuth { normalize(magnetic + site.declination) }

fn judge(site: Site, true_azimuth: Azimuth, magnetic: Azimuth) -> Verdict {
  comparison = Comparison {
    disagreement: disagreement(true_azimuth, corrected(site, magnetic)),
    implied_declination: normalize(true_azimuth - magnetic),
  }

  if comparison.disagreement <= site.tolerance {
    :accepted(comparison)
  } else {
    :rejected(comparison)
  }
}

pub data Tally { accepted: Int, rejected: Int, incomplete: Int }

pub fn tally(findings: [Finding]) -> Tally {
  claim result.accepted == findings.count(finding => finding.verdict is :accepted(_))
  claim result.rejected == findings.count(finding => finding.verdict is :rejected(_))
  claim result.incomplete == findings.count(finding => finding.verdict is :incomplete)

  var accepted = 0, rejected = 0, incomplete = 0
  for finding in findings {
    match finding.verdict {
      :accepted(_) => accepted += 1
      :rejected(_) => rejected += 1
      :incomplete => incomplete += 1
    }
  }

  Tally { accepted, rejected, incomplete }
}

// Returns none if no core was accepted, or if their declinations cancel out.
pub fn mean_declination(findings: [Finding]) -> Azimuth? {
  // What's averaged is each accepted core's implied declination, once, and nothing else.
  spec accepted = findings.filter(finding => finding.verdict is :accepted(_))
  claim result == angles.circular_mean(accepted.filter_map(finding => implied_by(finding)))
  claim if accepted.is_empty() { result is none }

  angles.circular_mean(accepted_declinations(findings))
}

fn accepted_declinations(findings: [Finding]) -> List<Azimuth> {
  claim result.size == findings.count(finding => finding.verdict is :accepted(_))

  findings.filter_map(finding => match finding.verdict {
    :accepted(comparison) => comparison.implied_declination
    :rejected(_) | :incomplete => none
  })
}

// Striking out a core that wasn't accepted never changes the mean.
pub proof fn only_accepted_cores_count(findings: [Finding], struck: Size, others: [Finding]) {
  require struck < findings.size, findings[struck].verdict is not :accepted(_)
  require identical(others, findings[..struck] + findings[struck + 1..])

  claim if mean_declination(findings) returns before and mean_declination(others) returns after {
    before == after
  }
}

pub proof fn extras_change_no_mean(findings: [Finding], others: [Finding]) {
  require differ_only_in_extras(findings, others)

  claim if mean_declination(findings) returns before and mean_declination(others) returns after {
    before == after
  }
}
