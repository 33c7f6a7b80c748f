// Settles on one final orientation for each of a site's cores.
import ./angles { Azimuth, Plunge, normalize }
import ./cores { Compass, Core, Finding, Site, Tally, Verdict, same_direction }
import ./sheet { Sheet }

// The sun compass, or the magnetic one with the mean local declination or the sheet's.
pub type Method = sun | local | chart

pub table Note  | text: Str {
  chosen        | "chosen"
  no_reading    | "no reading"
  checked       | "checked"
  rejected      | "rejected"
  site_in_doubt | "site in doubt"
  sun_warning   | "sun warning"
  unchecked     | "unchecked"
}

pub data Bearing { azimuth: Azimuth, method: Method }
pub data Row { name: Text, bearing: Bearing?, plunge: Plunge?, note: Note }

// What all of a site's cores together say about its compasses.
data Survey {
  is_in_doubt: Bool,
  local_declination: Azimuth?,  // the mean, if it can be relied on
}

const fewest_cores_for_mean = 3

pub fn rows(given: Sheet) -> List<Row> {
  // Every core has one row, in order, with its own name and plunge.
  claim result.size == given.cores.size and every at, core in given.cores {
    result[at].name == core.name and result[at].plunge == core.plunge
  }

  // The lab never gets an azimuth for a rejected core, unless its compass was chosen.
  claim every at, core in given.cores {
    if cores.assess(given.site, core).verdict is :rejected(_) and core.chosen is none {
      result[at].bearing is none
    }
  }

  // Nor does it get one from a sun that had set, unless the other compass bears it out.
  claim every at, core in given.cores {
    finding = cores.assess(given.site, core)
    if finding.sun is some(seen) and seen.elevation < -1.0 and finding.verdict is not :accepted(_) {
      result[at].bearing?.method is not some(:sun)
    }
  }

  // Each row follows from that core's finding, and from the survey of this sheet's cores alone.
  claim if given.cores.map(core => cores.assess(given.site, core)) returns findings {
    result == findings.map(finding => row(given.site, survey(findings), finding))
  }

  findings = cores.assess_all(given.site, given.cores)
  overall = survey(findings)
  findings.map(finding => row(given.site, overall, finding))
}

fn survey(findings: [Finding]) -> Survey {
  spec passed = findings.count(finding => finding.verdict is :accepted(_))
  spec failed = findings.count(finding => finding.verdict is :rejected(_))
  claim result.is_in_doubt == (failed >= max(passed, 1))
  claim if passed >= 3 and passed > failed {
    result.local_declination == cores.mean_declination(findings)
  } else {
    result.local_declination is none
  }

  Tally { accepted, rejected, .. } = cores.tally(findings)
  is_in_doubt = rejected > 0 and rejected >= accepted
  is_reliable = accepted >= fewest_cores_for_mean and not is_in_doubt
  Survey {
    is_in_doubt,
    local_declination: if is_reliable { cores.mean_declination(findings) } else { none },
  }
}

fn row(site: Site, overall: Survey, finding: Finding) -> Row {
  spec has_sun = finding.true_azimuth is not none
  spec has_magnetic = finding.core.magnetic is not none
  spec was_dark = finding.sun is some(position) and position.elevation < -1.0

  // The first of these that fits decides.
  claim if finding.core.chosen is some(compass) {
    if compass is :sun and has_sun and was_dark and finding.verdict is not :accepted(_) {
      is_settled(result, none, :sun_warning)
    } else if (compass is :sun and has_sun) or (compass is :magnetic and has_magnetic) {
      is_settled(result, compass, :chosen)
    } else {
      is_settled(result, none, :no_reading)
    }
  } else if not has_sun and not has_magnetic {
    is_settled(result, none, :no_reading)
  } else if finding.verdict is :accepted(_) {
    if has_sun { is_settled(result, :sun, :checked) }
  } else if finding.verdict is :rejected(_) {
    is_settled(result, none, :rejected)
  } else if overall.is_in_doubt {
    is_settled(result, none, :site_in_doubt)
  } else if has_sun and finding.sun is some(seen) and seen.warning() is not none {
    is_settled(result, none, :sun_warning)
  } else {
    is_settled(result, if has_sun { :sun } else { :magnetic }, :unchecked)
  }

  // The azimuth is the one that its method says, and the chart is only a fallback.
  claim if result.bearing is some(Bearing { azimuth, method }) {
    match method {
      :sun => azimuth == finding.true_azimuth
      :local =>
        overall.local_declination is some(mean) and is_corrected(azimuth, finding.core, mean)
      :chart =>
        overall.local_declination is none and is_corrected(azimuth, finding.core, site.declination)
    }
  }

  core = finding.core
  by_sun = finding.true_azimuth.map(azimuth => Bearing { azimuth, method: :sun })
  by_needle = core.magnetic.map(reading => magnetic_bearing(site, overall, reading))
  warning = finding.sun_warning()
  is_accepted = finding.verdict is :accepted(_)
  is_impossible = warning is some(:below_horizon) and not is_accepted
  (bearing, note): (Bearing?, Note) = match (core.chosen, by_sun, by_needle) {
    (some(:sun), some(_), _) if is_impossible => (none, :sun_warning)
    (some(:sun), some(chosen), _) | (some(:magnetic), _, some(chosen)) => (chosen, :chosen)
    (some(_), _, _) | (none, none, none) => (none, :no_reading)
    _ if is_accepted => (by_sun, :checked)
    _ if finding.verdict is :rejected(_) => (none, :rejected)
    _ if overall.is_in_doubt => (none, :site_in_doubt)
    (none, some(_), _) if warning is not none => (none, :sun_warning)
    else => (by_sun else by_needle, :unchecked)
  }

  Row { name: core.name, bearing, plunge: core.plunge, note }
}

spec fn is_settled(settled: Row, compass: Compass?, note: Note) -> Bool {
  settled.note == note and match settled.bearing?.method {
    some(:sun) => compass is some(:sun)
    some(:local) | some(:chart) => compass is some(:magnetic)
    none => compass is none
  }
}

spec fn is_corrected(azimuth: Azimuth, core: Core, declination: Azimuth) -> Bool {
  core.magnetic is some(reading)
    and same_direction(azimuth.units, reading.units + declination.units)
}

fn magnetic_bearing(site: Site, overall: Survey, reading: Azimuth) -> Bearing {
  match overall.local_declination {
    some(mean) => Bearing { azimuth: normalize(reading + mean), method: :local }
    none => Bearing { azimuth: normalize(reading + site.declination), method: :chart }
  }
}
