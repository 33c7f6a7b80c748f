// The table of cores and the summary below it.
import unicode
import ./angles { Azimuth, Degrees }
import ./cores { Core, Finding, Site, Tally }

const headings: List<Text> = ["core", "sun", "true", "mag+dec", "disagreement", "result"]
const alignments: List<unicode.Align> = [:left, :right, :right, :right, :right]

pub fn render(site: Site, findings: [Finding]) -> Text {
  // The table has every finding's row, in order, and the last line has their mean.
  claim result.starts_with(unicode.format_table([headings] + findings.map(row), alignments))
  claim match cores.mean_declination(findings) {
    some(mean) => result.ends_with("Mean local declination: {declination_text(mean)}\n")
    none => result.ends_with("no core was accepted\n") or result.ends_with("cancel out\n")
  }

  // It shows nothing of a finding but its row, and its part in the tally and the mean.
  claim result
    == layout(site, findings.map(row), cores.tally(findings), cores.mean_declination(findings))

  layout(site, findings.map(row), cores.tally(findings), cores.mean_declination(findings))
}

fn layout(site: Site, take rows: List<List<Text>>, totals: Tally, mean: Azimuth?) -> Text {
  Tally { accepted, rejected, incomplete } = totals
  mean_text = match mean {
    some(declination) => declination_text(declination)
    none if accepted == 0 => "none, since no core was accepted"
    none => "none, since the accepted cores cancel out"
  }

  """
    {unicode.format_table([headings] + rows, alignments)}
    Cores: {accepted} accepted, {rejected} rejected, {incomplete} incomplete (tolerance {site.tolerance})
    Declination on the sheet: {declination_text(site.declination)}
    Mean local declination: {mean_text}

    """
}

pub proof fn extras_change_no_report(site: Site, findings: [Finding], others: [Finding]) {
  require cores.differ_only_in_extras(findings, others)

  claim if render(site, findings) returns before and render(site, others) returns after {
    before == after
  }

  cores.extras_change_no_mean(findings, others)
  prove if cores.tally(findings) returns before and cores.tally(others) returns after {
    before == after
  }

  prove if findings.map(row) returns before and others.map(row) returns after { before == after }
}

spec fn shows(cell: Str, azimuth: Azimuth?) -> Bool {
  if azimuth is some(known) { cell == "{known}" } else { cell == "-" }
}

fn row(finding: Finding) -> List<Text> {
  // Each value is under its own heading, and is printed as it was compared.
  claim result is [name, by_sun, by_shadow, by_needle, apart, words]
    and name == finding.core.name
    and shows(by_sun, finding.sun?.azimuth)
    and shows(by_shadow, finding.true_azimuth)
    and shows(by_needle, finding.corrected_magnetic)
    and match finding.verdict {
      :accepted(comparison) =>
        apart == "{comparison.disagreement}" and words.starts_with("accepted")
      :rejected(comparison) =>
        apart == "{comparison.disagreement}" and words.starts_with("REJECTED")
      :incomplete => apart == "-" and words.starts_with("incomplete")
    }

  (disagreement, verdict): (Text, Text) = match finding.verdict {
    :accepted(comparison) => ("{comparison.disagreement}", "accepted")
    :rejected(comparison) => ("{comparison.disagreement}", "REJECTED")
    :incomplete => ("-", "incomplete: no {gaps(finding.core).join(", ")}")
  }

  warning = finding.sun_warning()
  [
    finding.core.name,
    azimuth_cell(finding.sun?.azimuth),
    azimuth_cell(finding.true_azimuth),
    azimuth_cell(finding.corrected_magnetic),
    disagreement,
    if warning is some(given) { "{verdict} (warning: {given.text})" } else { verdict },
  ]
}

fn azimuth_cell(azimuth: Azimuth?) -> Text {
  if azimuth is some(known) { "{known}" } else { "-" }
}

fn gaps(core: Core) -> List<Text> {
  var names = List<Text>()
  if core.date is none { names.push("date") }
  if core.time is none { names.push("time") }
  if core.shadow_angle is none { names.push("shadow angle") }
  if core.magnetic is none { names.push("magnetic azimuth") }
  names
}

fn declination_text(declination: Azimuth) -> Text {
  claim result.starts_with("{declination} ")

  if declination <= 180 { return "{declination} ({declination} E)" }
  "{declination} ({Degrees(360) - declination} W)"
}
