import ./sample_site { settings_with }
import ./sheet

fn report_on(lines: Str, tolerance: Str = "3") -> Text {
  report_of(settings_with(declination: "-1", tolerance: tolerance) + lines)
}

fn report_of(text: Str) -> Text {
  parsed = sheet.parse(text)
  render(parsed.site, cores.assess_all(parsed.site, parsed.cores))
}

test "each core has a row, and the summary follows" {
  lines = """
    plain 1994-05-23 16:09 68 156.14
    north 1994-05-23 16:09 273.86 358
    far 1994-05-23 16:09 68 335.14
    gaps ? 16:09 ? 150
    sun-only 1994-05-23 16:09 68 ?
    """
  expect report_on(lines) == """
    core         sun    true  mag+dec  disagreement  result
    plain     266.14  154.14   155.14          1.00  accepted
    north     266.14    0.00   357.00          3.00  accepted
    far       266.14  154.14   334.14        180.00  REJECTED
    gaps           -       -   149.00             -  incomplete: no date, shadow angle
    sun-only  266.14  154.14        -             -  incomplete: no magnetic azimuth

    Cores: 2 accepted, 1 rejected, 2 incomplete (tolerance 3.00)
    Declination on the sheet: 359.00 (1.00 W)
    Mean local declination: 0.00 (0.00 E)

    """
}

test "the report says why there's no mean" {
  lines = each("", "a ? ? ? ?", "a 1994-05-23 16:09 68 20")
  expect report_on(lines).ends_with(": none, since no core was accepted\n")

  opposites = "a 1994-05-23 16:09 68 20\nb 1994-05-23 16:09 68 200"
  expect report_on(opposites, tolerance: "180")
    .ends_with(": none, since the accepted cores cancel out\n")
}

test "every declination is also given the short way around, as degrees east or west" {
  for hundredths in 0..=18_000 {
    size = Degrees.units(hundredths)
    expect declination_text(size) == "{size} ({size} E)"
    if 0 < size < 180 {
      west = angles.normalize(-size)
      expect declination_text(west) == "{west} ({size} W)"
    }
  }
}

test "a doubtful sun is pointed out, and doesn't change the verdict" {
  expect report_on("a 1994-05-23 4:09 68 150", tolerance: "180")
    .contains("accepted (warning: the sun was below the horizon)\n")

  in_tropics = settings_with(latitude: "21", declination: "-1", tolerance: "180")
  expect report_of(in_tropics + "a 1994-05-23 12:45 68 150")
    .contains("accepted (warning: the sun was almost overhead)\n")
}

test "a core's name can't send commands to the terminal" {
  expect not report_on("a\u{1b}[2J ? ? ? ?").contains("\u{1b}")
}
