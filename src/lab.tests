import ./sample_site { settings_with }

// At 16:09, a shadow angle of 68 points to 154.14.
const accepted_core = "1994-05-23 16:09 68 149"  // It implies a declination of 5.14.
const rejected_core = "1994-05-23 16:09 68 100"
const sun_only = "1994-05-23 16:09 68 ?"
const night_only = "1994-05-23 4:09 68 ?"
const magnetic_only = "? ? ? 358"
const unread = "1994-05-23 16:09 ? ?"

// Returns the row of a core with these readings, at a site that has those other cores.
fn outcome(readings: Str, others: [Text] = [], tolerance: Str = "3") -> Text {
  var text = settings_with(tolerance: tolerance) + "first {readings}\n"
  for index, other in others { text.add("c{index} {other}\n") }
  Row { bearing, note, .. } = rows(sheet.parse(text))[0]
  if bearing is some(known) { "{known.azimuth} {known.method.name} {note.text}" } else { note.text }
}

fn judged(accepted: Size, rejected: Size) -> List<Text> {
  List.filled(accepted, Text(accepted_core)) + List.filled(rejected, Text(rejected_core))
}

test "a chosen compass is used, whatever the verdict or the doubt" {
  others = each(judged(0, 0), judged(0, 2))
  expect outcome(each(accepted_core, rejected_core, sun_only) + " use:sun", others)
    == "154.14 sun chosen"
  expect outcome(accepted_core + " use:magnetic", others) == "153.00 chart chosen"
  expect outcome(rejected_core + " use:magnetic", others) == "104.00 chart chosen"
}

test "a sun that's chosen at night is only used if the core is accepted" {
  others = each(judged(0, 0), judged(3, 0), judged(0, 2))
  at_night = "1994-05-23 4:09 68 0"
  expect outcome(each(night_only, at_night) + " use:sun", others) == "sun warning"
  expect outcome(at_night + " use:sun", others, tolerance: "180").ends_with(" sun chosen")
  expect outcome(at_night + " use:magnetic", others).ends_with(" chosen")
  expect outcome("1994-05-23 4:09 ? 0 use:sun", others) == "no reading"
}

test "the other compass never stands in for a chosen one" {
  readings = each(sun_only + " use:magnetic", magnetic_only + " use:sun", Text(unread))
  expect outcome(readings, each(judged(3, 0), judged(0, 1))) == "no reading"
}

test "a judged core keeps its verdict, even at a site in doubt or with a warning" {
  others = each(judged(3, 0), judged(0, 3))
  expect outcome(accepted_core, others) == "154.14 sun checked"
  expect outcome(rejected_core, others) == "rejected"
  expect outcome("1994-05-23 4:09 68 0", tolerance: "180").ends_with(" sun checked")
}

test "a site is in doubt once it has a rejected core, and as many rejected as accepted" {
  (accepted, rejected) = each([(0, 1), (1, 1), (3, 3), (3, 4)])
  expect outcome(each(sun_only, night_only, magnetic_only), judged(accepted, rejected))
    == "site in doubt"
  expect outcome(sun_only, each(judged(0, 0), judged(2, 1))) == "154.14 sun unchecked"
}

test "with no compass chosen, a warning only holds back a core that has nothing but the sun" {
  expect outcome(night_only) == "sun warning"
  expect outcome("1994-05-23 4:09 ? 358") == "2.00 chart unchecked"
}

test "the mean is added once three cores are accepted, at a site that isn't in doubt" {
  expect outcome(magnetic_only, judged(2, 0)) == "2.00 chart unchecked"
  expect outcome(magnetic_only, judged(3, each(0, 2))) == "3.14 local unchecked"
  expect outcome(magnetic_only + " use:magnetic", judged(3, 3)) == "2.00 chart chosen"
}

test "a core whose compass was chosen still counts toward the mean and the doubt" {
  choice = each(" use:sun", " use:magnetic")
  expect outcome(magnetic_only, judged(2, 0) + [accepted_core + choice]) == "3.14 local unchecked"
  expect outcome(magnetic_only, [rejected_core + choice]) == "site in doubt"
}

test "the sheet's declination is added if the accepted cores cancel out" {
  others = [0, 120, 240].map(magnetic => "1994-05-23 16:09 68 {magnetic}")
  expect outcome(magnetic_only, others, tolerance: "180") == "2.00 chart unchecked"
}
