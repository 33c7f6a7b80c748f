import ./by_hand { degrees, rounded_azimuth, rounded_cell, signed_degrees }

fn azimuth_texts(azimuth: Azimuth) -> List<Text> {
  [azimuth_text(azimuth, 2), azimuth_text(azimuth, 1), azimuth_text(azimuth, 0)]
}

fn plunge_texts(plunge: Plunge) -> List<Text> {
  [plunge_text(plunge, 2), plunge_text(plunge, 1), plunge_text(plunge, 0)]
}

test "an angle is printed with exactly that many decimals, and halfway goes away from zero" {
  expect azimuth_texts(42) == ["42.00", "42.0", "42"]
  expect azimuth_texts(6.85) == ["6.85", "6.9", "7"]
  expect azimuth_texts(10.45) == ["10.45", "10.5", "10"]
  expect plunge_texts(2.5) == ["2.50", "2.5", "3"]
  expect plunge_texts(-12.25) == ["-12.25", "-12.3", "-12"]
  expect plunge_texts(-89.95) == ["-89.95", "-90.0", "-90"]
}

test "a plunge that rounds to zero has no sign" {
  expect plunge_texts(-0.04) == ["-0.04", "0.0", "0"]
  expect plunge_texts(-0.49) == ["-0.49", "-0.5", "0"]
  expect plunge_texts(-0.5) == ["-0.50", "-0.5", "-1"]
}

test "an azimuth that rounds up to north is printed as 0, and not as 360" {
  expect azimuth_texts(359.49) == ["359.49", "359.5", "359"]
  expect azimuth_texts(359.5) == ["359.50", "359.5", "0"]
  expect azimuth_texts(359.94) == ["359.94", "359.9", "0"]
  expect azimuth_texts(359.95) == ["359.95", "0.0", "0"]
  expect azimuth_texts(359.99) == ["359.99", "0.0", "0"]
}

test "every azimuth and every plunge is rounded as it would be by hand" {
  decimals = each(0, 1)
  for hundredths in 0..36_000 {
    expect azimuth_text(Degrees.units(hundredths), decimals)
      == rounded_azimuth(degrees(hundredths), decimals)
  }

  for hundredths in -9000..=9000 {
    expect plunge_text(Degrees.units(hundredths), decimals)
      == rounded_cell(signed_degrees(hundredths), decimals)
  }
}
