// Prints the angles in the lab's list, rounded to as many decimals as the lab takes.
import ./angles { Azimuth, Degrees, Plunge, disagreement, normalize }

// How many decimals an angle is printed with.
pub type Decimals = Int where 0 <= it <= 2, "has to be 0, 1 or 2"

// An azimuth that rounds up to 360 is north, and is printed as 0.
pub fn azimuth_text(azimuth: Azimuth, decimals: Decimals) -> Text {
  spec rounded = nearest(azimuth.units, decimals)
  claim shows(result, if rounded == 36_000 { 0 } else { rounded }, decimals)

  // The lab never gets 360, or an azimuth that's off by more than half of its last digit.
  claim any shown: Azimuth {
    shows(result, shown.units, decimals)
      and 2 * disagreement(shown, azimuth).units <= step(decimals)
  }

  fixed_text(normalize(round(azimuth, decimals)), decimals)
}

pub fn plunge_text(plunge: Plunge, decimals: Decimals) -> Text {
  claim shows(result, nearest(plunge.units, decimals), decimals)

  // The lab never gets a plunge beyond the vertical, or one that's off by more than that half.
  claim any shown: Plunge {
    shows(result, shown.units, decimals)
      and 2 * (shown.units - plunge.units).abs() <= step(decimals)
  }

  fixed_text(round(plunge, decimals), decimals)
}

pub proof fn two_decimals_change_nothing(azimuth: Azimuth, plunge: Plunge) {
  claim azimuth_text(azimuth, 2) == "{azimuth}" and plunge_text(plunge, 2) == "{plunge}"
}

// What the last digit is worth, in hundredths.
spec fn step(decimals: Decimals) -> Int {
  if decimals == 0 { 100 } else if decimals == 1 { 10 } else { 1 }
}

spec fn nearest(hundredths: Int, decimals: Decimals) -> Int {
  hundredths.sign() * ((hundredths.abs() + step(decimals) / 2) / step(decimals)) * step(decimals)
}

// Whether the text is exactly that many hundredths, written with that many decimals.
spec fn shows(text: Str, hundredths: Int, decimals: Decimals) -> Bool {
  -36_000 <= hundredths <= 36_000 and hundredths % step(decimals) == 0 and match decimals {
    0 => text == "{hundredths / 100}"
    1 => text == "{Tenths.units(hundredths / 10)}"
    else => text == "{Degrees.units(hundredths)}"
  }
}

// An angle that's halfway goes away from zero.
fn round(angle: Degrees, decimals: Decimals) -> Degrees {
  angle.round(decimals, :half_up) else panic("an angle is far below a Decimal's limit")
}

type Tenths = Decimal(1)

fn fixed_text(angle: Degrees, decimals: Decimals) -> Text {
  // The other digits are cut off, so the angle has to have been rounded.
  proved require angle.units % step(decimals) == 0

  match decimals {
    0 => "{angle.units / 100}"
    1 => "{Tenths.units(angle.units / 10)}"
    else => "{angle}"
  }
}
