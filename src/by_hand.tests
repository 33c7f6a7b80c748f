// Writes and rounds angles for the tests' models, with none of the program's own code.

pub type Hundredths = Int where 0 <= it < 36_000

pub fn degrees(hundredths: Int) -> Text { "{hundredths / 100}.{(hundredths % 100).zero_pad(2)}" }

pub fn signed_degrees(hundredths: Int) -> Text {
  if hundredths < 0 { "-{degrees(-hundredths)}" } else { degrees(hundredths) }
}

// The first digit that's dropped decides whether the last one that's kept goes up.
pub fn rounded_cell(cell: Str, decimals: Int) -> Text {
  (whole, some(fraction)) = cell.trim_prefix("-").cut('.') else return cell
  kept = "{whole}{fraction[..decimals]}".to_int() else panic("a cell holds a number")
  size = if fraction[decimals] >= '5' { kept + 1 } else { kept }
  sign = if cell.starts_with("-") and size > 0 { "-" } else { "" }
  if decimals == 0 { "{sign}{size}" } else { "{sign}{size / 10}.{size % 10}" }
}

pub fn rounded_azimuth(cell: Str, decimals: Int) -> Text {
  rounded = rounded_cell(cell, decimals)
  if rounded.starts_with("360") { rounded_cell("0.00", decimals) } else { rounded }
}
