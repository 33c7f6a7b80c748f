// The lab's list, as CSV. It's bytes and not text, since a sheet's path needn't be UTF-8.
import system
import ./lab { Row }
import ./rounding { Decimals }

// The rows of one sheet, and its path as it was typed.
pub data Section { path: Text, rows: List<Row> }

const heading = "sheet,core,azimuth,plunge,method,note\n"

pub fn render(sections: [Section], decimals: Decimals) -> List<u8> {
  // After the heading, there's a line for each row, in order, that depends on no other section.
  claim result
    == heading.bytes + sections.flat_map(
      section => section.rows.flat_map(row => line(section.path, row, decimals))
    )

  var list = copy heading.bytes
  for section in sections {
    for row in section.rows { list.extend(line(section.path, row, decimals)) }
  }

  list
}

fn line(path: Str, row: Row, decimals: Decimals) -> List<u8> {
  // Each value is under its own heading, and what's unknown is left empty.
  spec azimuth_cell = if row.bearing is some(known) {
    rounding.azimuth_text(known.azimuth, decimals)
  } else {
    ""
  }

  spec plunge_cell = if row.plunge is some(known) {
    rounding.plunge_text(known, decimals)
  } else {
    ""
  }

  spec method_cell = if row.bearing is some(known) { known.method.name } else { "" }
  claim result
    == field(system.raw_name_bytes(path))
      + ",".bytes
      + field(row.name)
      + ",{azimuth_cell},{plunge_cell},{method_cell},{row.note.text}\n".bytes

  azimuth = row.bearing.map(known => rounding.azimuth_text(known.azimuth, decimals)) else ""
  plunge = row.plunge.map(known => rounding.plunge_text(known, decimals)) else ""
  method = row.bearing?.method.name else ""
  rest = ",{azimuth},{plunge},{method},{row.note.text}\n"
  concat([field(system.raw_name_bytes(path)), ",", field(row.name), rest])
}

fn field(value: [u8]) -> List<u8> {
  if not value.any(byte => byte is ',' | '"' | '\n' | '\r') { return copy value }
  concat(["\"", value.replace("\"", "\"\""), "\""])
}

// Whether the lab has all that it needs.
pub fn is_complete(sections: [Section]) -> Bool {
  claim result == every section in sections {
    section.rows.size > 0
      and every row in section.rows { row.bearing is not none and row.plunge is not none }
  }

  sections.all(
    section => not section.rows.is_empty()
      and section.rows.all(row => row.bearing is not none and row.plunge is not none)
  )
}
