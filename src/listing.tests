import csv
import ./lab { Bearing }

fn unread(name: Str) -> Row { Row { name, bearing: none, plunge: none, note: :no_reading } }

fn oriented(name: Str) -> Row {
  Row { name, bearing: Bearing { azimuth: 0.5, method: :local }, plunge: -7, note: :unchecked }
}

test "each row follows the heading, with what's unknown left empty" {
  sections = [
    Section { path: "a", rows: [oriented("A1"), unread("A2")] },
    Section { path: "empty", rows: [] },
    Section { path: "b", rows: [Row { ..unread("B1"), plunge: 0 }] },
  ]
  expect render(sections, 2).utf8() == """
    sheet,core,azimuth,plunge,method,note
    a,A1,0.50,-7.00,local,unchecked
    a,A2,,,,no reading
    b,B1,,0.00,,no reading

    """
}

test "a field is only quoted for a comma, a double quote or a line break" {
  (value, written) = each([
    ("a,b", `"a,b"`),
    (`1"2"`, `"1""2"""`),
    ("a\nb", "\"a\nb\""),
    ("a\r", "\"a\r\""),
    ("my site", "my site"),
    ("-1;'é'", "-1;'é'"),
    ("\u{feff}a", "\u{feff}a"),
  ])
  expect line(value, unread(value), 2).utf8() == "{written},{written},,,,no reading\n"
}

test "a path that isn't UTF-8 keeps its bytes, and a name is never taken for such a path" {
  path = system.decode_file_name([0xf6])
  expect line(path, unread(path), 2) == concat([[0xf6], ",{path},,,,no reading\n"])
}

test "a CSV reader gets back every path and name" (path: Text, rows: List<Row>) {
  typed = system.decode_file_name(path)
  text = render([Section { path: typed, rows }], 2).utf8() else panic("all of it was UTF-8")
  records = csv.rows(text, ',')
  expect records.all(record => record.size == 6)
  expect records[1..].map(record => (record[0], record[1])) == rows.map(row => (path, row.name))
}

test "a list is complete if every sheet has a core, and every core has both angles" {
  whole = Section { path: "a", rows: [oriented("A1")] }
  expect is_complete([whole, whole])

  lacking = each(Row { ..oriented("B2"), bearing: none }, Row { ..oriented("B2"), plunge: none })
  expect not is_complete([whole, Section { path: "b", rows: [oriented("B1"), lacking] }])
  expect not is_complete([Section { path: "b", rows: [] }, whole])
}
