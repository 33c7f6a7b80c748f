import ./sample_site { settings }

// Its cores start on line 6.
fn source(path: Str, names: [Text]) -> Source {
  Source { path, sheet: sheet.parse(settings + names.map(name => "{name} ? ? ? ?\n").join("")) }
}

fn repeats_in(sources: [Source]) -> List<Text> {
  find(sources)
    .map(repeat => "{repeat.path}:{repeat.mistake.line else 0}: {repeat.mistake.message}")
}

test "names are compared as they are within a sheet" {
  name = each("é1", "É1", "e\u{301}1", "é\u{200b}1", "\u{9f}é1", "e\u{2800}\u{301}1")
  expect repeats_in([source("a", ["é1"]), source("b", ["e1", name])])
    == ["b:7: core {name} is already on line 6 of a"]
}

test "two sheets may each have their own dash in the same name" {
  (first, name) = (each("a-1", "a\u{2010}1"), each("a-1", "a\u{2015}1", "a\u{2212}1"))
  expect repeats_in([source("a", [first]), source("b", ["a1", name])])
    == ["b:7: core {name} is already on line 6 of a"]
}

test "a sheet that's given twice repeats all of its cores" {
  twice = source("a", ["x", "y"])
  expect repeats_in([twice, twice])
    == ["a:6: core x is already on line 6 of a", "a:7: core y is already on line 7 of a"]
}

type Name = Int where 0 <= it < 8

test "every repeat is listed, with the first sheet that has its name" (drawn: List<Set<Name>>) {
  sheets = drawn.map(names => names.keys())
  var sources = List<Source>(), expected = List<Text>()
  for at, names in sheets {
    sources.push(source("s{at}", names.map(name => "c{name}")))
    for index, name in names {
      first = sheets[..at].find_where(earlier => earlier.has(name)) else continue
      line = 6 + (sheets[first].find(name) else panic("it was just found there"))
      expected.push("s{at}:{6 + index}: core c{name} is already on line {line} of s{first}")
    }
  }

  expect repeats_in(sources) == expected
}
