// Reads and parses sheets, and tells the geologist whatever keeps one from being used.
import cli
import io
import ./messages { complain }
import ./repeats { Source }
import ./sheet { Mistake, Sheet }

// Returns none after pointing out each mistake, under that path.
pub fn parse_sheet(path: Str, text: Str) -> Sheet? {
  claim if sheet.parse(text) returns parsed { identical(result, some(parsed)) }
  claim if sheet.parse(text) fails invalid {
    result is none
      and every mistake in invalid.mistakes { complain(mistake_text(path, mistake)) called }
  }

  sheet.parse(text) catch invalid {
    for mistake in invalid.mistakes { complain(mistake_text(path, mistake)) }
    return none
  }
}

// Reads the sheets for the lab's list. Returns none after saying why they can't be listed.
pub fn read_sheets(files: [cli.File]) -> List<Source>? {
  // Every sheet is looked at, whatever is wrong with the ones before it.
  claim every file in files { read_source(file) called }

  // Nothing is returned unless every sheet was read, and no name is in two of them.
  claim if result is some(sources) {
    sources.size == files.size and repeats.find(sources).is_empty() and every at, file in files {
      any read_source(given) returned found {
        identical(given, file) and identical(found, some(sources[at]))
      }
    }
  }

  // Repeats are always looked for, and only a repeat or a bad sheet is a reason to refuse.
  claim complain_of_repeats called
  claim result is not none or read_source returned none or complain_of_repeats returned true

  sources = files.filter_map(file => read_source(file))

  // Either each file gave its own source, or some file gave none.
  prove if sources.size == files.size {
    every at, file in files {
      any read_source(given) returned found {
        identical(given, file) and identical(found, some(sources[at]))
      }
    }
  } else {
    read_source returned none
  }

  has_repeat = complain_of_repeats(sources)
  if sources.size < files.size or has_repeat { none } else { sources }
}

// Points out each core whose name is in an earlier sheet, and returns whether there was one.
fn complain_of_repeats(sources: [Source]) -> Bool {
  claim if repeats.find(sources) returns found {
    result == not found.is_empty()
      and every repeat in found { complain(mistake_text(repeat.path, repeat.mistake)) called }
  }

  repeated = repeats.find(sources)
  for repeat in repeated { complain(mistake_text(repeat.path, repeat.mistake)) }
  not repeated.is_empty()
}

// Returns none after saying why the sheet can't be listed.
fn read_source(file: cli.File) -> Source? {
  claim before io.read_text(from, _) { from == file.path() }
  claim io.read_text called
  claim after io.read_text(_, _) failed _ { result is none and complain called }
  claim after io.read_text(_, _) returned text {
    any parse_sheet(path, given) returned found {
      path == file.text() and given == text and match result {
        some(source) => source.path == path and identical(found, some(source.sheet))
        none => found is none
      }
    }
  }

  text = io.read_text(file.path()) catch e {
    complain("orient: {e}")
    return none
  }

  // Mistakes name the sheet as the list's first column does, which is exactly as it was typed.
  Source { path: file.text(), sheet: try parse_sheet(file.text(), text) }
}

fn mistake_text(path: Str, mistake: Mistake) -> Text {
  line = if mistake.line is some(number) { ":{number}" } else { "" }
  "{path}{line}: {mistake.message}"
}
