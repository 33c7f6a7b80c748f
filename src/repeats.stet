// Finds the cores whose names are in more than one sheet, which the lab couldn't tell apart.
import ./cores { Core }
import ./sheet { Mistake, Sheet }
import ./values

// A sheet, and its path as it was typed.
pub data Source { path: Text, sheet: Sheet }

pub data Repeat { path: Text, mistake: Mistake }

// A sheet is known by its position, since the same path may be given twice.
data Place { source: Size, line: Int }

// Returns a mistake for each core whose name is in an earlier sheet, in order.
pub fn find(sources: [Source]) -> List<Repeat> {
  claim result.is_empty() == has_no_repeat(sources, sources.size)

  var first_by_key = Map<Text, Place>(), repeats = List<Repeat>()
  for at, source in sources {
    invariant repeats.is_empty() == has_no_repeat(sources, at)

    for index, core in source.sheet.cores {
      invariant repeats.is_empty()
        == (has_no_repeat(sources, at) and are_new(source.sheet.cores[..index], sources, at))
      invariant every key, first in first_by_key {
        first.source <= at and has_key(sources[first.source].sheet.cores, key)
      }

      invariant every earlier in 0..at { are_known(sources[earlier].sheet.cores, first_by_key, at) }
      invariant are_known(source.sheet.cores[..index], first_by_key, at + 1)

      key = values.core_key(core.name) else panic("a sheet has no name that doesn't show")
      first = first_by_key.get_or_insert(key, Place { source: at, line: core.line })
      if first.source == at { continue }

      message = "core {core.name} is already on line {first.line} of {sources[first.source].path}"
      repeats.push(Repeat { path: source.path, mistake: Mistake { line: core.line, message } })
    }
  }

  repeats
}

spec fn has_key(cores: [Core], key: Text?) -> Bool {
  any core in cores { values.core_key(core.name) == key }
}

// Whether none of these cores is named in any of the first `count` sheets.
spec fn are_new(cores: [Core], sources: [Source], count: Int) -> Bool {
  every core in cores {
    every at, source in sources {
      if at < count { not has_key(source.sheet.cores, values.core_key(core.name)) }
    }
  }
}

// Whether no name is in two of the first `count` sheets.
spec fn has_no_repeat(sources: [Source], count: Int) -> Bool {
  every at, source in sources {
    if at < count { are_new(source.sheet.cores, sources, at) }
  }
}

// Whether each of these cores was first seen in one of the first `count` sheets.
spec fn are_known(cores: [Core], first_by_key: Map<Text, Place>, count: Int) -> Bool {
  every core in cores {
    values.core_key(core.name) is some(key)
      and first_by_key.get(key) is some(first)
      and first.source < count
  }
}
