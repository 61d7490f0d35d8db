// Finds the recorded ids or assignments that a name in the platform's gradebook could stand for.
import unicode
import ./table_format

// A name's key as it was recorded, and as gradebook.csv has it.
data Spelling { index: Size, recorded: Text, written: Text }

pub type Names { by_bare_key: Map<Text, List<Spelling>> }

pub fn Names.new(names: [Text]) -> Names {
  var by_bare_key = Map<Text, List<Spelling>>()
  for index, name in names {
    recorded = unicode.name_key(name)
    written = unicode.name_key(table_format.as_written(name))
    by_bare_key.get_or_insert(bare(recorded), []).push(Spelling { index, recorded, written })
  }

  Names { by_bare_key }
}

// Returns the index of each name that matches. A teacher may have removed any of the apostrophes
// that were added to it, but not one that's part of it.
pub fn Names.matching(self, cell: Str) -> List<Size> {
  key = unicode.name_key(cell)
  candidates = @by_bare_key.get(bare(key)) else return []
  candidates
    .filter(name => is_subsequence(name.recorded, key) and is_subsequence(key, name.written))
    .map(name => name.index)
}

// A key is trimmed already, but an apostrophe in front can have kept a tab or a line break in it.
fn bare(key: Str) -> Text { unicode.trim(key.replace("'", "")) }

fn is_subsequence(part: Str, whole: Str) -> Bool {
  var found = 0
  for byte in whole.bytes {
    if part.get(found) == byte { found += 1 }
  }

  found == part.size
}
