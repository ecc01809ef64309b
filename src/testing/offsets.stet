// Builds the ranges that a test expects, and shares no code with the package. This isn't a .tests
// file, since a script in test/ uses it too.

import provenance { Range }

// Adds offsets that come after all those that are there.
pub fn add_offsets(edit ranges: List<Range>, start: Int, end: Int) {
  if start == end { return }
  if edit ranges.last() is some(last) and last.end == start {
    last.end = end
  } else {
    ranges.push(Range { start, end })
  }
}

pub fn ranges_of(offsets: Set<Int>) -> List<Range> {
  var ranges = List<Range>()
  for offset in offsets.keys().sorted() { add_offsets(edit ranges, offset, offset + 1) }
  ranges
}

pub fn offsets_in(ranges: [Range]) -> Set<Int> {
  var offsets = Set<Int>()
  for range in ranges {
    for offset in range.start..range.end { offsets.add(offset) }
  }

  offsets
}
