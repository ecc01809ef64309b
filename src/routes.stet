// Tells where an input byte went, by running the program again.

import ../labels { Range }
import ./replay { Run }

// How an input byte's label got to an output byte.
pub data Route {
  length: Int,       // The fewest steps that it took, from the `read` to the `write`.
  lines: List<Int>,  // In order, each line that's on any route between the two, however long.
}

// Lists those of the first `output_size` bytes that have a source among these offsets.
pub fn reach(run: Run, offsets: Range, output_size: Size) -> List<Range> {
  var reached = List<Range>()
  replay.follow(run, offsets, output_size, :shortest, (now, _) => {
    if now.writing() is some(at) { add_position(edit reached, at) }
    0
  })

  reached
}

fn add_position(edit ranges: List<Range>, at: Size) {
  if edit ranges.last() is some(last) and last.end == at {
    last.end += 1
  } else {
    ranges.push(Range { start: at, end: at + 1 })
  }
}

// Returns the route from the input byte at `offset` to the output byte `at`, if there is one.
pub fn route(run: Run, offset: Size, at: Size) -> Route? {
  offsets = Range { start: offset, end: offset + 1 }
  var length = 0, lines = List<Int>()

  // A note has a bit for each of 64 lines, so it takes a replay for every 64 that the label passes.
  var passed = PassedLines { indexes: List.filled(run.program.lines.max() else 0, none) }
  var batch = 0

  // allow(may-not-terminate): only the first replay adds lines.
  while batch == 0 or 64 * batch < passed.lines.size {
    var bits: u64 = 0
    replay.follow(run, offsets, at + 1, :merged, (now, tag) => {
      index = passed.index_of(run.program.lines[now.next])
      note = if index / 64 == batch { tag.note | (u64(1) << (index % 64)) } else { tag.note }
      if now.writing() == at { (length, bits) = (tag.length(), note) }
      note
    })

    if length == 0 { return none }
    for bit in 0..64 {
      if (bits >> bit) & 1 != 0 { lines.push(passed.lines[64 * batch + bit]) }
    }

    batch += 1
  }

  Route { length, lines: lines.sorted() }
}

// The lines that a label has passed, in the order that it first did, and where each is among them.
type PassedLines { lines: List<Int> = [], indexes: List<Size?> }

inline fn PassedLines.index_of(edit self, line: Int) -> Size {
  if @indexes[line - 1] is some(index) { return index }
  @indexes[line - 1] = @lines.size
  @lines.push(line)
  @lines.size - 1
}
