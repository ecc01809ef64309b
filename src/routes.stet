// Tells where an input byte went, by running the program again.

import ../labels { Range }
import ./replay { Run }

// Lists those of the first `output_size` bytes that have a source among these offsets.
pub fn reach(run: Run, offsets: Range, output_size: Size) -> List<Range> {
  var reached = List<Range>()
  replay.follow(run, offsets, output_size, now => {
    if now.instruction().opcode == :output { add_position(edit reached, now.written) }
  })

  reached
}

fn add_position(edit ranges: List<Range>, at: Size) {
  if edit ranges.last() is some(last) and last.end == at {
    last.end += 1
  } else {
    ranges.push(Range { start: at, end: at + 1 })
  }
}
