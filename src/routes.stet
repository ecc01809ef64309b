// Tells where an input byte went, by running the program again.

import ../labels { Range }
import ./replay { Replay, Run }
import ./words { Lane }

// A total logs its four bytes for each step of its route, and a CRC logs about seven.
const log_entries_per_step = 8
const spare_log_entries = 1 << 16

// How an input byte's label got to an output byte, by the fewest steps.
pub data Route {
  length: Int,        // How many steps it has, from the `read` to the `write`.
  steps: List<Step>,  // In the order that they ran. Any that are left out are from the very middle.
  lines: List<Int>,   // In order, each line that's on any route between the two, however long.
}

// One instruction that ran, and handed the label on.
pub data Step {
  number: Int,  // The run's first instruction is 1.
  line: Int,
  instruction: Text,
  result: u32,     // The register's whole new value, the number stored, or the byte written.
  address: u32?,   // Only a load or a store has one.
  is_index: Bool,  // Whether the label came in by that address.
}

pub fn Route.left_out(self) -> Int { @length - @steps.size }

// It has a line for each step, and one for any that are left out.
Route is Shown {
  fn text(self) -> Text {
    var lines = @steps.map(step => "{step}")
    if @left_out() > 0 { lines.insert(lines.size / 2, "... {@left_out()} left out") }
    lines.join("\n")
  }
}

Step is Shown {
  fn text(self) -> Text {
    var line = "step {@number}, line {@line}: {@instruction} = {@result}"
    if @address is some(address) { line.add(" at address {address}") }
    if @is_index { line.add(" (index)") }
    line
  }
}

// Lists those of the first `output_size` bytes that have a source among these offsets.
pub fn reach(run: Run, offsets: Range, output_size: Size) -> List<Range> {
  var reached = List<Range>()
  replay.follow(run, offsets, output_size, :shortest, (now, _, _) => {
    if now.writing() is some(at) { add_position(edit reached, at) }
    0
  })

  reached
}

fn add_position(edit ranges: List<Range>, at: Size) {
  if edit ranges.last() is some(last) and last.end == at {
    last.end += 1
  } else {
    ranges.push(Range { start: at, end: at + 1 })
  }
}

// Returns the route from the input byte at `offset` to the output byte `at`, if there is one.
pub fn route(run: Run, offset: Size, at: Size, each_end: Int) -> Route? {
  ends = Ends { run, offset, at }
  (length, last, lines) = try ends.measure()
  listed = Listed.of(length, each_end)
  if listed.count == 0 { return Route { length, steps: [], lines } }

  marks = ends.marks_by_log(listed, last) else ends.marks_by_halves(listed, last)
  Route { length, steps: ends.steps(marks), lines }
}

// The two bytes that a route is asked for.
type Ends { run: Run, offset: Size, at: Size }

inline fn Ends.follow(self, payloads: replay.Payloads, visit: fn(Replay, Lane, replay.Tag) -> u64) {
  replay.follow(@run, Range { start: @offset, end: @offset + 1 }, @at + 1, payloads, visit)
}

// Names one byte of one step's result.
type Mark = u64

inline fn mark_of(now: Replay, lane: Lane) -> Mark { u64(4 * now.number + lane) }

// Returns the route's length, the mark of its last step, and the lines.
fn Ends.measure(self) -> (Int, Mark, List<Int>)? {
  var length = 0, last: Mark = 0, lines = List<Int>()

  // A payload has a bit for each of 64 lines, so it takes a replay for every 64 that the label
  // passes.
  var passed = PassedLines { indexes: List.filled(@run.program.lines.max() else 0, none) }
  var batch = 0

  // allow(may-not-terminate): only the first replay adds lines.
  while batch == 0 or 64 * batch < passed.lines.size {
    var bits: u64 = 0
    @follow(:merged, (now, lane, tag) => {
      index = passed.index_of(@run.program.lines[now.next])
      payload = if index / 64 == batch {
        tag.payload | (u64(1) << (index % 64))
      } else {
        tag.payload
      }

      if now.writing() == @at {
        (length, last, bits) = (tag.length(), mark_of(now, lane), payload)
      }

      payload
    })

    if length == 0 { return none }
    for bit in 0..64 {
      if (bits >> bit) & 1 != 0 { lines.push(passed.lines[64 * batch + bit]) }
    }

    batch += 1
  }

  (length, last, lines.sorted())
}

// The lines that a label has passed, in the order that it first did, and where each is among them.
type PassedLines { lines: List<Int> = [], indexes: List<Size?> }

inline fn PassedLines.index_of(edit self, line: Int) -> Size {
  if @indexes[line - 1] is some(index) { return index }
  @indexes[line - 1] = @lines.size
  @lines.push(line)
  @lines.size - 1
}

// Which of a route's steps are listed. They're given places, counting back from 0 at the last.
type Listed { length: Int, count: Int }

fn Listed.of(length: Int, each_end: Int) -> Listed {
  Listed { length, count: if each_end > length / 2 { length } else { 2 * each_end } }
}

// Returns the place of the route's nth step, if that's listed.
inline fn Listed.place(self, nth: Int) -> Int? {
  if nth <= @count / 2 { return @count - nth }
  if 0 <= @length - nth < @count - @count / 2 { @length - nth } else { none }
}

// Returns the mark of each listed step, by its place, in one replay.
//
// Any byte may turn out to be on the route. So this logs each that would then be listed, with the
// entry before it on its own route. It gives up if the log outgrows the steps that are listed.
fn Ends.marks_by_log(self, listed: Listed, last: Mark) -> List<Mark>? {
  room = spare_log_entries + log_entries_per_step * listed.count
  var log = List<(Mark, u64)>()
  @follow(:shortest, (now, lane, tag) => {
    if listed.place(tag.length()) is none or log.size == room { return tag.payload }
    log.push((mark_of(now, lane), tag.payload))
    u64(log.size - 1)
  })

  var entry = try log.last(), marks = List<Mark>()
  if entry.0 != last { return none }
  for _ in 0..listed.count {
    marks.push(entry.0)
    entry = log[Int(entry.1)]
  }

  marks
}

// Returns the same marks with no log, in a replay for each doubling of their number.
//
// A byte's payload has just one step of its route, the latest whose place is a multiple of
// `stride`. So a step that's already known tells which is `stride` places before it.
fn Ends.marks_by_halves(self, listed: Listed, last: Mark) -> List<Mark> {
  var marks = List.filled(listed.count, last), stride = 1
  while 2 * stride < listed.count { stride *= 2 }
  while stride > 0 {
    var known = (listed.count - 1 - stride) / (2 * stride) * (2 * stride)
    @follow(:shortest, (now, lane, tag) => {
      mark = mark_of(now, lane)
      if marks.get(known) == mark {
        marks[known + stride] = tag.payload
        known -= 2 * stride
      }

      // The stride is a power of two, and a mask is much quicker than a remainder.
      is_carried = listed.place(tag.length()) is some(place) and (place & (stride - 1)) == 0
      if is_carried { mark } else { tag.payload }
    })

    stride /= 2
  }

  marks
}

fn Ends.steps(self, marks: [Mark]) -> List<Step> {
  instructions = @run.program.listing.lines()
  var steps = List<Step>()
  steps.reserve_exact(marks.size)
  @follow(:shortest, (now, lane, _) => {
    if marks.get(marks.size - 1 - steps.size) == mark_of(now, lane) {
      effect = now.effect(lane)
      steps.push(Step {
        number: now.number,
        line: @run.program.lines[now.next],
        instruction: instructions[now.next],
        result: effect.result,
        address: effect.address,
        is_index: effect.is_index,
      })
    }

    0
  })

  steps
}
