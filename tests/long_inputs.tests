// Runs programs that keep totals on inputs long enough for compiled code's shortcuts to be taken,
// and for a total's labels to lie further apart than one of a note's deltas can say.

import provenance { Options, Range }
import random { Rng }
import ../src/testing/offsets { add_offsets }
import ../src/testing/one_line { assembled }

const counter_count = 8

// A program that reads records. The sum of a record's key bytes chooses a counter, which then gets
// the record's amount bytes, and 1. At the end it writes each counter's low byte.
data Tally {
  key_size: Int = 1,
  skipped_size: Int = 0,  // The bytes between the key and the amount.
  amount_size: Int = 0,
  bits: Int = 32,
  include_indexes: Bool = true,
}

fn Tally.record_size(self) -> Int { @key_size + @skipped_size + @amount_size }

fn Tally.code(self) -> Text {
  """
    space counts {4 * counter_count}
    next: read r0, show   {"read r1, show  add r0, r0, r1 ".repeat(@key_size - 1)}
          {"read r1, show ".repeat(@skipped_size)}
          move r2, 1   {"read r1, show  add r2, r2, r1 ".repeat(@amount_size)}
          and r0, r0, {counter_count - 1}   shl r0, r0, 2
          load{@bits} r1, [counts + r0]   add r1, r1, r2   store{@bits} [counts + r0], r1   jump next
    show: load8 r1, [counts + r3]   write r1   add r3, r3, 4   jump_lt r3, {4 * counter_count}, show
    """
}

// Works out the counters and their sources without the package, and expects it to agree.
fn Tally.expect_right_on(self, input: [u8]) {
  var totals = [u8(0); counter_count], sources = List.filled(counter_count, List<Range>())
  for record in 0..input.size / @record_size() {
    (start, end) = (record * @record_size(), (record + 1) * @record_size())
    var key = 0
    for byte in input[start..start + @key_size] { key = (key + byte) % counter_count }
    for byte in input[end - @amount_size..end] { totals[key] +%= byte }
    totals[key] +%= 1
    if @include_indexes { add_offsets(edit sources[key], start, start + @key_size) }
    add_offsets(edit sources[key], end - @amount_size, end)
  }

  options = Options { include_indexes: @include_indexes }
  machine = provenance.run(provenance.assemble(@code()), input, options)
  expect machine.output == totals[..]
  for at, ranges in sources { expect machine.sources(at) == ranges }
}

test "a counter that's chosen by two bytes in a row has both of them" {
  var rng = random.new(1)
  Tally { key_size: 2 }.expect_right_on(rng.bytes(20_000))
}

test "a counter has a byte that comes long after its others" {
  var input = List.filled(100_000, u8(0))
  for at in 20_000..=20_038 by 2 { input[at] = 1 }
  input[each(60_000, 20_038 + 0x7fff, 20_038 + 0x8000, 20_038 + 0x8001, 20_038 + 0x1_0000)] = 1
  Tally {}.expect_right_on(input)
}

// Returns zeros with bursts of other bytes, some as far apart as a note's delta can just say.
fn bursts(edit rng: Rng) -> List<u8> {
  var input = List<u8>()
  for _ in 0..2 {
    input.extend(rng.bytes(rng.below(1 << rng.below(14))))
    input.grow_by(rng.below(20_000), 0)
    for _ in 0..rng.below(60) { input.extend([0, 1]) }
    input.grow_by([0, 0x7ffc, 0x7ffc, 0xfffc][rng.below(4)] + rng.below(8), 0)
    input.push(1)
  }

  input.extend(rng.bytes(rng.below(100)))
  input
}

test "counters have the sources of the records that they counted, on long inputs" (seed: u32) {
  var rng = random.new(seed)
  tally = Tally {
    key_size: 1 + rng.below(3),
    skipped_size: rng.below(2),
    amount_size: max(rng.below(6) - 2, 0),
    bits: [8, 16, 32, 32][rng.below(4)],
    include_indexes: rng.chance(0.8),
  }

  tally.expect_right_on(bursts(edit rng))
}

// Each of r1, r2 and r3 adds up every third byte.
const thirds = "next: read r0, e | add r1, r1, r0 | read r0, e | add r2, r2, r0 | read r0, e | "
  + "add r3, r3, r0 | jump next | e: | "

test "large sets that leave gaps can be asked about together" {
  code = assembled(thirds + "write r1 | write r2 | write r3 | add r1, r1, r2 | write r1")
  var machine = provenance.run(code, List.filled(30_000, 1))
  entry_count = machine.label_entry_count()
  expect machine.output == [16, 16, 16, 32]

  pairs = List.filled_by(10_000, at => Range { start: 3 * at, end: 3 * at + 2 })
  expect machine.sources_between(0, 2) == pairs and machine.sources(3) == pairs
  expect machine.sources_between(0, 3) == [Range { start: 0, end: 30_000 }]
  expect machine.label_entry_count() == entry_count
}

test "totals whose gaps close need no entry" {
  (size, written) = each((90, u8(90)), (90_000, u8(144)))
  code = assembled(thirds + "add r1, r1, r2 | add r1, r1, r3 | write r1")
  machine = provenance.run(code, List.filled(size, 1), Options { max_label_entries: 0 })
  expect machine.output == [written] and machine.sources(0) == [Range { start: 0, end: size }]
}
