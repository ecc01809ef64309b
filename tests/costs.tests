// Checks what it costs to trace whole programs, most of which have values that share a long
// history.
//
// In a test, a limit on CPU time counts calls and loop passes, so it's the same on any machine.

import provenance { Machine, Options, Range }
import random { Rng }
import tasks
import ../src/machine as internals { compile_at_once, limit_notes }
import ../src/testing/generators { random_dispatcher }
import ../src/testing/offsets { ranges_of }

const crc32: [u8] = embed "../test/programs/crc32.asm"

// Returns lines of letters, and the ranges that they take up without their line ends.
fn random_lines(edit rng: Rng, count: Int) -> (List<u8>, List<Range>) {
  var text = List<u8>(), lines = List<Range>()
  for _ in 0..count {
    start = text.size
    for _ in 0..1 + rng.below(200) { text.push(u8('a' + rng.below(26))) }
    lines.push(Range { start, end: text.size })
    text.push('\n')
  }

  (text, lines)
}

test "a CRC that skips line ends stores no set for each byte" {
  var rng = random.new(1)
  (text, lines) = random_lines(edit rng, 300)
  code = crc32.utf8_lossy().replace("read r0, done", "read r0, done  jump_eq r0, '\\n', next")
  machine = provenance.run(provenance.assemble(code), text, Options { include_indexes: true })
  for at in 0..4 { expect machine.sources(at) == lines }
  expect machine.label_entry_count() < lines.size
}

// A hash that keeps its state in some registers, and mixes each byte but line ends into all of it.
// It ends by writing every byte of that state.
fn random_hash(edit rng: Rng) -> Text {
  state = List.filled_by(2 + rng.below(4), at => "r{at + 1}")
  var text = "next: read r0, end  jump_eq r0, '\\n', next\n"
  for register in state {
    text.add("{["add", "mul", "xor"][rng.below(3)]} {register}, {register}, r0\n")
    text.add("{["shl", "shr", "sar"][rng.below(3)]} r15, {register}, {rng.below(32)}\n")
    text.add("add r0, {register}, {state[rng.below(state.size)]}  xor {register}, r0, r15\n")
  }

  text.add("jump next  end:\n")
  for register in state {
    text.add("write {register}  shr {register}, {register}, 8\n".repeat(4))
  }

  text
}

test "a hash stores the sets that it holds, and not all that led to them" (seed: u32) {
  var rng = random.new(seed)
  (text, lines) = random_lines(edit rng, 50)
  machine = provenance.run(provenance.assemble(random_hash(edit rng)), text)
  for at in 0..machine.output.size { expect machine.sources(at) == lines }

  // There are about 5,000 bytes. Each set is one entry, and the notes are stored only a few times.
  expect machine.label_entry_count() < 200
}

// Sorts the input's bytes by counting them.
fn counting_sort(size: Size) -> Text {
  """
    space places 1024   space bytes {size}   space sorted {size}
    count: read r0, sum   store8 [bytes + r5], r0   add r5, r5, 1   shl r0, r0, 2
           load32 r1, [places + r0]   add r1, r1, 1   store32 [places + r0], r1   jump count
    sum:   load32 r1, [places + r2]   store32 [places + r2], r3   add r3, r3, r1
           add r2, r2, 4   jump_lt r2, 1024, sum
    place: load8 r0, [bytes + r6]   shl r2, r0, 2   load32 r1, [places + r2]
           store8 [sorted + r1], r0   add r1, r1, 1   store32 [places + r2], r1
           add r6, r6, 1   jump_lt r6, r5, place
    show:  load8 r0, [sorted + r7]   write r0   add r7, r7, 1   jump_lt r7, r5, show
    """
}

test "a counting sort doesn't go through hundreds of labels for each byte that it writes" {
  var rng = random.new(1)
  input = List.filled_by(32_000, _ => u8(rng.below(32)))
  code = provenance.assemble(counting_sort(input.size))
  machine = tasks.isolated(limits: tasks.Limits { cpu: :total(1200ms) }, () => {
    provenance.run(code, input, Options { include_indexes: true })
  })

  expect machine.output == input.sorted()

  // A byte's place was worked out from itself and the bytes that come before it in the output.
  offsets = List.filled_by(input.size, at => at).sorted_by(at => input[at])
  for at in 0..input.size by 997 {
    expect machine.sources(at) == ranges_of(Set.of(offsets[..=at]))
  }
}

test "a routine that's called from a thousand places returns without trying each of them" {
  code = provenance.assemble("""
    again: {"call r15, wait ".repeat(1000)}
           add r9, r9, 1   jump_lt r9, 1000, again   write 7   halt
    wait:  add r2, r1, 20
    lap:   add r1, r1, 1   jump_lt r1, r2, lap   return r15
    """)

  limits = tasks.Limits { cpu: :total(2400ms) }
  expect tasks.isolated(limits: limits, () => provenance.run(code, [])).output == [7]
}

test "a compiled return takes little longer for leading to many places" {
  var rng = random.new(1)
  code = provenance.assemble(random_dispatcher(edit rng, each(1, 20, 2000), each(false, true)))
  input = rng.bytes(1_000_000)
  written = tasks.isolated(limits: tasks.Limits { cpu: :total(4s) }, () => {
    var machine = Machine.new(code, input)
    compile_at_once(edit machine)
    machine.run()
    machine.output.size
  })

  expect written == input.size
}

test "asking for several bytes' sources doesn't go through what earlier answers shared" {
  // Each of two running totals has half of the input so far, and together they have all of it.
  code = provenance.assemble("""
    next: read r0, end  add r1, r1, r0  write r1  read r0, end  add r2, r2, r0  write r2  jump next
    end:
    """)

  stereo = provenance.run(code, List.filled(20_000, 1))
  is_right = tasks.isolated(limits: tasks.Limits { cpu: :total(300ms) }, () => {
    var asked = copy stereo
    asked.sources_between(0, 20_000) == [Range { start: 0, end: 20_000 }]
      and List.filled_by(10_000, frame => 2 * frame + 2).all(end => {
        asked.sources_between(end - 2, end) == [Range { start: 0, end }]
      })
  })

  expect is_right
}

fn run_within(limit: Duration, text: Str, input: [u8]) -> Machine {
  code = provenance.assemble(text)
  tasks.isolated(limits: tasks.Limits { cpu: :total(limit) }, () => provenance.run(code, input))
}

// A hash that expands each block into a schedule, and mixes those words into its state in any
// order, a dozen times over. It ends by writing each word of that state.
fn scheduled_hash(edit rng: Rng, block_words: Int, state: Int) -> Text {
  words = 2 * block_words
  var text = """
    space w {4 * words}  space h {4 * state}
    next: move r1, 0
    fill: read r0, end  store8 [r1], r0  add r1, r1, 1  jump_lt r1, {4 * block_words}, fill
    grow: load32 r2, [r1 - {4 * block_words}]

    """

  for _ in 0..1 + rng.below(3) {
    turn = rng.below(32)
    text.add("load32 r3, [r1 - {4 + 4 * rng.below(block_words)}]\n")
    text.add("shl r4, r3, {turn}  shr r3, r3, {32 - turn}  or r3, r3, r4\n")
    text.add("{["add", "xor"][rng.below(2)]} r2, r2, r3\n")
  }

  text.add("store32 [r1], r2  add r1, r1, 4  jump_lt r1, {4 * words}, grow\n")
  var order = List.filled_by(words, at => at)
  if rng.chance(0.7) { rng.shuffle(edit order) }
  text.add("move r1, 0  pass:\n")
  for round in 0..words {
    (word, last) = (4 * (round % state), 4 * ((round + state - 1) % state))
    text.add("load32 r2, [h + {word}]  load32 r3, [h + {last}]  add r2, r2, r3\n")
    text.add(
      "load32 r3, [w + {4 * order[round % words]}]  add r2, r2, r3  store32 [h + {word}], r2\n"
    )
  }

  text.add("add r1, r1, 1  jump_lt r1, 12, pass  jump next  end:\n")
  for word in 0..state { text.add("load8 r0, [h + {4 * word}]  write r0\n") }
  text
}

test "a hash whose state has no gaps takes little time for each byte" (seed: u32) {
  var rng = random.new(seed)
  (blocks, block_words, state) = (3, 16 + rng.below(27), 8 + rng.below(24))
  (code, input) =
    (scheduled_hash(edit rng, block_words, state), rng.bytes(blocks * 4 * block_words))
  hashed = run_within(80us * input.size, code, input)
  for at in 0..hashed.output.size {
    expect hashed.sources(at) == [Range { start: 0, end: input.size }]
  }
}

// Reads a table of digits with a byte after each, and writes each cell's expected count. Its grand
// total is kept as it goes or is added up afterward, and it may keep the counts to write later.
fn random_table(edit rng: Rng, rows: Int, columns: Int) -> Text {
  (part, count) = [("rows", rows), ("columns", columns)][rng.below(2)]
  add_up = "move r3, 0  add: load32 r4, [{part} + r6]  add r3, r3, r4  add r6, r6, 4"
  expected = [
    "mul r4, r4, r5  div r4, r4, r3",
    "div r4, r4, r3  mul r4, r4, r5",
    "div r5, r5, r3  mul r4, r4, r5",
  ][rng.below(3)]

  is_kept = rng.chance(0.3)
  """
    space rows {4 * rows}  space columns {4 * columns}  space kept {rows * columns}
    next: read r0, sums  add r3, r3, r0
          load32 r4, [rows + r1]  add r4, r4, r0  store32 [rows + r1], r4
          load32 r4, [columns + r2]  add r4, r4, r0  store32 [columns + r2], r4
          read r0, sums  add r2, r2, 4  jump_lt r2, {4 * columns}, next
          move r2, 0  add r1, r1, 4  jump next
    sums: {if rng.chance(0.5) { "{add_up}  jump_lt r6, {4 * count}, add" } else { "" }}
          move r1, 0
    row:  move r2, 0
    cell: load32 r4, [rows + r1]  load32 r5, [columns + r2]  {expected}
          {if is_kept { "store8 [kept + r7], r4  add r7, r7, 1" } else { "write r4" }}
          add r2, r2, 4  jump_lt r2, {4 * columns}, cell
          add r1, r1, 4  jump_lt r1, {4 * rows}, row
    show: jump_eq r8, r7, end  load8 r4, [kept + r8]  write r4  add r8, r8, 1  jump show
    end:
    """
}

test "bytes whose sources are all a grand total's take little time each" (seed: u32) {
  var rng = random.new(seed)
  rows = 10 + rng.below(90)
  columns = 2000 / rows
  cells = rows * columns
  counts =
    run_within(30us * cells, random_table(edit rng, rows, columns), List.filled(2 * cells, '1'))
  expect counts.output.size == cells
  expect counts.sources(0) == List.filled_by(cells, at => Range { start: 2 * at, end: 2 * at + 1 })
  for at in 0..cells { expect counts.label_set(at) == counts.label_set(0) }
}

// Undoes a filter that predicts each byte from the same channel of the pixels to its left and above
// it, and perhaps of the one after that. It writes the last byte.
fn random_filter(edit rng: Rng, row_size: Int, channels: Int) -> Text {
  var terms = List.filled_by(2 + rng.below(2), at => "load8 r3, [r1 + {at * channels}]")
  terms.push("move r3, r0")
  rng.shuffle(edit terms)
  """
    space row {row_size + 2 * channels}
    next: read r0, end  move r2, 0  {terms.map(term => "{term}  add r2, r2, r3").join("\n")}
          store8 [r1 + {channels}], r2  add r1, r1, 1  jump_lt r1, {row_size}, next
          move r1, 0  jump next
    end:  write r2
    """
}

// Stores the notes every few rows, as a large picture's run does.
fn trace_picture(text: Str, input: [u8]) -> Machine {
  tasks.isolated(limits: tasks.Limits { cpu: :total(11us * input.size) }, () => {
    var machine = Machine.new(provenance.assemble(text), copy input)
    limit_notes(edit machine, 3000)
    while not machine.run_for(1000) {}
    machine
  })
}

test "one byte of a picture is traced within the limit that all of them are" (seed: u32) {
  var rng = random.new(seed)
  channels = 1 + rng.below(4)
  row_size = channels * (40 + rng.below(200 / channels))
  input = rng.bytes(row_size * (2000 / row_size))
  one = random_filter(edit rng, row_size, channels)
  all = trace_picture(one.replace("add r1,", "write r2  add r1,"), input)
  last = trace_picture(one, input)
  expect last.sources(0) == all.sources(input.size)
  expect last.label_entry_count() <= all.label_entry_count() * 3 / 2
}
