import random { Rng }
import ./assembler { assemble }
import ./looping { random_input, random_program }
import ./plain { PlainMachine }

const real_programs = embed "../test/programs/"

// Runs both machines, pausing them at the same random places, and expects them to agree at each.
fn expect_as_plain(text: Str, input: List<u8>, steps: Int, edit rng: Rng) {
  include_indexes = rng.chance(0.7)
  var fast = Machine.new(assemble(text), input, Options { include_indexes })
  if rng.chance(0.3) { fast.max_notes = rng.below(5) }
  fast.compile_price = [0, 0, 0, 1, compile_price][rng.below(5)]
  var slow = PlainMachine.new(assemble(text), input, include_indexes), left = steps
  while left > 0 {
    count = rng.below(min(left, if rng.chance(0.5) { 10 } else { 1000 }) + 1)
    left -= count
    expected = "{slow.run_for(count)}" catch fault { "{fault}" }
    expect ("{fast.run_for(count)}" catch fault { "{fault}" }) == expected
    expect fast.output.size == slow.output.size
  }

  var sets = Map<List<Range>, LabelSet>()
  for at, byte in slow.output {
    sources = slow.sources(at)
    expect fast.output[at] == byte.value and fast.sources(at) == sources
    var visited = List<Range>()
    fast.each_source(at, range => visited.push(range))
    expect visited == sources
    expect sets.get_or_insert(sources, fast.label_set(at)) == fast.label_set(at)
  }

  ids = sets.values()
  for at, id in ids { expect not ids[..at].has(id) }
}

test "programs with loops, calls and faults run as on the plain machine" (seed: u32) {
  var rng = random.new(seed)
  text = random_program(edit rng)
  expect_as_plain(text, random_input(edit rng, rng.below(100)), 600, edit rng)
}

test "real programs run as on the plain machine" {
  (_, text) = real_programs[each(0..real_programs.size)]
  var rng = random.new(1)
  lines = List.filled_by(
    each(0, 1, 20),
    n => "{Char(u8('a' + n % 3))},bolt {n},{rng.below(1 << (n % 14))}\n",
  )
  expect_as_plain(text.utf8_lossy(), copy lines.join("").bytes, 20_000, edit rng)
}

test "unions that are never written don't pile up" {
  churner = """
    space cells 400
    fill:  read r0, pairs   store8 [cells + r1], r0   add r1, r1, 1   jump fill
    pairs: add r2, r2, 1   rem r3, r2, 397   rem r4, r2, 389
           load8 r3, [cells + r3]   load8 r4, [cells + r4]   add r5, r3, r4   jump pairs
    """

  var machine = Machine.new(assemble(churner), List.filled(400, 1))
  (price, burst) = each((0, compiled_burst), (1_000_000, interpreted_burst))
  (machine.max_notes, machine.compile_price) = (100, price)
  expect not machine.run_for(3 * compiled_burst)

  // A lap of seven instructions makes one note, and only r5 has a set to store after each burst.
  expect machine.pending.note_count() <= burst / 7 + 101
  expect machine.label_entry_count() <= 3 * compiled_burst / burst + 1
}
