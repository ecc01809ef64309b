import random { Rng }
import ./assembler { assemble }
import ./looping { random_input, random_loop, random_program }
import ./machine { Machine, Options }
import ./plain { ranges_of }
import ./program { Program }

fn random_code(edit rng: Rng) -> Program {
  assemble(if rng.chance(0.6) { random_program(edit rng) } else { random_loop(edit rng) })
}

fn has_source_in(machine: Machine, at: Int, start: Int, end: Int) -> Bool {
  machine.sources(at).any(range => max(range.start, start) < min(range.end, end))
}

// Some of these run long enough to be compiled, and some fault or fill their store.
test "a range reaches just the bytes that have a source in it" (seed: u32) {
  var rng = random.new(seed)
  input = random_input(edit rng, rng.below(if rng.chance(0.2) { 2000 } else { 100 }))
  var options = Options { include_indexes: rng.chance(0.7) }
  if rng.chance(0.2) { options.max_label_entries = rng.below(5) }
  var machine = Machine.new(random_code(edit rng), input, options)
  for _ in 0..3 {
    _ = machine.run_for(rng.below(10 * input.size + 1)) catch _ { false }
    start = rng.below(input.size + 2)
    end = start + rng.below(if rng.chance(0.7) { 3 } else { 50 })
    var expected = Set<Int>()
    for at in 0..machine.output.size {
      if has_source_in(machine, at, start, end) { expected.add(at) }
    }

    expect machine.reach(start, end) == ranges_of(expected)
  }
}
