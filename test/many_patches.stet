// Checks that a patch takes no longer after a long run, or in a large memory, and that questions
// still work after a million of them. Going through either for each patch would take many minutes.
import provenance { Machine, Options }
import tasks

const turns = 1_000_000

// Looks each byte up in a table at the very end of the memory, in four steps.
fn lookup(memory_size: Int, input_size: Size) -> Machine {
  code = provenance.assemble("""
    space unused {memory_size - 1}   space entry 1
    next: read r0, end   load8 r1, [entry + r0]   write r1   jump next
    end:
    """)

  Machine.new(code, List.filled(input_size, u8(0)), Options { include_indexes: true })
}

// Looks up `earlier` bytes, and then patches the table before each of the rest.
fn is_right(memory_size: Int, earlier: Size) -> Bool {
  var machine = lookup(memory_size, earlier + turns)
  _ = machine.run_for(4 * earlier)

  start = Clock.monotonic()
  for turn in 0..turns {
    machine.patch(memory_size - 1, [u8(turn % 251)])
    _ = machine.run_for(4)
  }

  time = Clock.monotonic() - start
  Console.print("{turns} turns took {time}, in {memory_size} bytes after {4 * earlier} steps.")

  last = earlier + turns - 1
  machine.output[earlier..] == List.filled_by(turns, turn => u8(turn % 251))
    and "{machine.reach(earlier, last)}" == "[{earlier}..{last}]"
    and machine.route(last, last)?.steps.last()?.result == u32((turns - 1) % 251)
}

fn main() -> u8 {
  limits = tasks.Limits { cpu: :total(1m) }
  are_right = tasks.isolated(limits: limits, () => is_right(1, 0) and is_right(64 << 20, 4 << 20))
  if are_right { 0 } else { 1 }
}
