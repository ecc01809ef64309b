// Checks that a route's memory doesn't grow with the run or the route. A question that goes over
// its limit is stopped, which fails this script.
import provenance { Machine, Options, Route }
import tasks

fn route_within(machine: Machine, memory: Size) -> Route? {
  tasks.isolated(limits: tasks.Limits { memory }, () => machine.route(0, 0))
}

// The sum of 16 MiB, with no label entries allowed.
fn is_total_right() -> Bool {
  code = provenance.assemble("next: read r0, end \n add r1, r1, r0 \n jump next \n end: write r1")
  machine = provenance.run(code, List.filled(16 << 20, u8(1)), Options { max_label_entries: 0 })
  route_within(machine, 1 << 20) is some(route)
    and (route.length, route.steps.size) == (16_777_218, 100)
    and route.lines == [1, 2, 4]
    and "{route.steps[99]}" == "step 50331650, line 4: write r1 = 0"
    and machine.label_entry_count() == 0
}

// A key is mixed into each byte of a buffer 40 times, so every one has a long route of its own.
// Keeping 100 steps for each would take over 100 MB.
fn is_cipher_right() -> Bool {
  code = provenance.assemble("""
    space buffer 65536
           read r0, end
    fill:  store8 [r1], r0   add r1, r1, 1   jump_lt r1, 65536, fill
    round: move r1, 0
    mix:   load8 r2, [r1]   add r2, r2, 1   store8 [r1], r2   add r1, r1, 1   jump_lt r1, 65536, mix
           add r3, r3, 1   jump_lt r3, 40, round
           load8 r2, [40000]   write r2
    end:
    """)

  route_within(provenance.run(code, [7]), 8 << 20) is some(route)
    and (route.length, route.steps.size) == (124, 100)
    and route.lines == [2, 3, 5, 7]
    and route.steps.all(step => (step.address else 40_000) == 40_000)
    and route.steps[99].result == 47
}

fn main() -> u8 {
  (total, cipher) = (is_total_right(), is_cipher_right())
  Console.print("The total's route is right: {total}. The cipher's is: {cipher}.")
  if total and cipher { 0 } else { 1 }
}
