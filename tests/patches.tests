// Patches machines, as a caller would.

import provenance { Fault, Machine, Options, PatchError }
import ../src/testing/one_line { assembled, halted, paused, started }

fn finish(edit machine: Machine) -> List<u8> {
  expect machine.run_for(10_000_000)
  machine.output
}

fn all_sources(machine: Machine) -> Text {
  "{List.filled_by(machine.output.size, at => machine.sources(at))}"
}

// The table's last entry is wrong.
const lookup = `data digits "0123456780" | next: read r0, end | sub r0, r0, '0' | `
  + "load8 r1, [digits + r0] | write r1 | jump next | end:"

test "a table can be mended partway through a run" {
  (include_indexes, sources) = each((true, "[[0..1], [1..2]]"), (false, "[[], []]"))
  var machine = paused(lookup, "99", 5, Options { include_indexes })
  expect machine.output == "0"
  machine.patch(9, "9")
  expect finish(edit machine) == "09" and all_sources(machine) == sources
}

test "a patch before the start belongs to that one machine" {
  code = assembled(lookup)
  var mended = Machine.new(code, copy "99".bytes)
  mended.patch(9, "9")
  expect finish(edit mended) == "99"

  var second = Machine.new(code, copy "99".bytes)
  expect finish(edit second) == "00"
}

test "a patch is seen by the next load, and not by one that has run" {
  (steps, output) = each((2, "99"), (3, "09"))
  var machine = paused(lookup, "99", steps)
  machine.patch(9, "9")
  expect finish(edit machine) == output
}

const four_bytes = "data a 1, 2 | data b 3, 4 | load32 r0, [a] | write r0 | shr r0, r0, 8 | "
  + "write r0 | shr r0, r0, 8 | write r0 | shr r0, r0, 8 | write r0"

test "a patch may cross declarations, and the later of two wins" {
  var machine = started(four_bytes, [])
  machine.patch(1, [7, 8])
  machine.patch(2, [9])
  expect finish(edit machine) == [1, 7, 9, 4]
}

test "a patch outside the memory or after the halt is refused, and changes nothing" {
  var machine = started(four_bytes, [])
  expect machine.patch(3, [9, 9]) fails :past_memory
  expect machine.patch(-1, [9]) fails :negative_address
  expect machine.patch(5, []) fails :past_memory
  machine.patch(4, [])

  expect machine.patch(-1, []) fails :negative_address
  expect machine.patch(0, [9, 9, 9, 9, 9]) fails :past_memory
  expect machine.patch(Int.max_value(), [9]) fails :past_memory
  expect machine.patch(Int.min_value(), [9]) fails :negative_address
  expect finish(edit machine) == [1, 2, 3, 4]

  expect machine.patch(0, [9]) fails :halted
  expect machine.patch(0, []) fails :halted
  expect machine.patch(4, [9]) fails :past_memory
}

test "a machine hasn't halted until it's run, even if it has no instructions" {
  var machine = started("data a 1", [])
  machine.patch(0, [2])
  expect machine.run_for(0)
  expect machine.patch(0, [2]) fails :halted
}

const divider = "data by 0 | load8 r1, [by] | div r0, r0, r1 | write 7"

test "a patch can prevent a fault, but is refused after one" {
  var mended = started(divider, [])
  mended.patch(0, [1])
  expect finish(edit mended) == [7]

  var faulty = started(divider, [])
  for _ in 0..2 {
    expect faulty.run_for(9) fails Fault { line: 3, problem: :division_by_zero }
    expect faulty.patch(0, [1]) fails :faulted
    expect faulty.patch(0, []) fails :faulted
  }
}

test "a machine that's about to fault can be patched, though its registers stay as they are" {
  var machine = paused(divider, [], 1)
  machine.patch(0, [1])
  expect machine.run_for(9) fails Fault { line: 3, problem: :division_by_zero }
}

test "a refusal says which it was" {
  (refusal, words) = each(
    (PatchError.negative_address, "the patch's address is negative"),
    (PatchError.past_memory, "the patch would end past the declared memory"),
    (PatchError.halted, "a machine that has halted can't be patched"),
    (PatchError.faulted, "a machine that has faulted can't be patched"),
  )

  expect "{refusal}" == words
}

// In 8 steps, it saves three input bytes and writes the second. Then it writes all three.
const saver = "space s 3 | read r0, end | store8 [0], r0 | read r0, end | store8 [1], r0 | "
  + "read r0, end | store8 [2], r0 | load8 r1, [1] | write r1 | "
  + "load8 r1, [0] | write r1 | load8 r1, [1] | write r1 | load8 r1, [2] | write r1 | end:"

test "a patched byte loses its sources, even if its value is the same, and no other byte does" {
  byte = each("x", "b")
  var machine = paused(saver, "abc", 8)
  machine.patch(1, byte)
  expect finish(edit machine) == "ba{byte}c"
  expect all_sources(machine) == "[[1..2], [0..1], [], [2..3]]"
}

test "a patch cuts a label's route, and leaves those to earlier bytes" {
  var machine = paused(saver, "abc", 8)
  before = try machine.route(1, 0)
  machine.patch(1, each("x", "b"))
  _ = finish(edit machine)
  expect machine.route(1, 0) == before and machine.route(1, 2) is none
  expect "{machine.reach(1, 2)}" == "[0..1]" and "{machine.reach(0, 3)}" == "[0..2, 3..4]"
}

test "a route shows the value that was in memory when each step ran" {
  var machine = paused(lookup, "99", 3, Options { include_indexes: true })
  machine.patch(9, "x")
  expect not machine.run_for(4)
  machine.patch(9, "y")
  machine.patch(8, "89")
  expect finish(edit machine) == "09"
  expect (try machine.route(0, 0)).steps.map(step => step.result) == [57, 9, 48, 48]
  expect "{try machine.route(1, 1)}" == """
    step 6, line 2: read r0, end = 57
    step 7, line 3: sub r0, r0, '0' = 9
    step 8, line 4: load8 r1, [digits + r0] = 57 at address 9 (index)
    step 9, line 5: write r1 = 57
    """
}

test "a question gets past a fault or a wait that a patch got the run past" {
  stuck = each("div r2, r2, r1", "jump_eq r1, 0, wait")
  text = "data go 0 | read r0, end | wait: load8 r1, [go] | {stuck} | write r0 | end:"
  var machine = paused(text, "a", 1)
  machine.patch(0, [1])
  expect finish(edit machine) == "a" and "{machine.reach(0, 1)}" == "[0..1]"
  expect (try machine.route(0, 0)).steps.map(step => step.number) == [1, 4]
}

test "a question doesn't see a patch that was refused" {
  var machine = paused(saver, "abc", 8)
  expect machine.patch(1, "xyz") fails :past_memory
  expect finish(edit machine) == "babc" and "{machine.reach(1, 2)}" == "[0..1, 2..3]"
}

test "a patch is seen after a long run" {
  var machine = paused(lookup, "9".repeat(1_000_000), 2_500_000)
  machine.patch(9, "9")
  expect finish(edit machine) == "0".repeat(500_000) + "9".repeat(500_000)
}

test "a machine can be patched at every turn" {
  var machine = started(lookup, List.filled(100_000, '9'))
  for turn in 0..100_000 {
    machine.patch(9, if turn % 2 == 0 { "a" } else { "b" })
    expect not machine.run_for(5)
  }

  expect finish(edit machine) == "ab".repeat(50_000)
}

// The last result on the route from an input byte to the output byte at the same position.
fn routed_byte(machine: Machine, at: Int) -> u32? { machine.route(at, at)?.steps.last()?.result }

test "a route sees a patch at just the step where a compiled run was paused" {
  (steps, first_mended) = each((50_002, 10_000), (50_003, 10_001))
  var machine = paused(lookup, "9".repeat(20_000), steps, Options { include_indexes: true })
  machine.patch(9, "9")
  expect finish(edit machine).find('9') == first_mended
  expect routed_byte(machine, first_mended - 1) == 48 and routed_byte(machine, first_mended) == 57
}

test "a copy of a paused machine is patched by itself" {
  var original = paused(lookup, "99", 5, Options { include_indexes: true }), mended = copy original
  mended.patch(9, "9")
  expect finish(edit original) == "00" and finish(edit mended) == "09"
  for machine in [original, mended] {
    expect (try machine.route(1, 1)).steps.map(step => step.number) == [6, 7, 8, 9]
  }

  expect routed_byte(original, 1) == 48 and routed_byte(mended, 1) == 57
}

test "a patched mask is a constant" {
  text = "space m 1 | read r0, e | read r1, e | store8 [m], r1 | load8 r2, [m] | "
    + "and r3, r0, r2 | write r3 | e:"
  unpatched = halted(text, [7, 0])
  expect unpatched.output == [0] and all_sources(unpatched) == "[[0..2]]"
  expect (try unpatched.route(0, 0)).steps.map(step => step.number) == [1, 5, 6]

  var patched = paused(text, [7, 0], 3)
  patched.patch(0, [0])
  expect finish(edit patched) == [0] and all_sources(patched) == "[[]]"
  expect patched.reach(0, 2).is_empty() and patched.route(0, 0) is none
}

test "a machine whose store has filled refuses a patch, and can still be asked" {
  text = "space m 1 | read r0, e | read r1, e | read r2, e | write r0 | write r2 | "
    + "add r0, r0, r2 | write r0 | e:"
  var full = started(text, "abc", Options { max_label_entries: 0 })
  expect full.run_for(99) fails Fault { line: 8, problem: :too_many_label_sets }
  expect full.output == "ac"
  expect full.patch(0, [1]) fails :faulted
  expect "{full.sources_between(0, 2)}" == "[0..1, 2..3]" and "{full.reach(0, 3)}" == "[0..2]"
}
