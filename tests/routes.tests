// Asks where input bytes went, as a caller would.

import provenance { Fault, Machine, Options, Route }
import sim
import tasks
import ../src/testing/one_line { halted, started }

const converter: [u8] = embed "../demo/inches_to_mm.asm"

fn numbers(route: Route) -> List<Int> { route.steps.map(step => step.number) }
fn results(route: Route) -> List<u32> { route.steps.map(step => step.result) }

const with_indexes = Options { include_indexes: true }

const lookup = `data digits "0123456789" | read r0, end | sub r0, r0, '0' ; Its value. | `
  + "look: load8 r1, [digits + r0] | write r1 | end:"

test "a byte goes through a table only if indexes are included" {
  expect halted(lookup, "7").reach(0, 1).is_empty()
  expect halted(lookup, "7").route(0, 0) is none

  machine = halted(lookup, "7", with_indexes)
  expect "{machine.reach(0, 1)}" == "[0..1]"
  route = try machine.route(0, 0)
  expect route.length == 4 and route.lines == [2, 3, 4, 5]
  expect "{route}" == """
    step 1, line 2: read r0, end = 55
    step 2, line 3: sub r0, r0, '0' = 7
    step 3, line 4: load8 r1, [digits + r0] = 55 at address 7 (index)
    step 4, line 5: write r1 = 55
    """
}

fn demo() -> Machine {
  code = provenance.assemble(converter.utf8_lossy())
  provenance.run(code, "hinge,3\nM8 bolt,2\nshelf,24\n", with_indexes)
}

test "the demo's wrong digit has a route from the part's name" {
  route = try demo().route(9, 17)
  expect route.length == 16
  expect route.lines == [9, 16, 18, 19, 23, 24, 25, 33, 34, 35, 37, 41, 42]
  expect numbers(route)
    == [93, 98, 101, 151, 152, 156, 157, 158, 165, 171, 177, 179, 180, 181, 186, 187]
  expect results(route) == [56, 8, 8, 80, 82, 20828, 20833, 2083, 208, 20, 2, 2, 50, 50, 50, 50]
  expect route.steps.filter(step => step.is_index).map(step => step.number) == [180]
  expect route.steps.filter_map(step => step.address) == [2, 13, 13]
  expect demo().route(6, 17) is none and demo().route(Int.max_value(), 17) is none
}

fn demo_reach(start: Int, end: Int) -> Text { "{demo().reach(start, end)}" }

test demo_reach {
  9, 10               => "[10..11, 17..21]"
  8, 17               => "[9..21]"
  17, 18              => "[]"
  9, 9                => "[]"
  27, Int.max_value() => "[]"
}

const two_ways =
  "read r0, end | move r1, r0 | move r2, r1 | add r3, r0, r2 | mul r4, r3, 2 | " + "write r3 | end:"

test "the shorter of two ways is shown, and the lines cover both" {
  route = try halted(two_ways, [5]).route(0, 0)
  expect route.length == 3 and route.lines == [1, 2, 3, 4, 6]
  expect numbers(route) == [1, 4, 6] and results(route) == [5, 10, 10]
}

const pairing = "space pair 2 | read r0, end | read r1, end | store8 [pair], r0 | "
  + "store8 [pair + 1], r1 | load16 r2, [pair] | write r2 | shr r2, r2, 8 | write r2 | end:"

test "a route goes from byte to byte, and not from register to register" {
  machine = halted(pairing, [1, 2])
  route = try machine.route(1, 1)
  expect numbers(route) == [2, 4, 5, 7, 8] and results(route) == [2, 2, 513, 2, 2]
  expect route.steps.map(step => step.address) == [none, 1, 0, none, none]
  expect machine.route(1, 0) is none and machine.route(0, 1) is none
}

test "a label that comes in both ways is an index only if that way is shorter" {
  (original, is_index) = each(("r0", false), ("r1", true))
  text = "space t 4 | read r0, end | move r1, r0 | store8 [r0], {original} | load8 r2, [1] | "
    + "write r2 | end:"
  route = try halted(text, [1], with_indexes).route(0, 0)
  expect numbers(route) == [1, 3, 4, 5] and route.steps[1].is_index == is_index
}

const masking = "read r0, end | read r1, end | and r2, r0, r1 | write r2 | move r1, 0 | "
  + "and r2, r0, r1 | write r2 | end:"

test "a constant mask stops a label, and a zero from the input doesn't" {
  machine = halted(masking, [9, 0])
  expect "{machine.reach(0, 1)}" == "[0..1]" and machine.route(0, 1) is none
  expect numbers(try machine.route(0, 0)) == [1, 3, 4]
}

const running_total =
  "next: read r0, end | add r1, r1, r0 | write r1 | jump next | " + "end: div r1, r1, r2"

test "a machine can be asked when it's paused, and after a fault" {
  var machine = started(running_total, [1, 2, 3])
  expect machine.reach(0, 3).is_empty()

  expect not machine.run_for(7)
  expect "{machine.reach(0, 3)}" == "[0..2]" and machine.reach(2, 3).is_empty()
  route = try machine.route(0, 1)
  expect numbers(route) == [1, 2, 6, 7] and machine.route(2, 1) is none

  expect machine.run() fails Fault { line: 5, problem: :division_by_zero }
  expect machine.output == [1, 3, 6] and "{machine.reach(2, 3)}" == "[2..3]"
  expect machine.route(0, 1) == route
}

const total = "next: read r0, end | add r1, r1, r0 | jump next | end: write r1"

test "a long route lists some steps from each end" {
  machine = halted(total, List.filled(1000, u8(1)))
  (each_end, left_out) = each((0, 1002), (2, 998), (500, 2), (501, 0), (Int.max_value(), 0))
  route = try machine.route(0, 0, each_end)
  expect route.length == 1002 and route.lines == [1, 2, 4] and route.left_out() == left_out
  expect machine.route(0, 0) == machine.route(0, 0, 50)
}

test "a route prints how many steps are left out" {
  machine = halted(total, List.filled(1000, u8(1)))
  expect "{try machine.route(0, 0, 0)}" == "... 1002 left out"
  expect "{try machine.route(0, 0, 2)}" == """
    step 1, line 1: read r0, end = 1
    step 2, line 2: add r1, r1, r0 = 1
    ... 998 left out
    step 2999, line 2: add r1, r1, r0 = 1000
    step 3002, line 4: write r1 = 232
    """
}

test "a step prints a register's whole value unsigned, and only the bytes that are stored" {
  text = "space s 4 | read r0, end  sub r0, | r0, 3 ; Wraps. | store16 [s + 2], r0 | "
    + "load8 r1, [3] | write r1 | end:"
  expect "{try halted(text, [1]).route(0, 0)}" == """
    step 1, line 2: read r0, end = 1
    step 2, line 2: sub r0, r0, 3 = 4294967294
    step 3, line 4: store16 [s + 2], r0 = 65534 at address 2
    step 4, line 5: load8 r1, [3] = 255 at address 3
    step 5, line 6: write r1 = 255
    """
}

test "a route goes through a call, and by an address that wraps" {
  text = "space m 2 | read r0, e | move r1, -1 | call r15, save | load8 r2, [1] | write r2 | "
    + "e: halt | save: store8 [r1 + 2], r0 | return r15"
  machine = halted(text, "a")
  route = try machine.route(0, 0)
  expect machine.output == "a" and route.lines == [2, 5, 6, 8]
  expect "{route}" == """
    step 1, line 2: read r0, e = 97
    step 4, line 8: store8 [r1 + 2], r0 = 97 at address 1
    step 6, line 5: load8 r2, [1] = 97 at address 1
    step 7, line 6: write r2 = 97
    """
}

test "a question takes the branches that the run did" {
  jump = each("jump_eq", "jump_ne", "jump_lt", "jump_le", "jump_gt", "jump_ge")
  text = "next: read r0, end | sub r1, r0, 1 | {jump} r1, 5, next | write r0 | jump next | end:"
  input = [u8(1), 6, 0]
  machine = halted(text, input)
  for offset, byte in input {
    expect machine.reach(offset, offset + 1).map(range => range.start)
      == if machine.output.find(byte) is some(at) { [at] } else { [] }
  }
}

test "a long run that stops before the end of its input can be asked about all that it read" {
  code = provenance.assemble("next: read r0, end  write r0  jump_ne r0, 0, next  end:")
  size = each(20_000, 20_001, 20_007)
  machine =
    provenance.run(code, List.filled_by(30_000, at => if at == size - 1 { u8(0) } else { 1 }))
  expect "{machine.reach(5, 30_000)}" == "[5..{size}]"
  expect numbers(try machine.route(size - 1, size - 1)) == [3 * size - 2, 3 * size - 1]
}

test "a program that never halts can be asked about what it has written" {
  var machine = started("read r0, again | write r0 | again: jump again", "a")
  expect not machine.run_for(1000)
  expect "{machine.reach(0, 1)}" == "[0..1]"
}

test "a negative offset and a backward range are refused" {
  (start, end) = each((-1, 1), (1, 0))
  machine = demo()
  sim.allow_panics(1)
  expect tasks.isolated(() => machine.reach(start, end)) fails tasks.StopReport {
    reason: :panic,
    ..,
  }
}

test "a route is refused for a negative offset or count, or a byte that hasn't been written" {
  machine = demo()
  size = machine.output.size
  (offset, at, each_end) = each((-1, 0, 1), (0, -1, 1), (0, size, 1), (99, size, 1), (99, 0, -1))
  sim.allow_panics(1)
  expect tasks.isolated(() => machine.route(offset, at, each_end)) fails tasks.StopReport {
    reason: :panic,
    ..,
  }
}
