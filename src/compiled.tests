// Checks compiled code against the plain machine and the interpreter. The helpers that aren't
// imported are in machine.tests.

import random
import ./assembler { assemble }
import ./testing/generators { random_dispatcher, random_input, random_program }
import ./testing/outcomes { run_both }
import ./testing/plain_machine { PlainMachine }

// The plain machine would take too long on these, so the interpreter stands in for it.
test "compiled code agrees with the interpreter on long inputs" (seed: u32) {
  var rng = random.new(seed), input = List<u8>()
  code = assemble(random_program(edit rng))
  for _ in 0..3 {
    input.append(random_input(edit rng, rng.below(2000)))
    input.grow_by(rng.below(1 << (10 + rng.below(7))), u8(rng.below(3)))
  }

  options = Options { include_indexes: rng.chance(0.7) }
  var fast = Machine.new(code, input, options), slow = Machine.new(code, input, options)
  slow.compile_price = compile_never
  steps = 2 * compiled_burst
  _ = run_both(edit fast, edit slow, steps)
  expect slow.compiled is none and fast.output == slow.output

  // Listing every byte's sources could take quadratic time, so this takes 100 and the last 16.
  for at in 0..slow.output.size {
    if at % (slow.output.size / 100 + 1) == 0 or at >= slow.output.size - 16 {
      expect fast.sources(at) == slow.sources(at)
    }
  }
}

test "compiled code faults where the plain machine does, after the same output" {
  prologue = each("", "read r1, next  store8 [1], r1")
  risky = each(
    "load8 r1, [r0]  write r1",
    "load8 r1, [r2]  write r1",
    "add r1, r0, r2  load8 r1, [r1]  add r3, r3, r1  write r3",
    "add r3, r3, r0  load8 r1, [r3]  write r1",
    "load16 r1, [r0]",
    "load32 r1, [r0]  add r3, r3, r1",
    "mul r1, r0, 3  load32 r1, [r1]  write r1",
    "load32 r1, [r0]  add r1, r1, 1  store32 [r0], r1",
    "store8 [r2], 1",
    "store16 [r2], 1",
    "store32 [r2], 1",
    "store8 [r0], r0",
    "store16 [r0], r0",
    "store32 [r0], r0",
    "sub r1, r0, 20  div r1, r0, r1",
    "sub r1, r0, 20  rem r1, r0, r1",
    "div r1, r0, 21  mul r1, r1, 1000  add r1, r1, 1  jump_eq r1, 1, next  return r1",
  )

  text = """
    space cells 24  {prologue}
    next: read r0, end  write r0  add r2, r2, 1
          {risky}
          jump next
    end:
    """

  expect run(assemble(text), List.filled_by(60, at => u8(at)), Options {}) fails Fault {
    line: 3,
    ..,
  }

  expect_compiled_as_plain(text, List.filled_by(60, at => u8(at)))
}

test "compiled code compares and combines two registers as the plain machine does" {
  jump = each("jump_eq", "jump_ne", "jump_lt", "jump_le", "jump_gt", "jump_ge")
  (left, right) = each(("r1", "r1"), ("r2", "2"), ("r2", "0"))
  text = """
    move r2, 2
    next: read r0, end  read r1, end  {jump} {left}, r0, next
          mul r3, r0, r1  and r3, r3, r0  write r3  {jump} r0, {right}, skip  write 'x'
    skip: jump next
    end:
    """

  var rng = random.new(1)
  expect_compiled_as_plain(text, List.filled_by(100, _ => u8(rng.below(4))))
}

test "a trace doesn't run out of slots when every lane of every register is in use" {
  form = each("move D, S", "xor D, D, S", "and D, D, S", "shr D, S, D", "add D, D, S")
  var text = "space cells 4\n", lap = "", ending = ""
  for register in 0..16 {
    for lane in 0..4 {
      text.add("read r{register}, end  store8 [{lane}], r{register}\n")
    }

    text.add("load32 r{register}, [0]\n")
    lap.add(form.replace("D", "r{register}").replace("S", "r{(register + 3) % 16}") + "\n")
    ending.add("write r{register}  shr r{register}, r{register}, 8\n".repeat(4))
  }

  var rng = random.new(1)
  text.add("again: {lap.repeat(3)} read r0, end  jump again  end: {ending}")
  expect_compiled_as_plain(text, random_input(edit rng, 64 + each(17, 19, 30)))
}

test "registers that trade places on each lap are handed on to the next trace" {
  text = """
    read r1, end  read r2, end
    next: {"read r0, end ".repeat(each(1, 3, 9))}  move r3, r1  move r1, r2  move r2, r3  write r1
          jump next
    end:
    """

  expect_compiled_as_plain(text, List.filled_by(99, at => u8(at)))
}

test "compiled code tells which bytes a calculated mask decides" {
  operator = each("and", "or")
  mask = each(
    "mul r2, r0, 256",  // Its low byte is known, but came from the input.
    "mul r2, r0, 0x80000000  mul r2, r2, 2  sub r2, r2, 1",
    "or r2, r2, 0xff",  // These are constants that aren't folded.
    "xor r2, r2, 0xff",
    "or r2, r2, 1",
    "xor r2, r2, 1",
  )

  text = """
    read r0, end  {mask}
    next: read r1, end  {operator} r1, r1, r2  write r1  jump next
    end:
    """

  expect_compiled_as_plain(text, List.filled(60, 0))
}

test "compiled code takes no more steps than it was given, even where a trace ends at a return" {
  (writes, steps) = (each(124..130), each(127..132))
  text = "read r1, end  {"write 1 ".repeat(writes)} return r1  end:"
  var fast = Machine.new(assemble(text), List.filled(40, 0))
  var slow = PlainMachine.new(assemble(text), List.filled(40, 0), false)
  fast.compile_price = compile_always
  for _ in 0..3 {
    expect fast.run_for(steps) == slow.run_for(steps) and fast.next == slow.next
  }
}

test "compiled code can return to the last instruction, and not past it" {
  place = u8(each(2, 3))
  expect_compiled_as_plain("read r0, end  return r0  end:", List.filled(20, place))
}

test "a histogram's counters have the sources of the bytes that they counted" (seed: u32) {
  counter = """
    space counts 16
    next: read r0, show   and r0, r0, 3   shl r0, r0, 2
          load32 r1, [counts + r0]   add r1, r1, 1   store32 [counts + r0], r1   jump next
    show: load32 r1, [counts + r2]   write r1   add r2, r2, 4   jump_lt r2, 16, show
    """

  var rng = random.new(seed)
  expect_compiled_as_plain(counter, random_input(edit rng, rng.below(200)))
}

test "a return that leads to many places runs as on the plain machine" (seed: u32) {
  var rng = random.new(seed)
  text = random_dispatcher(edit rng, 1 + rng.below(40), seed % 2 == 0)

  // Now and then it goes somewhere else, which may be outside the code.
  risky =
    text.replace("return r1", "jump_ne r0, 255, go  add r1, r1, {rng.below(400)}  go: return r1")
  expect_compiled_as_plain(risky, rng.bytes(rng.below(600)))
}

test "compiled code stops at the write that needs one set too many" {
  adder =
    assemble("next: read r0, end  add r1, r1, r0 \n write r1 \n read r0, end  jump next  end:")
  var machine = Machine.new(adder, List.filled(99, 1), Options { max_label_entries: 9 })
  machine.compile_price = each(compile_always, compile_price)
  for _ in 0..2 {
    expect machine.run() fails Fault { line: 2, problem: :too_many_label_sets }
    expect machine.output.size == 10 and machine.sources(9).size == 10
  }
}
