// Generates programs with loops, branches, calls and faults, and inputs and patches for them.

import random { Rng }
import ../assembler { assemble }
import ../program { Program }

const operators: List<Text> = ["add", "sub", "mul", "and", "or", "xor", "shl", "shr", "sar"]
const jumps: List<Text> = ["jump_eq", "jump_ne", "jump_lt", "jump_le", "jump_gt", "jump_ge"]

const constants: List<Int> = [
  0, 1, 2, 3, 4, 8, 10, 13, 16, 24, 31, 40, 0xff, 0xff00, 0xffff, 0xffff_00f0, 0x8000_0000,
  0xffff_ffff,
]

// Each program has its own style, so that some have no stores, say, and some have few registers.
type Writer { rng: Rng, registers: Int, labels: Int, weights: List<F64> }

fn Writer.pick<T: Copy>(edit self, choices: [T]) -> T { choices[@rng.below(choices.size)] }
fn Writer.register(edit self) -> Text { "r{@rng.below(@registers)}" }
fn Writer.label(edit self) -> Text { "l{@rng.below(@labels)}" }

fn Writer.value(edit self) -> Text {
  if @rng.chance(0.5) { @register() } else { "{@pick(constants)}" }
}

// Returns any instructions that work out an address, and the address. Few are outside the memory.
fn Writer.address(edit self) -> (Text, Text) {
  match @rng.below(40) {
    0 => ("", "[{@register()}]")
    1..=12 => ("", "[{@rng.below(37)}]")
    13..=26 => ("and r13, {@register()}, 7  shl r13, r13, 2", "[r13 + 8]")
    else => ("and r13, {@register()}, 31", "[r13 + {@rng.below(6)}]")
  }
}

fn Writer.line(edit self) -> Text {
  (target, left, value, width) = (@register(), @register(), @value(), @pick([8, 16, 32]))
  (setup, address) = @address()
  match @rng.weighted(@weights) else 0 {
    0 => "read {target}, {if @rng.chance(0.8) { "end" } else { @label() }}"
    1 => "write {value}"
    2 => "move {target}, {value}"
    3..=5 => "{@pick(operators)} {target}, {left}, {value}"
    6 if @rng.chance(0.2) => "{@pick(["div", "rem"])} {target}, {left}, {value}"
    6 => "move r13, {value}  or r13, r13, 1  {@pick(["div", "rem"])} {target}, {left}, r13"
    7 => "{setup}  load{width} {target}, {address}"
    8 => "{setup}  store{width} {address}, {value}"
    9 => "{setup}  load{width} r12, {address}  add r12, r12, {value}  store{width} {address}, r12"
    10 => "{setup}  load8 {target}, {address}  write {target}"
    11 => "{@pick(jumps)} {left}, {value}, {@label()}"
    else => match @rng.below(12) {
      0 => "jump {@label()}"
      1 => "and r14, {left}, 15  return r14"
      2..=3 => "call r14, saving"
      else => "call r15, routine"
    }
  }
}

fn Writer.lines(edit self, count: Int) -> Text { List.filled_by(count, _ => @line()).join("\n") }

pub fn random_program(edit rng: Rng) -> Text {
  var weights = List.filled_by(13, kind => if kind < 2 { 2.0 } else { F64(rng.below(3)) })
  var writer = Writer {
    rng: random.new(rng.next()),
    registers: 2 + rng.below(10),
    labels: 1 + rng.below(5),
    weights,
  }

  var text = "data table \"0123456789abcdef\"  space cells 24  space link 4\n"
  for label in 0..writer.labels { text.add("l{label}:\n{writer.lines(rng.below(10))}\n") }
  text.add("read r0, end  jump l0\n")

  writer.weights[12] = 0.0
  text.add("routine: {writer.lines(rng.below(4))}  return r15\n")
  text.add("saving: store32 [link], r14  {writer.lines(2)}  load32 r14, [link]  return r14\n")

  // Write out some of the registers and memory, so that a wrong label there is seen.
  text.add("end:\n")
  for _ in 0..4 {
    register = writer.register()
    if rng.chance(0.5) { text.add("load32 {register}, [{rng.below(37)}]\n") }
    text.add("write {register}  shr {register}, {register}, 8\n".repeat(4))
  }

  text
}

// Zeros and 0xffs are common, since masks treat them specially, and so are other small numbers.
pub fn random_input(edit rng: Rng, size: Size) -> List<u8> {
  List.filled_by(size, _ => [0, 0xff, u8(rng.below(5)), u8(rng.below(256))][min(rng.below(7), 3)])
}

// Returns an address and a few bytes, or none at all, that fit in a memory of this size.
pub fn random_patch(edit rng: Rng, memory_size: Size) -> (Size, List<u8>) {
  bytes = random_input(edit rng, rng.below(min(memory_size, 6) + 1))
  (rng.below(memory_size - bytes.size + 1), bytes)
}

// A loop that never faults, and ends by writing every byte of every register and of the memory. It
// starts with other labels in each lane, so that one that's put in the wrong place is seen.
pub fn random_loop(edit rng: Rng) -> Text {
  var registers = List.filled_by(15, at => "r{at + 1}"), text = "space cells 12\n"
  rng.shuffle(edit registers)
  registers.truncate(2 + rng.below(3))
  for register in registers {
    for lane in 0..4 { text.add("read r0, end  store8 [{lane}], r0\n") }
    text.add("load{[8, 16, 32, 32][rng.below(4)]} {register}, [0]\n")
  }

  var writer = Writer { rng: random.new(rng.next()), registers: 1, labels: 1, weights: [] }
  text.add("again: {"read r0, end\n".repeat([1, 1, 3][rng.below(3)])}")
  for _ in 0..1 + rng.below(8) { text.add("{writer.loop_line(registers)}\n") }
  text.add("jump again\nend:\n")
  for register in registers {
    text.add("write {register}  shr {register}, {register}, 8\n".repeat(4))
  }

  for at in 0..12 { text.add("load8 r0, [{at}]  write r0\n") }
  text
}

fn Writer.loop_line(edit self, registers: [Text]) -> Text {
  (target, other) = (@pick(registers), @pick(registers))
  (left, width) = (@pick(registers + ["r0"]), @pick([8, 16, 32]))
  value = if @rng.chance(0.6) { @pick(registers + ["r0"]) } else { "{@pick(constants)}" }
  match @rng.below(10) {
    0 => "move {target}, {value}"
    1 => "move r0, {target}  move {target}, {other}  move {other}, r0"
    2 => "load{width} {target}, [{@rng.below(9)}]"
    3 => "store{width} [{@rng.below(9)}], {value}"
    4 => "shr r0, {other}, {8 * @rng.below(4)}  write r0"
    else => "{@pick(operators + ["and", "or", "xor"])} {target}, {left}, {value}"
  }
}

// Assembles a program of either kind.
pub fn random_code(edit rng: Rng) -> Program {
  assemble(if rng.chance(0.6) { random_program(edit rng) } else { random_loop(edit rng) })
}

// A loop whose one return leads to any of some places, which its input chooses among. Each place
// writes its own number and a register. Their addresses come from a table or a sum.
pub fn random_dispatcher(edit rng: Rng, places: Int, has_table: Bool) -> Text {
  address = if has_table { "load32 r1, [table + r1]" } else { "add r1, r1, 1" }
  var text = "space table {4 * places}  jump start\n"
  for place in 0..places {
    text.add("write {place}  move r{2 + rng.below(3)}, r0  write r{2 + rng.below(3)}  jump next\n")
  }

  text + """
    start: add r1, r5, 1   store32 [table + r5], r1   add r5, r5, 4   jump_lt r5, {4 * places}, start
    next:  read r0, end   read r1, end   shl r1, r1, 8   or r1, r1, r0   rem r1, r1, {places}
           shl r1, r1, 2   {address}   return r1
    end:
    """
}
