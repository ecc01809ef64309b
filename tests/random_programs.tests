// Runs random programs on the machine, and on a slow model that shares no code with it.

import provenance { Machine, Options }
import random { Rng }
import ../src/testing/byte_model { Byte, model_compute, word_of }
import ../src/testing/offsets { offsets_in }

const register_count = 4
const memory_size = 19  // An index is below 16, and an access has up to four bytes.

type Operand = register(Int) | constant(Int)

// An indexed step adds the low four bits of a register to its address.
type Address = fixed(Int) | indexed(Int)

type Step =
  | input(Int)
  | output(Int)
  | move(Int, Operand)
  | compute(Text, Int, Int, Operand)
  | load(Int, Int, Address)
  | store(Int, Address, Operand)

const operators: List<Text> = [
  "add", "sub", "mul", "div", "rem", "and", "or", "xor", "shl", "shr", "sar",
]

const constants: List<Int> = [0, 1, 4, 8, 13, 24, 31, 40, 0xff, 0xff00, 0xffff_00f0, 0x8000_0000]

fn random_step(edit rng: Rng) -> Step {
  target = rng.below(register_count)
  other = rng.below(register_count)
  width = 1 << rng.below(3)
  address: Address = if rng.below(4) == 0 { :indexed(other) } else { :fixed(rng.below(16)) }
  operand: Operand = match rng.below(3) {
    0 => :constant(constants[rng.below(constants.size)])
    else => :register(rng.below(register_count))
  }

  match rng.below(12) {
    0..=1 => :input(target)
    2..=3 => :output(target)
    4 => :move(target, operand)
    5..=7 => :compute(operators[rng.below(operators.size)], target, other, operand)
    8..=9 => :load(width, target, address)
    else => :store(width, address, operand)
  }
}

// The steps begin by filling memory from the input, and end by writing all of it.
fn random_steps(edit rng: Rng) -> List<Step> {
  var steps = List<Step>()
  for at in 0..memory_size {
    steps.append([:input(0), :store(1, :fixed(at), :register(0))])
  }

  for _ in 0..40 { steps.push(random_step(edit rng)) }
  for at in 0..memory_size { steps.append([:load(1, 0, :fixed(at)), :output(0)]) }
  steps
}

// Zeros and 0xffs are common, since masks treat them specially.
fn random_input(edit rng: Rng) -> List<u8> {
  List.filled_by(memory_size + 40, _ => [0, 0xff, u8(rng.below(256))][min(rng.below(6), 2)])
}

fn Operand.code(self) -> Text {
  match self {
    :register(number) => "r{number}"
    :constant(value) => "{value}"
  }
}

// Returns an instruction that puts the address in r15.
fn Address.code(self) -> Text {
  match self {
    :fixed(at) => "move r15, {at}"
    :indexed(register) => "and r15, r{register}, 15"
  }
}

fn Step.code(self) -> Text {
  match self {
    :input(target) => "read r{target}, end"
    :output(source) => "write r{source}"
    :move(target, operand) => "move r{target}, {operand.code()}"
    // A divisor is made odd, so that it isn't 0.
    :compute(operator, target, left, right) if operator == "div" or operator == "rem" =>
      "move r14, {right.code()}  or r14, r14, 1  {operator} r{target}, r{left}, r14"
    :compute(operator, target, left, right) => "{operator} r{target}, r{left}, {right.code()}"
    :load(width, target, address) => "{address.code()}  load{8 * width} r{target}, [r15]"
    :store(width, address, operand) => "{address.code()}  store{8 * width} [r15], {operand.code()}"
  }
}

fn run_steps(steps: [Step], input: [u8], include_indexes: Bool) -> Machine {
  text = "space cells {memory_size}\n{steps.map(step => step.code()).join("\n")}\nend:"
  provenance.run(provenance.assemble(text), input, Options { include_indexes })
}

fn Operand.word(self, registers: [List<Byte>]) -> List<Byte> {
  match self {
    :register(number) => registers[number]
    :constant(value) => word_of(value)
  }
}

// Returns the address as a byte, whose sources are the ones to add to what's moved.
fn Address.byte(self, registers: [List<Byte>], include_indexes: Bool) -> Byte {
  index = match self {
    :fixed(at) => return Byte { value: at, sources: Set() }
    :indexed(register) => registers[register][0]
  }

  Byte { value: index.value % 16, sources: if include_indexes { index.sources } else { Set() } }
}

fn run_model(steps: [Step], input: [u8], include_indexes: Bool) -> List<Byte> {
  var registers = List.filled(register_count, word_of(0)), output = List<Byte>(), offset = 0
  var memory = List.filled(memory_size, Byte { value: 0, sources: Set() })
  for step in steps {
    match step {
      :input(target) => {
        registers[target] = word_of(0)
        registers[target][0] = Byte { value: input[offset], sources: Set.of([offset]) }
        offset += 1
      }
      :output(source) => output.push(registers[source][0])
      :move(target, operand) => registers[target] = operand.word(registers)
      :compute("xor" | "sub", target, left, :register(right)) if left == right =>
        registers[target] = word_of(0)
      :compute(operator, target, left, right) => {
        var word = right.word(registers)
        if operator == "div" or operator == "rem" { word[0].value |= 1 }
        registers[target] = model_compute(operator, registers[left], word)
      }
      :load(width, target, address) => {
        index = address.byte(registers, include_indexes)
        registers[target] = word_of(0)
        for at in 0..width {
          registers[target][at] = memory[index.value + at].moved_by(index)
        }
      }
      :store(width, address, operand) => {
        index = address.byte(registers, include_indexes)
        word = operand.word(registers)
        for at in 0..width { memory[index.value + at] = word[at].moved_by(index) }
      }
    }
  }

  output
}

test "the machine agrees with a plain model" (seed: u32, include_indexes: Bool) {
  var rng = random.new(seed)
  steps = random_steps(edit rng)
  input = random_input(edit rng)
  machine = run_steps(steps, input, include_indexes)
  expected = run_model(steps, input, include_indexes)
  expect machine.output == expected.map(byte => u8(byte.value))
  for at, byte in expected {
    expect offsets_in(machine.sources(at)) == byte.sources
    for other in 0..at {
      is_shared = machine.label_set(at) == machine.label_set(other)
      expect is_shared == (byte.sources == expected[other].sources)
    }
  }
}

// This knows none of the rules for labels. It leaves out stores by an index, since those also
// decide which bytes are left alone, as a branch does.
test "an output byte doesn't change when all but its sources do" (seed: u32) {
  var rng = random.new(seed)
  steps = random_steps(edit rng).filter(step => step is not :store(_, :indexed(_), _))
  input = random_input(edit rng)
  machine = run_steps(steps, input, true)
  for at, byte in machine.output {
    var changed = random_input(edit rng)
    for offset in offsets_in(machine.sources(at)) { changed[offset] = input[offset] }
    expect run_steps(steps, changed, true).output[at] == byte
  }
}
