// The plain version of the machine, which runs one instruction at a time and works out every union
// at once, as a Set.

import /labels { Range }
import ../machine { Fault, Problem }
import ../program { Instruction, Program }
import ./byte_model { Byte, model_compute, sources_of, value_of, word_of }
import ./offsets { ranges_of }

pub data PlainMachine {
  program: Program,
  input: List<u8>,
  include_indexes: Bool,
  registers: List<List<Byte>>,
  memory: List<Byte>,
  output: List<Byte> = [],
  input_at: Int = 0,
  next: Int = 0,
}

pub fn PlainMachine.new(
  take code: Program,
  take input: List<u8>,
  include_indexes: Bool,
) -> PlainMachine {
  var memory = List.filled(code.memory_size(), Byte { value: 0, sources: Set() })
  for segment in code.segments {
    for at, byte in segment.bytes { memory[segment.address + at].value = byte }
  }

  registers = List.filled(program.register_count, word_of(0))
  PlainMachine { program: code, input, include_indexes, registers, memory }
}

pub fn PlainMachine.run_for(edit self, steps: Int) -> Bool fails Fault {
  for _ in 0..steps {
    instruction = @program.code[@next]
    if instruction.opcode == :halt { break }
    @next = @step(instruction) catch problem { fail Fault { line: @program.lines[@next], problem } }
  }

  @program.code[@next].opcode == :halt
}

// The bytes have to fit. They're constants, and so have no sources.
pub fn PlainMachine.patch(edit self, address: Int, bytes: [u8]) {
  for at, value in bytes { @memory[address + at] = Byte { value, sources: Set() } }
}

// Returns the position of the next instruction.
fn PlainMachine.step(edit self, instruction: Instruction) -> Int fails Problem {
  Instruction { opcode, target, base, source, constant, place } = instruction
  left = copy @registers[base]
  right = if source == program.zero { word_of(constant) } else { copy @registers[source] }
  (a, b) = (value_of(left), value_of(right))
  match opcode {
    :move => @registers[target] = right
    :input => {
      byte = @input.get(@input_at) else return place
      @registers[target] = word_of(0)
      @registers[target][0] = Byte { value: byte, sources: Set.of([@input_at]) }
      @input_at += 1
    }
    :output => @output.push(right[0])
    :load8 | :load16 | :load32 => {
      (index, width) = @access(instruction)
      @registers[target] = word_of(0)
      for at in 0..width {
        @registers[target][at] = @memory[index.value + at].moved_by(index)
      }
    }
    :store8 | :store16 | :store32 => {
      (index, width) = @access(instruction)
      for at in 0..width { @memory[index.value + at] = right[at].moved_by(index) }
    }
    :div | :rem if b == 0 => fail Problem.division_by_zero
    :add | :sub | :mul | :div | :rem | :bit_and | :bit_or | :bit_xor | :shl | :shr | :sar =>
      @registers[target] = model_compute(opcode.mnemonic, left, right)
    :jump => return place
    :jump_eq => if a == b { return place }
    :jump_ne => if a != b { return place }
    :jump_lt => if a < b { return place }
    :jump_le => if a <= b { return place }
    :jump_gt => if a > b { return place }
    :jump_ge => if a >= b { return place }
    :call => {
      @registers[target] = word_of(@next + 1)
      return place
    }
    :jump_back => return if a < @program.code.size { a } else { fail Problem.bad_return(u32(a)) }
    :halt => return @next
  }

  @next + 1
}

// Returns the address, with the sources that it adds to what's moved, and the number of bytes.
fn PlainMachine.access(self, instruction: Instruction) -> (Byte, Int) fails Problem {
  width = match instruction.opcode {
    :load8 | :store8 => 1
    :load16 | :store16 => 2
    else => 4
  }

  base = @registers[instruction.base]
  address = (value_of(base) + instruction.place) % (1 << 32)
  if address + width > @memory.size { fail Problem.out_of_bounds(u32(address)) }
  (Byte { value: address, sources: if @include_indexes { sources_of(base) } else { Set() } }, width)
}

pub fn PlainMachine.sources(self, at: Int) -> List<Range> { ranges_of(@output[at].sources) }
