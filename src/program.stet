// The invented machine's instructions, in the form that the assembler hands to the machine.

// A program can name r0 to r15.
pub const named_register_count = 16

// One more register always holds 0, with no labels. Since it never changes, compiled code needn't
// pass it from one trace to the next.
pub const zero = named_register_count
pub const register_count = named_register_count + 1

pub type Register = u8 where it <= zero

pub type Operand = target | base | value | address | label

pub table Opcode | mnemonic: Str | operands: [Operand] {
  move           | "move"        | [:target, :value]
  input          | "read"        | [:target, :label]
  output         | "write"       | [:value]
  load8          | "load8"       | [:target, :address]
  load16         | "load16"      | [:target, :address]
  load32         | "load32"      | [:target, :address]
  store8         | "store8"      | [:address, :value]
  store16        | "store16"     | [:address, :value]
  store32        | "store32"     | [:address, :value]
  add            | "add"         | [:target, :base, :value]
  sub            | "sub"         | [:target, :base, :value]
  mul            | "mul"         | [:target, :base, :value]
  div            | "div"         | [:target, :base, :value]
  rem            | "rem"         | [:target, :base, :value]
  bit_and        | "and"         | [:target, :base, :value]
  bit_or         | "or"          | [:target, :base, :value]
  bit_xor        | "xor"         | [:target, :base, :value]
  shl            | "shl"         | [:target, :base, :value]
  shr            | "shr"         | [:target, :base, :value]
  sar            | "sar"         | [:target, :base, :value]
  jump           | "jump"        | [:label]
  jump_eq        | "jump_eq"     | [:base, :value, :label]
  jump_ne        | "jump_ne"     | [:base, :value, :label]
  jump_lt        | "jump_lt"     | [:base, :value, :label]
  jump_le        | "jump_le"     | [:base, :value, :label]
  jump_gt        | "jump_gt"     | [:base, :value, :label]
  jump_ge        | "jump_ge"     | [:base, :value, :label]
  call           | "call"        | [:target, :label]
  jump_back      | "return"      | [:base]
  halt           | "halt"        | []
}

pub spec fn Opcode.loaded_width(self) -> Int {
  match self {
    :load8 => 1
    :load16 => 2
    :load32 => 4
    else => 0
  }
}

pub spec fn Opcode.stored_width(self) -> Int {
  match self {
    :store8 => 1
    :store16 => 2
    :store32 => 4
    else => 0
  }
}

// What an instruction calculates from its base and its value, if it's one that does.
pub spec fn Opcode.calculate(self, a: u32, b: u32) -> u32? {
  match self {
    :move => b
    :add => a +% b
    :sub => a -% b
    :mul => a *% b
    :div if b != 0 => a / b
    :rem if b != 0 => a % b
    :bit_and => a & b
    :bit_or => a | b
    :bit_xor => a ^ b
    :shl => a <<% (b % 32)
    :shr => a >> (b % 32)
    :sar => u32.wrap(i32.wrap(a) >> (b % 32))
    else => none
  }
}

// An operand that may be a register or a constant is `source` plus `constant`, one of which is
// zero. So the machine never has to test which kind it is.
pub data Instruction {
  opcode: Opcode,
  target: Register = zero,
  base: Register = zero,  // The left operand, or an address's register.
  source: Register = zero,
  constant: u32 = 0,
  place: u32 = 0,  // An address's constant, or the position of the instruction to jump to.
}

pub spec fn Instruction.has_target(self) -> Bool { @opcode.operands.has(:target) }

// Whether it leaves alone the register that's always 0.
pub spec fn Instruction.spares_zero(self) -> Bool { not @has_target() or @target != zero }

pub spec fn spare_zero(code: [Instruction]) -> Bool {
  every at in 0..code.size { code[at].spares_zero() }
}

// Bytes that are in memory when the program starts. All the others are 0.
pub data Segment { address: Size, bytes: List<u8> }

// The code ends with a halt, and each jump in it goes to one of its instructions.
pub type Program {
  internal code: List<Instruction>,
  internal lines: List<Int>,  // The line of the text that each instruction came from.
  internal listing: Text,     // Each instruction as it was written, on a line of its own.
  internal segments: List<Segment>,
  internal declared_bytes: Size,
}

// How many bytes the `data` and `space` lines declare. A machine takes nine times that, with
// labels, but each byte also lets it put off one more union. So on a long input, even a byte that's
// never used can cost 50 or more.
pub fn Program.memory_size(self) -> Size { @declared_bytes }

internal fn Program.starting_memory(self) -> List<u8> {
  var memory = List.filled(@declared_bytes, u8(0))
  for segment in @segments {
    memory[segment.address..segment.address + segment.bytes.size].copy_from(segment.bytes)
  }

  memory
}
