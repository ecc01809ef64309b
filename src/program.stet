// The invented machine's instructions, in the form that the assembler hands to the machine.

// A program can name r0 to r15. One more register always holds 0, with no labels.
pub const zero = 16

pub type Register = u8 where it <= zero

pub type Operand = target | value | label

pub table Opcode | mnemonic: Str | operands: [Operand] {
  move           | "move"        | [:target, :value]
  input          | "read"        | [:target, :label]
  output         | "write"       | [:value]
  jump           | "jump"        | [:label]
  halt           | "halt"        | []
}

// An operand that may be a register or a constant is `source` plus `constant`, one of which is
// zero. So the machine never has to test which kind it is.
pub data Instruction {
  opcode: Opcode,
  target: Register = zero,
  source: Register = zero,
  constant: u32 = 0,
  place: u32 = 0,  // The position of the instruction to jump to.
}

// The code ends with a halt, and each jump in it goes to one of its instructions.
pub type Program {
  internal code: List<Instruction>,
  internal lines: List<Int>,  // The line of the text that each instruction came from.
}
