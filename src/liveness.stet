// Works out which registers a program may still read, at each of its instructions.

import ./program { Instruction, Register }

// Both have a bit for each register.
pub data Needs {
  live: u32 = 0,

  // Those whose bytes may be told apart. For the others, only the labels of the whole word matter.
  by_byte: u32 = 0,
}

const all_registers: u32 = (1 << program.named_register_count) - 1
const everything = Needs { live: all_registers, by_byte: all_registers }

pub fn Needs.has(self, register: Register) -> Bool { @live & bit(register) != 0 }
pub fn Needs.has_bytes_of(self, register: Register) -> Bool { @by_byte & bit(register) != 0 }

fn bit(register: Register) -> u32 {
  if register == program.zero { 0 } else { u32(1) << register }
}

fn Needs.plus(self, other: Needs) -> Needs {
  Needs { live: @live | other.live, by_byte: @by_byte | other.by_byte }
}

fn Needs.without(self, register: Register) -> Needs {
  Needs { live: @live & ~bit(register), by_byte: @by_byte & ~bit(register) }
}

fn operands_of(instruction: Instruction) -> Needs {
  (base, source) = (bit(instruction.base), bit(instruction.source))
  by_byte = match instruction.opcode {
    :move | :output | :store8 | :store16 | :store32 => source
    :bit_and | :bit_or | :bit_xor | :shl | :shr | :sar => base | source
    :input | :load8 | :load16 | :load32 | :add | :sub | :mul | :div | :rem => 0
    :jump | :jump_eq | :jump_ne | :jump_lt | :jump_le | :jump_gt | :jump_ge => 0
    :call | :jump_back | :halt => 0
  }

  Needs { live: base | source, by_byte }
}

// A way to reach an instruction, and the register that's overwritten on the way.
type Edge { from: Size, written: Register = program.zero }

// Returns what's needed just before each instruction runs.
pub fn needs_of(code: [Instruction]) -> List<Needs> {
  // A register that only calls write can only hold 0, or the position after a call. A return by one
  // goes to an extra node, which leads to all of those.
  var computed: u32 = 0
  for instruction in code {
    if instruction.opcode != :call { computed |= bit(instruction.target) }
  }

  returned = code.size
  var needs = code.map(operands_of), ways_to = List.filled(code.size + 1, List<Edge>())
  needs.push(Needs {})
  ways_to[0].push(Edge { from: returned })
  for at, instruction in code {
    onward = Edge { from: at, written: instruction.target }
    match instruction.opcode {
      :halt => {}
      :jump => ways_to[instruction.place].push(onward)
      :call => {
        ways_to[instruction.place].push(onward)
        ways_to[at + 1].push(Edge { from: returned })
      }
      :jump_back if computed & bit(instruction.base) != 0 => needs[at] = everything
      :jump_back => ways_to[returned].push(onward)
      :input | :jump_eq | :jump_ne | :jump_lt | :jump_le | :jump_gt | :jump_ge => {
        ways_to[instruction.place].push(Edge { from: at })
        ways_to[at + 1].push(onward)
      }
      else => ways_to[at + 1].push(onward)
    }
  }

  var changed = List.filled_by(needs.size, at => at)

  // allow(may-not-terminate): a node is only added again when it gains one of its 32 bits.
  while changed.pop() is some(at) {
    for edge in ways_to[at] {
      wider = needs[edge.from].plus(needs[at].without(edge.written))
      if wider != needs[edge.from] {
        needs[edge.from] = wider
        changed.push(edge.from)
      }
    }
  }

  needs.truncate(code.size)
  needs
}
