// What compiled code may assume about the machine's state where a trace starts.

import ./program { named_register_count }
import ./words

// A lane that's clean has this in place of the lane that holds its taint.
pub const no_lane: u8 = 4

// For each lane of a register, the lowest lane that has the same taint. Only those have their slots
// filled.
pub type Layout = [u8; 4]

// A constant isn't put in its register's slot. Any other value has no 1 bits but those in `bits`.
pub data Held { is_constant: Bool = true, bits: u32 = 0, layout: Layout = [no_lane; 4] }

// A register that's never read again counts as a clean 0.
pub data Shape {
  registers: [Held; named_register_count] = [Held {}; named_register_count],
  is_memory_tainted: Bool,
}

pub inline fn layout_of<T: Plain + Equal>(lanes: [T; 4], blank: T) -> Layout {
  words.by_lane(lane => {
    if lanes[lane] == blank { no_lane } else { u8(lanes[..lane].find(lanes[lane]) else lane) }
  })
}

// Returns the most that can be assumed of a state that may have either shape.
pub fn Shape.join(self, other: Shape) -> Shape {
  var joined = Shape { is_memory_tainted: @is_memory_tainted or other.is_memory_tainted }
  for at in 0..named_register_count {
    joined.registers[at] = @registers[at].join(other.registers[at])
  }

  joined
}

fn Held.join(self, other: Held) -> Held {
  if self == other { return self }
  pairs = words.by_lane(lane => (@layout[lane], other.layout[lane]))
  Held {
    is_constant: @is_constant and other.is_constant and @bits == other.bits,
    bits: @bits | other.bits,
    layout: layout_of(pairs, (no_lane, no_lane)),
  }
}
