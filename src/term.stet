// Values that haven't been calculated yet.
//
// Shifts, masks and added constants mostly just prepare an operand for some other instruction. So
// compiled code doesn't run them by themselves, but gives that instruction a term.

// A position in the engine's values, or in its taints.
pub type Slot = u8

// The value in this slot is always 0.
pub const zero_slot: Slot = 16

const all_bits = u32.max_value()

pub type Rotation = u8 where it < 32

// A slot's value, rotated left, masked, and then added to. It's a constant if the mask is 0.
pub data Term { slot: Slot, rotation: Rotation = 0, mask: u32 = all_bits, offset: u32 = 0 }

pub fn constant(value: u32) -> Term { Term { slot: zero_slot, mask: 0, offset: value } }

pub inline fn Term.apply(self, value: u32) -> u32 {
  (value.rotate_left(@rotation) & @mask) +% @offset
}

pub fn Term.as_constant(self) -> u32? {
  if @mask == 0 { @offset } else { none }
}

// Whether it's just a slot's value plus its offset.
pub fn Term.is_sum(self) -> Bool { @slot == zero_slot or (@rotation == 0 and @mask == all_bits) }

// Returns the bits that may be 1, given those that may be in its slot.
pub fn Term.possible_bits(self, in_slot: u32) -> u32 {
  if @mask == 0 or @offset == 0 { @apply(in_slot) } else { all_bits }
}

pub fn Term.plus(self, value: u32) -> Term { Term { ..self, offset: @offset +% value } }

// These return none if the result isn't a term, which is never so for one with no offset.
pub fn Term.masked(self, mask: u32) -> Term? {
  if @mask == 0 { return constant(@offset & mask) }
  if @offset != 0 { return none }
  if @mask & mask == 0 { constant(0) } else { Term { ..self, mask: @mask & mask } }
}

pub fn Term.shifted_left(self, distance: Rotation) -> Term {
  moved = @rotated(distance, @mask <<% distance)
  Term { ..moved, offset: @offset <<% distance }
}

pub fn Term.shifted_right(self, distance: Rotation) -> Term? {
  if @mask == 0 { return constant(@offset >> distance) }
  if @offset != 0 { return none }
  @rotated((32 - distance) % 32, @mask >> distance)
}

fn Term.rotated(self, distance: Rotation, mask: u32) -> Term {
  if mask == 0 { return constant(0) }
  Term { slot: @slot, rotation: (@rotation + distance) % 32, mask }
}
