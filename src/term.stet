// Values that haven't been calculated yet.
//
// Shifts, masks and added constants mostly just prepare an operand for some other instruction. So
// compiled code doesn't run them by themselves, but gives that instruction a term.

import ./program

// A position in the engine's values, or in its taints.
pub type Slot = u8
pub type Values = [u32; 256]

// The value in this slot is always 0. A register's own slot has the same number as it does.
pub const zero_slot: Slot = program.zero

const all_bits = u32.max_value()

pub type Rotation = u8 where it < 32

// A slot's value, rotated left, masked, and then added to. It's a constant if the mask is 0.
pub data Term { slot: Slot, rotation: Rotation = 0, mask: u32 = all_bits, offset: u32 = 0 }

pub fn constant(value: u32) -> Term { Term { slot: zero_slot, mask: 0, offset: value } }

pub inline fn Term.apply(self, value: u32) -> u32 {
  (value.rotate_left(@rotation) & @mask) +% @offset
}

// What a term comes to when the slots have these values.
pub spec fn Term.value(self, values: Values) -> u32 { @apply(values[@slot]) }

pub fn Term.as_constant(self) -> u32? {
  claim if result is some(known) {
    every values: Values { @value(values) == known }
  }

  if @mask == 0 { @offset } else { none }
}

// Whether it's just a slot's value plus its offset.
pub fn Term.is_sum(self) -> Bool { @slot == zero_slot or (@rotation == 0 and @mask == all_bits) }

// Returns the bits that may be 1, given those that may be in its slot.
pub fn Term.possible_bits(self, in_slot: u32) -> u32 {
  claim every value: u32 {
    if value & ~in_slot == 0 { @apply(value) & ~result == 0 }
  } by {
    rotation_keeps_subsets(value, in_slot, @rotation, @mask)
  }

  if @mask == 0 or @offset == 0 { @apply(in_slot) } else { all_bits }
}

pub fn Term.plus(self, value: u32) -> Term {
  claim every values: Values { result.value(values) == @value(values) +% value }

  Term { ..self, offset: @offset +% value }
}

// These return none if the result isn't a term, which is never so for one with no offset.
pub fn Term.masked(self, mask: u32) -> Term? {
  claim (result is none) == (@mask != 0 and @offset != 0)
  claim if result is some(folded) {
    every values: Values { folded.value(values) == @value(values) & mask }
  } by {
    masks_combine(values[@slot].rotate_left(@rotation), @mask, mask)
  }

  if @mask == 0 { return constant(@offset & mask) }
  if @offset != 0 { return none }
  if @mask & mask == 0 { constant(0) } else { Term { ..self, mask: @mask & mask } }
}

pub fn Term.shifted_left(self, distance: Rotation) -> Term {
  claim every values: Values { result.value(values) == @value(values) <<% distance } by {
    left_shift_folds(values[@slot], @rotation, @mask, distance)
    left_shift_distributes(values[@slot].rotate_left(@rotation) & @mask, @offset, distance)
  }

  moved = @rotated(distance, @mask <<% distance)
  Term { ..moved, offset: @offset <<% distance }
}

pub fn Term.shifted_right(self, distance: Rotation) -> Term? {
  claim (result is none) == (@mask != 0 and @offset != 0)
  claim if result is some(folded) {
    every values: Values { folded.value(values) == @value(values) >> distance }
  } by {
    right_shift_folds(values[@slot], @rotation, @mask, distance)
  }

  if @mask == 0 { return constant(@offset >> distance) }
  if @offset != 0 { return none }
  @rotated((32 - distance) % 32, @mask >> distance)
}

fn Term.rotated(self, distance: Rotation, mask: u32) -> Term {
  if mask == 0 { return constant(0) }
  Term { slot: @slot, rotation: (@rotation + distance) % 32, mask }
}

proof fn rotation_keeps_subsets(part: u32, whole: u32, rotation: Rotation, mask: u32) {
  claim if part & ~whole == 0 {
    part.rotate_left(rotation) & mask & ~(whole.rotate_left(rotation) & mask) == 0
  } by {
    rotation_distributes(part, whole, rotation)
    masks_keep_subsets(part.rotate_left(rotation), whole.rotate_left(rotation), mask)
  }
}

proof fn rotation_distributes(a: u32, b: u32, rotation: Rotation) {
  claim (a & ~b).rotate_left(rotation) == a.rotate_left(rotation) & ~b.rotate_left(rotation) by bits
}

proof fn masks_keep_subsets(part: u32, whole: u32, mask: u32) {
  claim if part & ~whole == 0 { part & mask & ~(whole & mask) == 0 } by bits
}

proof fn masks_combine(value: u32, a: u32, b: u32) {
  claim value & a & b == value & (a & b) by bits
}

proof fn left_shift_folds(value: u32, rotation: Rotation, mask: u32, distance: Rotation) {
  claim (value.rotate_left(rotation) & mask) <<% distance
    == value.rotate_left((rotation + distance) % 32) & (mask <<% distance) by bits
}

proof fn left_shift_distributes(a: u32, b: u32, distance: Rotation) {
  claim (a +% b) <<% distance == (a <<% distance) +% (b <<% distance)
}

proof fn right_shift_folds(value: u32, rotation: Rotation, mask: u32, distance: Rotation) {
  claim (value.rotate_left(rotation) & mask) >> distance
    == value.rotate_left((rotation + (32 - distance) % 32) % 32) & (mask >> distance) by bits
}
