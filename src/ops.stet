// The operations that compiled code is made of.
//
// They work on slots. Each register has a slot for its value and one for each of its lanes, which
// hold it between traces. Inside a trace those are only read, and each result gets a new slot.

part meaning

import ../labels { LabelSet }
import ./program
import ./term { Slot, Term, Values }
import ./words { Lane, Shift }

pub const slot_count = 256

// A trace starts with this much of the input in consecutive slots, so a `read` needs no op.
pub const window_size = 16
pub const window_slot = 32

// The taint in this slot is always clean. It's a lane of the register that's always 0.
pub const clean_slot: Slot = 4 * program.zero

// The slot that holds one of a register's taints between traces.
pub inline fn lane_slot(register: Int, lane: Int) -> Slot { Slot(4 * register + lane) }

// The most instructions that one trace stands for.
pub const max_trace_steps = 128

// A slot's value plus an offset, which is quicker than a whole term.
pub data Sum { slot: Slot, offset: u32 = 0 }

// Some bytes in a row of the window, with the labels that they'd have if it began at offset 0.
pub data InWindow { range: LabelSet }

InWindow is Shown {
  fn text(self) -> Text { "{@range.start()}..{@range.end()}" }
}

// `at` is always the position of the instruction that a fault is reported for.
pub data Binary { target: Slot, left: Sum, right: Term }
pub data Chained { target: Slot, right: Term }
pub data Division { target: Slot, left: Sum, right: Sum, at: u32 }
pub data ByConstant { target: Slot, left: Term, divisor: u32, reciprocal: u64 }
pub data Load { target: Slot, taint: Slot = clean_slot, address: Term, at: u32 }
pub data LoadLanes { first: Slot, width: u8, address: Term }
pub data Store { taint: Slot, address: Term, value: Sum, at: u32 }
pub data StoreLane { taint: Slot, address: Term }
pub data CopyTaint { target: Slot, source: Slot }
pub data InputTaint { target: Slot, input: InWindow }
pub data Union { target: Slot, left: Slot, right: Slot }
pub data AddInput { target: Slot, left: Slot, input: InWindow }
pub data Mask { target: Slot, kept: Slot, of_mask: Slot, deciding: u8, lane: Lane, mask: Term }
pub data ShiftLanes { first: Slot, shift: Shift, lanes: [Slot; 4], distance: Term }
pub data Write { taint: Slot, value: Sum, at: u32 }
pub data WriteInput { value: Sum, input: InWindow }

// A branch goes to the op at `to`. This one does if its value is at most `limit`.
pub data Within { value: Sum, limit: u32, to: u32 = 0 }
pub data Comparison { left: Sum, right: Sum, to: u32 = 0 }
pub data Always { to: u32 = 0 }

// These are for joined ops. `target` is that of the union, and `end` is that of the byte in the
// window.
pub data WriteFromTable { load: Load, input: InWindow }
pub data IndexedLoad { load: Load, index: Slot, target: Slot }
pub data WriteAndTest { tested: Sum, limit: u32, input: InWindow }
pub data Count { load: Load, amount: u32, end: u8, target: Slot }

// Ends a trace, which has come this many steps and reads, and goes to the first op of an entry's.
pub data Jump { entry: u32, steps: u8, reads: u8, to: u32 = 0 }

pub type Op =
  // These calculate a value.
  | set(Chained)
  | add(Binary)
  | sub(Binary)
  | mul(Binary)
  | bit_and(Binary)
  | bit_or(Binary)
  | bit_xor(Binary)
  | shl(Binary)
  | shr(Binary)
  | sar(Binary)
  | div(Division)
  | rem(Division)
  | div_by_constant(ByConstant)
  | rem_by_constant(ByConstant)
  | load8(Load)
  | load16(Load)
  | load32(Load)

  // These also give `taint` the labels of all the bytes that they load.
  | load8_tainted(Load)
  | load32_tainted(Load)

  // These take the value that was calculated last, as the left operand or as the address's slot.
  // It's still in one of the processor's registers, so they needn't wait for its slot.
  | then_add(Chained)
  | then_mul(Chained)
  | then_and(Chained)
  | then_or(Chained)
  | then_xor(Chained)
  | then_load8(Load)
  | then_load32(Load)

  // These leave the memory's labels alone, which is right while it has none.
  | store8(Store)
  | store16(Store)
  | store32(Store)

  // These give `taint` to every byte that they store.
  | store8_tainted(Store)
  | store16_tainted(Store)
  | store32_tainted(Store)

  // These work on taints alone. An op before them has checked any address.
  | load_lanes(LoadLanes)
  | store_lane(StoreLane)
  | copy_taint(CopyTaint)
  | input_taint(InputTaint)
  | union(Union)
  | add_input(AddInput)
  | mask(Mask)
  | shift_lanes(ShiftLanes)

  | write(Write)
  | write_input(WriteInput)

  | if_within(Within)
  | if_equal(Comparison)
  | if_unequal(Comparison)
  | if_less(Comparison)
  | if_at_most(Comparison)
  | always(Always)

  // These stand for the ops that follow them too. fusing.stet says which.
  | write_from_table(WriteFromTable)
  | write_from_memory(Load)
  | load8_indexed(IndexedLoad)
  | write_and_test(WriteAndTest)
  | count(Count)

  // The first is for a trace that reads, and fills the window. The last is for one that may not
  // have been compiled yet.
  | jump_to_read(Jump)
  | jump(Jump)
  | arrive(Jump)

  // Stands for an exit from a trace, by its number, until it's first taken.
  | unlinked(u32)

// Dividing by a constant above 1 is done by multiplying.
pub fn by_constant(target: Slot, left: Term, divisor: u32) -> ByConstant {
  require divisor > 1

  ByConstant { target, left, divisor, reciprocal: u64.max_value() / divisor + 1 }
}

pub spec fn ByConstant.is_exact(self) -> Bool {
  @divisor > 1 and @reciprocal == u64.max_value() / @divisor + 1
}

pub inline fn ByConstant.quotient(self, value: u32) -> u32 {
  claim if @is_exact() { result == value / @divisor } by {
    reciprocal_is_exact(@divisor, @reciprocal, value)
  }

  u32.wrap(@reciprocal.mul_high(value))
}

pub inline fn ByConstant.remainder(self, value: u32) -> u32 {
  claim if @is_exact() { result == value % @divisor } by {
    reciprocal_is_exact(@divisor, @reciprocal, value)
  }

  u32.wrap((@reciprocal *% u64(value)).mul_high(@divisor))
}

// The reciprocal is rounded up by so little that the error never reaches the quotient.
proof fn reciprocal_is_exact(divisor: u32, reciprocal: u64, value: u32) {
  require divisor > 1, reciprocal == u64.max_value() / divisor + 1
  claim reciprocal * value / (1 << 64) == value / divisor
  claim reciprocal * value % (1 << 64) * divisor / (1 << 64) == value % divisor

  (quotient, remainder) = (value / divisor, value % divisor)
  error = reciprocal * divisor - (1 << 64)
  prove 0 <= error * value < 1 << 64
  fraction = reciprocal * value - quotient * (1 << 64)
  prove fraction * divisor == remainder * (1 << 64) + error * value
  prove reciprocal * value % (1 << 64) == fraction
}

pub fn Op.lead_to(edit self, to: u32) {
  match edit self {
    :if_within(branch) => branch.to = to
    :always(branch) => branch.to = to
    :if_equal(branch) | :if_unequal(branch) | :if_less(branch) | :if_at_most(branch) =>
      branch.to = to
    else => panic("only a branch leads to an exit")
  }
}

// The engine only stops at a joined op where it would have stopped at the first one.
pub fn Op.unfused(self) -> Op {
  match self {
    :write_from_table(op) => :load8(op.load)
    :write_from_memory(load) => :load8_tainted(load)
    :load8_indexed(op) => :load8_tainted(op.load)
    :count(op) => :load32_tainted(op.load)
    else => self
  }
}
