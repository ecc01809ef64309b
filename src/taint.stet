// The labels of a byte that a running machine holds.
//
// A taint is either a LabelSet, with the same bits, or a union that's pending in pending.stet. So
// any set is a taint, but a taint is a set only if it isn't pending, which `as_set` tests.

import ../labels { LabelSet, end_in, pack, size_in }
import ./spans { Span }

// A pending union has minus its position in place of a size, which is below `labels.stored`.
//
// Equal taints have the same labels, but so may two that aren't equal, until they're settled.
pub type Taint { bits: u64 }

pub const clean: Taint = Taint { bits: 0 }

pub inline fn Taint.of(set: LabelSet) -> Taint { Taint { bits: set.bits } }

// The taint of `size` input bytes that end at `end`.
pub inline fn Taint.of_input(size: i32, end: u32) -> Taint { Taint { bits: pack(size, end) } }

// The pending union whose last delta is at this position, which is at least 2.
pub inline fn Taint.pending_at(position: Int, end: u32) -> Taint {
  Taint { bits: pack(i32(-position), end) }
}

pub inline fn Taint.is_pending(self) -> Bool { size_in(@bits) < labels.stored }
pub inline fn Taint.is_range(self) -> Bool { size_in(@bits) > 0 }

pub inline fn Taint.as_set(self) -> LabelSet? {
  if @is_pending() { none } else { @unchecked_set() }
}

// This is `as_set` for claims. No store knows what it returns for a pending union.
pub spec fn Taint.set(self) -> LabelSet { @unchecked_set() }

// It's safe to ask the result whether it's a range, and about that range, since a pending union
// doesn't look like one. It mustn't be given to a store.
inline fn Taint.unchecked_set(self) -> LabelSet { LabelSet { bits: @bits } }

// Where a pending union's last delta is. For any other taint, it's below 2.
pub inline fn Taint.position(self) -> Int { 0 - Int(size_in(@bits)) }

// The end of a range. For a pending union it's that of its last range, or 0 if it can't be added
// to.
pub inline fn Taint.end(self) -> u32 { end_in(@bits) }

// These are for a taint that's a range.
pub inline fn Taint.size(self) -> i32 { size_in(@bits) }
pub inline fn Taint.start(self) -> Int { @unchecked_set().start() }
pub inline fn Taint.span(self) -> Span { @unchecked_set().span() }

// Whether it's a range that has this label.
pub spec fn Taint.in_range(self, label: Int) -> Bool { @set().in_range(label) }

// Returns the union of two taints if both are ranges and so is it.
pub inline fn Taint.joined_range(self, other: Taint) -> Taint? {
  Taint.of(try labels.joined_range(@unchecked_set(), other.unchecked_set()))
}

pub inline fn Taint.hash_with(self, other: Taint) -> u8 {
  u8(((@bits +% other.bits.rotate_left(17)) *% 0x9e37_79b9_7f4a_7c15) >> 56)
}
