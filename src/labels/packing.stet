// How a LabelSet is packed in 64 bits. Only this file and src/taint.stet know that.
//
// The high half is a signed size. If that's positive, the set is a range, and the low half is its
// end. If it's `stored`, the low half is an entry's id. The empty set is all zeros, and the sizes
// below `stored` are left for a Taint's use.

part of labels

internal const stored: i32 = -1

internal inline fn pack(size: i32, end: u32) -> u64 {
  claim size_in(result) == size and end_in(result) == end

  (u64(u32.wrap(size)) << 32) | u64(end)
}

internal inline fn size_in(bits: u64) -> i32 { i32.wrap(bits >> 32) }
internal inline fn end_in(bits: u64) -> u32 { u32.wrap(bits) }

// The `size` labels that come just before `end`.
internal inline fn LabelSet.of_range(size: i32, end: u32) -> LabelSet {
  LabelSet { bits: pack(size, end) }
}

inline fn LabelSet.of_id(id: Id) -> LabelSet { LabelSet { bits: pack(stored, id) } }

// Returns the labels from first to last, unless they're too many to do without an entry.
internal fn as_range(first: u32, last: u32) -> LabelSet? {
  LabelSet.of_range(try i32.of(Int(last) - first + 1), last + 1)
}

// A set is one of these two, unless it's empty.
internal inline fn LabelSet.is_range(self) -> Bool { size_in(@bits) > 0 }
inline fn LabelSet.is_stored(self) -> Bool { size_in(@bits) == stored }

// This is for a set that's stored.
inline fn LabelSet.id(self) -> u32 { end_in(@bits) }

// These are for a set that's a range.
internal inline fn LabelSet.size(self) -> i32 { size_in(@bits) }
internal inline fn LabelSet.start(self) -> Int { Int(@end()) - @size() }
internal inline fn LabelSet.end(self) -> u32 { end_in(@bits) }
inline fn LabelSet.range(self) -> Range { Range { start: @start(), end: @end() } }

internal inline fn LabelSet.span(self) -> Span {
  claim if @is_range() {
    every label: Int { (result.start <= label < result.end) == @in_range(label) }
  }

  Span { start: @end() - u32(@size()), end: @end() }
}

// Whether it's a range that has this label.
internal spec fn LabelSet.in_range(self, label: Int) -> Bool { @start() <= label < @end() }

// Returns a range that's this much further on. Its end has to stay within 32 bits.
internal inline fn LabelSet.moved_on(self, distance: Size) -> LabelSet {
  LabelSet { bits: @bits + u64(distance) }
}

// Returns the union of two sets if both are ranges and so is it, which needs no store.
internal inline fn joined_range(a: LabelSet, b: LabelSet) -> LabelSet? {
  spec first = min(a.start(), b.start())
  spec after = max(a.end(), b.end())

  claim if result is some(both) {
    every label: Int {
      both.in_range(label) == (a.in_range(label) or b.in_range(label))
    }
  }

  claim if result is some(both) { both.size() == after - first and both.end() == after }

  // It never leaves a short enough range to the store, where it would have a second form.
  claim (result is not none)
    == (a.is_range()
      and b.is_range()
      and a.start() <= b.end()
      and b.start() <= a.end()
      and after - first <= i32.max_value())

  if not a.is_range() or not b.is_range() { return none }
  end = max(a.end(), b.end())
  size = Int(end) - min(a.start(), b.start())
  if size > Int(a.size()) + b.size() { return none }
  LabelSet.of_range(try i32.of(size), end)
}

// Puts two sets in the same order, whichever is given first.
fn union_key(a: LabelSet, b: LabelSet) -> (LabelSet, LabelSet) {
  if a.bits <= b.bits { (a, b) } else { (b, a) }
}
