// Sets whose gaps are all near their end.
//
// A hash takes its input a block at a time, and its values have such sets until it has mixed the
// whole block in. Their unions take a few operations on words, and show when the last gap closes.

import ./spans { Span }

// This leaves room for the 193 labels from the first gap on, or more.
const word_count = 4

// No label is this far past the first gap.
pub const reach = 64 * word_count

// The labels from `start` up to `gap`, and those whose bits are set. The bits begin at the last
// multiple of 64 that isn't past `gap`.
pub type Ragged { start: u32, gap: u32, end: u32, bits: [u64; word_count] = [0; word_count] }
  claim @start < @gap <= @end and fits(@gap, @end)
  claim every label: Int {
    if is_set(@bits, @gap, label) { @start <= label < @end }
  }

pub spec fn Ragged.has(self, label: Int) -> Bool {
  opaque
  @start <= label < @gap or is_set(@bits, @gap, label)
}

spec fn is_set(bits: [u64; word_count], gap: u32, label: Int) -> Bool {
  at = label / 64 - gap / 64
  label >= 0 and 0 <= at < word_count and has_bit(bits[at], label % 64)
}

inline fn fits(gap: u32, end: u32) -> Bool { end <= 64 * (Int(gap) / 64 + word_count) }

// These return the bits of the 64 labels from 64 times `index` on.
inline fn word_of(bits: [u64; word_count], gap: u32, index: Size) -> u64 {
  bits.get(index - gap / 64) else 0
}

inline fn word_between(start: u32, end: u32, index: Size) -> u64 {
  claim every bit in 0..64 { has_bit(result, bit) == (start <= 64 * index + bit < end) }

  lowest_bits(end - 64 * index) & ~lowest_bits(start - 64 * index)
}

inline fn lowest_bits(count: Int) -> u64 {
  claim every bit in 0..64 { has_bit(result, bit) == (bit < count) }

  if count <= 0 { 0 } else if count >= 64 { u64.max_value() } else { (u64(1) << count) - 1 }
}

pub inline fn of_span(span: Span) -> Ragged {
  require span.start < span.end
  claim every label: Int { result.has(label) == (span.start <= label < span.end) }

  Ragged { start: span.start, gap: span.end, end: span.end }
}

// Returns none if a gap may be too far from the end.
pub inline fn union(a: Ragged, b: Ragged) -> Ragged? {
  claim if result is some(both) {
    every label: Int { both.has(label) == (a.has(label) or b.has(label)) }
  }

  (early_gap, late_start, late_gap) = if a.start <= b.start {
    (a.gap, b.start, b.gap)
  } else {
    (b.gap, a.start, a.gap)
  }

  gap = if late_start <= early_gap { max(early_gap, late_gap) } else { early_gap }
  end = max(a.end, b.end)
  if not fits(gap, end) { return none }

  var bits = [u64(0); word_count]
  for at in 0..word_count {
    index = gap / 64 + at
    bits[at] = word_of(a.bits, a.gap, index)
      | word_of(b.bits, b.gap, index)
      | word_between(late_start, late_gap, index)
  }

  Ragged { start: min(a.start, b.start), gap, end, bits }
}

// Adds a span, and returns false if it comes before the start, or too far after the gap. It's
// quicker than a union.
pub inline fn Ragged.add(edit self, span: Span) -> Bool {
  claim if result {
    every label: Int {
      @has(label) == ((old self).has(label) or span.start <= label < span.end)
    }
  }

  if not @start <= span.start < span.end or not fits(@gap, span.end) { return false }
  @end = max(@end, span.end)
  for index in Int(max(span.start, @gap)) / 64..Int(span.end - 1) / 64 + 1 {
    @bits[index - @gap / 64] |= word_between(span.start, span.end, index)
  }

  true
}

// Returns its labels, if it has no gaps after all.
pub inline fn Ragged.as_span(self) -> Span? {
  claim if result is some(span) {
    span.start < span.end and every label: Int { @has(label) == (span.start <= label < span.end) }
  }

  for at, word in @bits {
    if word_between(@gap, @end, @gap / 64 + at) & ~word != 0 { return none }
  }

  Span { start: @start, end: @end }
}
