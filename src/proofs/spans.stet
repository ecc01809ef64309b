// Lemmas about spans, and about the bits that a Collector marks them in.

part of spans

pub proof fn has_joined(a: [Span], b: [Span]) {
  claim every label: Int { has(a + b, label) == (has(a, label) or has(b, label)) }
}

proof fn marks_low_word(word: u64, at: u32, size: u32) {
  require at < 64, size < 64
  claim every bit in 0..64 {
    has_bit(word | (u64((u64(1) << size) - 1) <<% at), bit)
      == (has_bit(word, bit) or at <= bit < at + size)
  } by bits
}

proof fn lowest_bit(word: u64) {
  require word != 0
  claim has_bit(word, word.trailing_zeros())
  claim every bit in 0..64 {
    if has_bit(word, bit) { word.trailing_zeros() <= bit }
  }

  claim every bit in 0..64 {
    has_bit(word & (word - 1), bit) == (has_bit(word, bit) and bit != word.trailing_zeros())
  }
}

// Whether these are the runs among the first `count` bits, apart from one that's still going on,
// which began at `start`.
spec fn are_runs(bits: [u64], base: u32, count: Int, runs: [Span], start: u32) -> Bool {
  opaque
  open = if is_marked(bits, count - 1) { start } else { base + count }
  is_tidy(runs)
    and (if is_marked(bits, count - 1) { start < base + count })
    and (every at in 0..runs.size { runs[at].end < open })
    and every label: Int {
      (label < base + count and is_marked(bits, label - base))
        == (has(runs, label) or open <= label < base + count)
    }
}

proof fn runs_go_on(bits: [u64], base: u32, from: Int, to: Int, runs: [Span], start: u32) {
  require 0 <= from <= to, are_runs(bits, base, from, runs, start)
  require every at in from..to { is_marked(bits, at) == is_marked(bits, at - 1) }
  claim are_runs(bits, base, to, runs, start)
  claim is_marked(bits, to - 1) == is_marked(bits, from - 1)
  decreases to - from

  if from < to { runs_go_on(bits, base, from, to - 1, runs, start) }
}

proof fn run_starts(bits: [u64], base: u32, count: Int, runs: [Span], start: u32, at: u32) {
  require are_runs(bits, base, count, runs, start), at == base + count
  require is_marked(bits, count), not is_marked(bits, count - 1)
  claim are_runs(bits, base, count + 1, runs, at)
}

// Returns the spans of two sets, the second of which comes after the first, and may touch it.
pub spec fn chained(low: [Span], high: [Span]) -> [Span] {
  opaque

  claim if is_tidy(low)
      and is_tidy(high)
      and low.last() is some(a)
      and high.first() is some(b)
      and a.end <= b.start {
    is_tidy(result)
      and result.size == low.size + high.size - (if a.end == b.start { 1 } else { 0 })
      and every label: Int { has(result, label) == (has(low, label) or has(high, label)) }
  }

  proof has_joined(low, high)

  if low.last() is some(a) and high.first() is some(b) and a.end == b.start {
    (before, middle, after) =
      (low[..low.size - 1], [Span { start: a.start, end: b.end }], high[1..])
    proof has_joined(before, [a])
    proof has_joined([b], after)
    proof has_joined(before, middle)
    proof has_joined(before + middle, after)
    return before + middle + after
  }

  low + high
}

// A set can be written as tidy spans in only one way.
pub proof fn tidy_is_unique(a: [Span], b: [Span]) {
  require is_tidy(a), is_tidy(b), every label: Int { has(a, label) == has(b, label) }
  claim a == b
  decreases a.size

  if a.last() is some(x) {
    prove has(a, x.start) and has(a, x.end - 1) and not has(a, x.start - 1)
  }

  if b.last() is some(y) {
    prove has(b, y.start) and has(b, y.end - 1) and not has(b, y.start - 1)
  }

  if a.last() is some(x) and b.last() is some(y) {
    tidy_is_unique(a[..a.size - 1], b[..b.size - 1])
  }
}
