// Lemmas about spans, and about the bits that a Collector marks them in.

part of spans

pub proof fn has_joined(a: [Span], b: [Span]) {
  claim every label: Int { has(a + b, label) == (has(a, label) or has(b, label)) }
}

proof fn marks_low_word(word: u64, at: u32, size: u32) {
  require at < 64, size < 64
  claim every bit in 0..64 {
    has_bit(word | (u64((u64(1) << size) - 1) <<% at), bit)
      == (has_bit(word, bit) or at <= bit < at + size)
  } by bits
}

proof fn marks_high_word(word: u64, at: u32, size: u32) {
  require 0 < at < 64, size < 64
  claim every bit in 0..64 {
    has_bit(word | (u64((u64(1) << size) - 1) >> (64 - at)), bit)
      == (has_bit(word, bit) or bit < at + size - 64)
  } by bits
}

proof fn edges_differ(word: u64, inside: u64) {
  require inside <= 1
  claim every bit in 0..64 {
    has_bit(word ^ ((word <<% 1) | inside), bit)
      == (has_bit(word, bit) != if bit == 0 { inside == 1 } else { has_bit(word, bit - 1) })
  } by bits
}

proof fn lowest_bit(word: u64) {
  require word != 0
  claim has_bit(word, word.trailing_zeros())
  claim every bit in 0..64 {
    if has_bit(word, bit) { word.trailing_zeros() <= bit }
  }

  claim every bit in 0..64 {
    has_bit(word & (word - 1), bit) == (has_bit(word, bit) and bit != word.trailing_zeros())
  }
}

// Whether these are the runs among the first `count` bits, apart from one that's still going on,
// which began at `start`.
spec fn are_runs(bits: [u64], base: u32, count: Int, runs: [Span], start: u32) -> Bool {
  opaque
  open = if is_marked(bits, count - 1) { start } else { base + count }
  is_tidy(runs)
    and (if is_marked(bits, count - 1) { start < base + count })
    and (every at in 0..runs.size { runs[at].end < open })
    and every label: Int {
      (label < base + count and is_marked(bits, label - base))
        == (has(runs, label) or open <= label < base + count)
    }
}

proof fn runs_go_on(bits: [u64], base: u32, from: Int, to: Int, runs: [Span], start: u32) {
  require 0 <= from <= to, are_runs(bits, base, from, runs, start)
  require every at in from..to { is_marked(bits, at) == is_marked(bits, at - 1) }
  claim are_runs(bits, base, to, runs, start)
  claim is_marked(bits, to - 1) == is_marked(bits, from - 1)
  decreases to - from

  if from < to { runs_go_on(bits, base, from, to - 1, runs, start) }
}

proof fn run_starts(bits: [u64], base: u32, count: Int, runs: [Span], start: u32, at: u32) {
  require are_runs(bits, base, count, runs, start), at == base + count
  require is_marked(bits, count), not is_marked(bits, count - 1)
  claim are_runs(bits, base, count + 1, runs, at)
}

proof fn run_ends(bits: [u64], base: u32, count: Int, runs: [Span], start: u32, at: u32) {
  require are_runs(bits, base, count, runs, start), at == base + count
  require not is_marked(bits, count), is_marked(bits, count - 1)
  claim are_runs(bits, base, count + 1, runs + [Span { start, end: at }], start)

  has_joined(runs, [Span { start, end: at }])
}
