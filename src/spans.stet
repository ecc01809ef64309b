// Ranges of labels in the form that they're stored in, and a way to put many of them in order.

part proofs/spans

// The labels from start up to end, which isn't included.
pub data Span { start: u32, end: u32 }

pub spec fn has(spans: [Span], label: Int) -> Bool {
  any at in 0..spans.size { spans[at].start <= label < spans[at].end }
}

pub spec fn none_is_empty(spans: [Span]) -> Bool {
  every at in 0..spans.size { spans[at].start < spans[at].end }
}

// Whether the spans are in order, and none is empty or touches another.
pub spec fn is_tidy(spans: [Span]) -> Bool {
  none_is_empty(spans) and every later in 0..spans.size {
    every earlier in 0..later { spans[earlier].end < spans[later].start }
  }
}

pub fn check_tidy(spans: [Span]) -> Bool {
  claim result == is_tidy(spans)

  for at, span in spans {
    if span.start >= span.end or (at > 0 and spans[at - 1].end >= span.start) { return false }
  }

  true
}

// The part of some ordered spans that lies from start up to end. The first and last spans may reach
// outside it, which lets a long list be cut in two without a copy.
pub data Window { spans: [Span], start: u32 = 0, end: u32 = u32.max_value() }

pub spec fn Window.has(self, label: Int) -> Bool { @start <= label < @end and has(@spans, label) }

// Whether its spans are tidy, and each has a label inside it.
pub spec fn Window.is_tidy(self) -> Bool {
  is_tidy(@spans)
    and every at in 0..@spans.size { max(@spans[at].start, @start) < min(@spans[at].end, @end) }
}

pub fn Window.first(self) -> u32 {
  claim if @is_tidy() {
    @has(result) and every label: Int {
      if @has(label) { result <= label }
    }
  }

  max(@spans[0].start, @start)
}

pub fn Window.last(self) -> u32 {
  claim if @is_tidy() {
    @has(result) and every label: Int {
      if @has(label) { label <= result }
    }
  }

  min(@spans[@spans.size - 1].end, @end) - 1
}

pub fn Window.covers(self, first: u32, last: u32) -> Bool {
  claim if result {
    every label: Int {
      if first <= label <= last { @has(label) }
    }
  }

  @spans.size == 1 and @first() <= first and last <= @last()
}

// Whether some tidy spans have all of its labels.
pub fn Window.is_within(self, others: [Span]) -> Bool {
  claim if result {
    every label: Int {
      if @has(label) { has(others, label) }
    }
  }

  @spans.all(span => {
    part = @clip(span)
    others.get(others.partition_point(other => other.end < part.end)) is some(around)
      and around.start <= part.start
      and part.end <= around.end
  })
}

pub fn Window.clip(self, span: Span) -> Span {
  Span { start: max(span.start, @start), end: min(span.end, @end) }
}

pub fn Window.below(self, middle: u32) -> Window {
  claim if @is_tidy() and @start < middle <= @end {
    result.is_tidy() and every label: Int { result.has(label) == (@has(label) and label < middle) }
  }

  Window {
    ..self,
    spans: @spans[..@spans.partition_point(span => span.start < middle)],
    end: middle,
  }
}

pub fn Window.from(self, middle: u32) -> Window {
  claim if @is_tidy() and @start <= middle < @end {
    result.is_tidy() and every label: Int { result.has(label) == (@has(label) and label >= middle) }
  }

  Window {
    ..self,
    spans: @spans[@spans.partition_point(span => span.end <= middle)..],
    start: middle,
  }
}

// Its spans without what lies outside it.
pub spec fn Window.clipped(self) -> [Span] {
  opaque

  claim result.size == @spans.size
  claim every at in 0..result.size { result[at] == @clip(@spans[at]) }
  claim if @is_tidy() {
    is_tidy(result) and every label: Int { has(result, label) == @has(label) }
  }

  @spans.map(span => @clip(span))
}

pub fn Window.append_to(self, edit out: List<Span>) {
  claim if @is_tidy() { out == old out + @clipped() }

  if @spans.is_empty() { return }
  at = out.size
  out.extend(@spans)
  out[at].start = @first()
  out[out.size - 1].end = @last() + 1
}

pub fn Window.listed(self) -> List<Span> {
  claim if @is_tidy() { result == @clipped() }

  var listed = List<Span>()
  @append_to(edit listed)
  listed
}

pub spec fn all_precede(low: [Span], high: [Span]) -> Bool {
  every a: Int {
    every b: Int {
      if has(low, a) and has(high, b) { a < b }
    }
  }
}

// Adds spans that come after all those that are there, and may touch the last.
pub fn chain(edit low: List<Span>, high: [Span]) {
  claim if is_tidy(old low) and is_tidy(high) and all_precede(old low, high) {
    is_tidy(low)
      and every label: Int { has(low, label) == (has(old low, label) or has(high, label)) }
  }

  if edit low.last() is some(last) and high.first() is some(first) and last.end == first.start {
    last.end = first.end
    low.extend(high[1..])
  } else {
    low.extend(high)
  }

  // `chained` has the claim already, for spans whose ends are in order.
  prove low == chained(old low, high)
  prove if is_tidy(old low) and (old low).last() is some(last) { has(old low, last.end - 1) }
  prove if is_tidy(high) and high.first() is some(first) { has(high, first.start) }
}

// Collects spans that come in any order, and may overlap. Sorting them takes much longer than
// marking their bits, so it's only for those that are long or far apart.
pub type Collector { base: u32, bits: List<u64>, unmarked: List<Span> }

spec fn is_marked(bits: [u64], at: Int) -> Bool {
  0 <= at < 64 * bits.size and has_bit(bits[at / 64], at % 64)
}

pub spec fn Collector.has(self, label: Int) -> Bool {
  has(@unmarked, label) or is_marked(@bits, label - @base)
}

// Whether it was made for these bounds, and all that it has been given was inside them.
pub spec fn Collector.is_for(self, bounds: Span) -> Bool {
  @base == bounds.start
    and none_is_empty(@unmarked)
    and (@bits.is_empty() or bounds.end - @base < 64 * @bits.size)
    and not is_marked(@bits, 64 * @bits.size - 1)
}

// Makes a collector for about `count` spans, which all lie inside `bounds`.
pub fn Collector.new(bounds: Span, count: Size) -> Collector {
  claim result.is_for(bounds) and every label: Int { not result.has(label) }

  words = Int(bounds.end - bounds.start) / 64 + 2
  is_dense = count > 16 and words <= 2 * count
  var unmarked = List<Span>()
  if not is_dense { unmarked.reserve_exact(count) }
  Collector { base: bounds.start, bits: List.filled(if is_dense { words } else { 0 }, 0), unmarked }
}

pub inline fn Collector.add(edit self, span: Span) {
  claim every bounds: Span {
    if (old self).is_for(bounds) and bounds.start <= span.start < span.end <= bounds.end {
      @is_for(bounds)
    }
  }

  claim if none_is_empty(old @unmarked) and span.start < span.end {
    none_is_empty(@unmarked) and every label: Int {
      @has(label) == ((old self).has(label) or span.start <= label < span.end)
    }
  }

  size = span.end - span.start
  if @bits.is_empty() or size >= 64 { return @keep_unmarked(span) }

  mark(edit @bits, span.start - @base, size)
}

pub inline fn Collector.add_all(edit self, window: Window) {
  spec is_sound = window.is_tidy() and none_is_empty(old @unmarked)
  claim every bounds: Span {
    if window.is_tidy()
        and (old self).is_for(bounds)
        and (every label: Int {
          if window.has(label) { bounds.start <= label < bounds.end }
        }) {
      @is_for(bounds)
    }
  }

  claim if is_sound {
    every label: Int { @has(label) == ((old self).has(label) or window.has(label)) }
  }

  for done, span in window.spans {
    invariant if is_sound {
      none_is_empty(@unmarked) and every label: Int {
        @has(label) == ((old self).has(label) or has(window.clipped()[..done], label))
      }
    }

    prove if window.is_tidy() {
      window.has(window.clip(span).start) and window.has(window.clip(span).end - 1)
    }

    @add(window.clip(span))
  }
}

inline fn mark(edit bits: [u64], at: u32, size: u32) {
  proved require size < 64
  claim every other: Int {
    is_marked(bits, other) == (is_marked(old bits, other) or at <= other < at + size)
  }

  ones = (u64(1) << size) - 1
  bits[at / 64] |= ones <<% (at % 64)
  proof marks_low_word((old bits)[at / 64], at % 64, size)
  if size > 1 and at % 64 + size > 64 { bits[at / 64 + 1] |= ones >> (64 - at % 64) }
}

inline fn Collector.keep_unmarked(edit self, span: Span) {
  claim @base == old @base and @bits == old @bits
  claim if none_is_empty(old @unmarked) and span.start < span.end {
    none_is_empty(@unmarked) and every label: Int {
      has(@unmarked, label) == (has(old @unmarked, label) or span.start <= label < span.end)
    }
  }

  if edit @unmarked.last() is some(last) and last.end == span.start {
    last.end = span.end
  } else {
    @unmarked.push(span)
  }
}

// Returns the labels that were added, in order, as spans that don't touch.
pub fn Collector.finish(take self) -> List<Span> {
  claim if any bounds: Span { (old self).is_for(bounds) } {
    is_tidy(result) and every label: Int { has(result, label) == (old self).has(label) }
  }

  var spans = take @unmarked
  is_ordered = spans.is_empty()
  add_runs(@bits, @base, edit spans)
  if not is_ordered { put_in_order(edit spans) }
  spans
}

// Adds a span for each run of set bits. The last bit has to be clear.
fn add_runs(bits: [u64], base: u32, edit spans: List<Span>) {
  claim (old spans).is_prefix_of(spans) and is_tidy(spans[old spans.size..])
  claim if not is_marked(bits, 64 * bits.size - 1) {
    every label: Int {
      has(spans, label) == (has(old spans, label) or is_marked(bits, label - base))
    }
  }

  var start: u32 = 0, inside: u64 = 0
  spec var runs: [Span] = []
  for index, word in bits {
    invariant inside == if is_marked(bits, 64 * index - 1) { 1 } else { 0 }
    invariant spans == old spans + runs

    // These are the bits that differ from the one before.
    var edges = word ^ ((word <<% 1) | inside)
    spec all_edges = edges
    spec var done = 0
    prove every at in 64 * index..64 * index + 64 {
      has_bit(all_edges, at - 64 * index) == (is_marked(bits, at) != is_marked(bits, at - 1))
    }

    while edges != 0 {
      invariant 0 <= done <= 64
      invariant every bit in 0..64 {
        has_bit(edges, bit) == (bit >= done and has_bit(all_edges, bit))
      }

      invariant inside == if is_marked(bits, 64 * index + done - 1) { 1 } else { 0 }
      invariant are_runs(bits, base, 64 * index + done, runs, start)

      spec edge = Int(edges.trailing_zeros())
      proof lowest_bit(edges)
      proof runs_go_on(bits, base, 64 * index + done, 64 * index + edge, runs, start)
      at = u32(Int(base) + index * 64 + edges.trailing_zeros())
      if inside == 0 {
        proof run_starts(bits, base, 64 * index + edge, runs, start, at)
        start = at
      } else {
        spans.push(Span { start, end: at })
        spec runs = runs + [Span { start, end: at }]
      }

      inside ^= 1
      edges &= edges - 1
      spec done = edge + 1
    }

    proof runs_go_on(bits, base, 64 * index + done, 64 * index + 64, runs, start)
  }
}

// Sorts spans, and joins those that touch.
pub fn put_in_order(edit spans: List<Span>) {
  claim if none_is_empty(old spans) {
    is_tidy(spans) and every label: Int { has(spans, label) == has(old spans, label) }
  }

  if not spans.is_sorted_by(span => span.start) { spans.sort_by_int(span => span.start) }
  spec sorted = spans

  prove every label: Int { has(sorted, label) == has(old spans, label) }
  prove if none_is_empty(old spans) { none_is_empty(sorted) }
  var kept = 0
  for at in 1..spans.size {
    invariant every later in at..spans.size {
      spans[later] == sorted[later] and spans[kept].start <= sorted[later].start
    }

    invariant if none_is_empty(sorted) and at <= spans.size { is_tidy(spans[..kept + 1]) }
    invariant if at <= spans.size {
      every label: Int { has(spans[..kept + 1], label) == has(sorted[..at], label) }
    }

    span = spans[at]
    if span.start <= spans[kept].end {
      spans[kept].end = max(spans[kept].end, span.end)
    } else {
      kept += 1
      spans[kept] = span
    }
  }

  spans.truncate(kept + 1)
}
