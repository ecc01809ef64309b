// Ranges of labels in the form that they're stored in, and a way to put many of them in order.

// The labels from start up to end, which isn't included.
pub data Span { start: u32, end: u32 }

// The part of some ordered spans that lies from start up to end. The first and last spans may reach
// outside it, which lets a long list be cut in two without a copy.
pub data Window { spans: [Span], start: u32 = 0, end: u32 = u32.max_value() }

pub fn Window.first(self) -> u32 { max(@spans[0].start, @start) }
pub fn Window.last(self) -> u32 { min(@spans[@spans.size - 1].end, @end) - 1 }

pub fn Window.covers(self, first: u32, last: u32) -> Bool {
  @spans.size == 1 and @first() <= first and last <= @last()
}

pub fn Window.clip(self, span: Span) -> Span {
  Span { start: max(span.start, @start), end: min(span.end, @end) }
}

pub fn Window.below(self, middle: u32) -> Window {
  Window {
    ..self,
    spans: @spans[..@spans.partition_point(span => span.start < middle)],
    end: middle,
  }
}

pub fn Window.from(self, middle: u32) -> Window {
  Window {
    ..self,
    spans: @spans[@spans.partition_point(span => span.end <= middle)..],
    start: middle,
  }
}

pub fn Window.append_to(self, edit out: List<Span>) {
  if @spans.is_empty() { return }
  at = out.size
  out.extend(@spans)
  out[at].start = @first()
  out[out.size - 1].end = @last() + 1
}

// Collects spans that come in any order, and may overlap. Sorting them takes much longer than
// marking their bits, so it's only for those that are long or far apart.
pub type Collector { base: u32, bits: List<u64>, listed: List<Span> }

// Makes a collector for about `count` spans, which all lie inside `bounds`.
pub fn Collector.new(bounds: Span, count: Size) -> Collector {
  words = Int(bounds.end - bounds.start) / 64 + 2
  is_dense = count > 16 and words <= 2 * count
  var listed = List<Span>()
  if not is_dense { listed.reserve_exact(count) }
  Collector { base: bounds.start, bits: List.filled(if is_dense { words } else { 0 }, 0), listed }
}

pub inline fn Collector.add(edit self, span: Span) {
  size = span.end - span.start
  if @bits.is_empty() or size >= 64 { return @list(span) }

  at = span.start - @base
  ones = (u64(1) << size) - 1
  @bits[at / 64] |= ones <<% (at % 64)
  if size > 1 and at % 64 + size > 64 { @bits[at / 64 + 1] |= ones >> (64 - at % 64) }
}

inline fn Collector.list(edit self, span: Span) {
  if edit @listed.last() is some(last) and last.end == span.start {
    last.end = span.end
  } else {
    @listed.push(span)
  }
}

// Returns the labels that were added, in order, as spans that don't touch.
pub fn Collector.finish(take self) -> List<Span> {
  var spans = take @listed
  is_ordered = spans.is_empty()
  add_runs(@bits, @base, edit spans)
  if not is_ordered { put_in_order(edit spans) }
  spans
}

// Adds a span for each run of set bits. The last bit has to be clear.
fn add_runs(bits: [u64], base: u32, edit spans: List<Span>) {
  var start: u32 = 0, inside: u64 = 0
  for index, word in bits {
    // These are the bits that differ from the one before.
    var edges = word ^ ((word <<% 1) | inside)
    while edges != 0 {
      at = u32(Int(base) + index * 64 + edges.trailing_zeros())
      if inside == 0 { start = at } else { spans.push(Span { start, end: at }) }
      inside ^= 1
      edges &= edges - 1
    }
  }
}

// Sorts spans, and joins those that touch.
pub fn put_in_order(edit spans: List<Span>) {
  if not spans.is_sorted_by(span => span.start) { spans.sort_by_int(span => span.start) }
  var kept = 0
  for at in 1..spans.size {
    span = spans[at]
    if span.start <= spans[kept].end {
      spans[kept].end = max(spans[kept].end, span.end)
    } else {
      kept += 1
      spans[kept] = span
    }
  }

  spans.truncate(kept + 1)
}
