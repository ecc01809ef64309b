import random

test "a collector lists just the labels that were added, as spans that don't touch" (seed: u32) {
  var rng = random.new(seed)
  size = 1 + rng.below(400)
  base = if rng.chance(0.5) { rng.below(100) } else { Int(u32.max_value()) - size }
  var is_added = List.filled(size, false)

  // The count decides between marking and sorting.
  var collector = Collector.new(Span { start: u32(base), end: u32(base + size) }, each(0, 1000))
  for _ in 0..rng.below(40) {
    start = rng.below(size)
    end = start + 1 + rng.below(min(size - start, if rng.chance(0.9) { 5 } else { 100 }))
    collector.add(Span { start: u32(base + start), end: u32(base + end) })
    is_added[start..end].fill(true)
  }

  var is_listed = List.filled(size, false), previous_end = -1
  for span in collector.finish() {
    expect previous_end < span.start < span.end
    is_listed[span.start - base..span.end - base].fill(true)
    previous_end = span.end
  }

  expect is_listed == is_added
}

test "a window is cut without losing or repeating a label" {
  spans = [Span { start: 1, end: 3 }, Span { start: 5, end: 9 }]
  middle = u32(each(0..11))
  var below = List<Span>(), above = List<Span>()
  Window { spans }.below(middle).append_to(edit below)
  Window { spans }.from(middle).append_to(edit above)
  for label in 0..11 {
    is_member = spans.any(span => span.start <= label < span.end)
    expect below.any(span => span.start <= label < span.end) == (is_member and label < middle)
    expect above.any(span => span.start <= label < span.end) == (is_member and label >= middle)
  }

  expect (below + above).all(span => span.start < span.end)
}
