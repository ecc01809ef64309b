import random

fn Ragged.labels(self) -> Set<Int> {
  first = Int(@gap) / 64 * 64
  Set.of(List.filled_by(@end - @start, at => @start + at).filter(label => {
    label < @gap or (@bits[(label - first) / 64] >> (label % 64)) & 1 == 1
  }))
}

test "a union has both sets' labels, and is a span just when they have no gap" (seed: u32) {
  var rng = random.new(seed), sets = List<(Ragged, Set<Int>)>()
  base = [0, 1000, Int(u32.max_value()) - 500][rng.below(3)] + rng.below(64)

  // The first is a long history, and the others are in a block that follows it.
  for at in 0..8 {
    start = if at == 0 { 0 } else { 200 + rng.below(193) }
    end = if at == 0 { 200 } else { min(start + 1 + rng.below(1 << rng.below(8)), 393) }
    span = Span { start: u32(base + start), end: u32(base + end) }
    sets.push((of_span(span), Set.of(List.filled_by(end - start, label => base + start + label))))
  }

  for _ in 0..12 {
    (a, b) = (rng.below(sets.size), rng.below(sets.size))
    both = union(sets[a].0, sets[b].0) else panic("a block of 193 labels fits")
    expected = sets[a].1.union(sets[b].1)
    expect both.labels() == expected
    expect (both.as_span() is not none) == (expected.size == both.end - both.start)
    sets.push((both, expected))

    // The first eight are spans, and adding one is the same as a union, unless it comes first.
    var grown = copy sets[a].0
    if b < 8 and sets[b].0.as_span() is some(span) {
      expect grown.add(span) == (grown.start <= span.start)
      expect grown.labels() == if grown.start <= span.start { expected } else { sets[a].1 }
    }
  }
}

test "a label that's too far past a gap is refused" {
  var set = of_span(Span { start: 3, end: 64 })
  (near, far) = (Span { start: 319, end: 320 }, Span { start: 320, end: 321 })
  expect union(set, of_span(far)) is none and not set.add(far)
  expect set.add(near) and set.labels().size == 62 and set.as_span() is none
}
