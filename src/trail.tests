import random
import ../labels { pack }

test "each set comes back as it was put in" (seed: u32) {
  var rng = random.new(seed), trail = Trail.new(), sets = List<LabelSet>()
  (spread, oddness) = (4090 + rng.below(10), [0.0, 0.05, 1.0][rng.below(3)])
  lowest = [16, 5000, labels.max_sets - spread][rng.below(3)]
  for _ in 0..rng.below(4 * block_size) {
    end = u32(lowest + [0, spread, rng.below(spread)][rng.below(3)])
    size = if rng.chance(oddness) { [labels.stored, 16][rng.below(2)] } else { i32(rng.below(16)) }
    set = if size == 0 { labels.empty } else { LabelSet { bits: pack(size, end) } }
    sets.push(set)
  }

  for batch in sets.chunks(1 + rng.below(3 * block_size)) {
    trail.push(batch[0])
    trail.extend(batch[1..])
  }

  for at, set in sets {
    expect trail.get(at) == set
    if trail.short_range(at) is some(range) {
      expect LabelSet.of_range(i32(range.end - range.start), u32(range.end)) == set
    }
  }
}

test "nearby ranges aren't kept whole, and a set that repeats is kept once" {
  var trail = Trail.new()
  for at in 0..2 * block_size { trail.push(LabelSet.of_range(2, u32(1_000_000 + 3 * at))) }

  expect trail.wholes.is_empty()
  for _ in 0..block_size { trail.push(LabelSet { bits: pack(labels.stored, 7) }) }
  expect trail.wholes.size == 1
}
