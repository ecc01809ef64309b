import random

fn LabelStore.set_of(edit self, labels: [Int]) -> LabelSet {
  var set = empty
  for label in labels { set = @union(set, @single(label)) }
  set
}

// The plain version of LabelStore.ranges.
fn ranges_of(labels: Set<Int>) -> List<Range> {
  sorted = labels.keys().sorted()
  starts = sorted.filter(label => not labels.has(label - 1))
  lasts = sorted.filter(label => not labels.has(label + 1))
  List.filled_by(starts.size, i => Range { start: starts[i], end: lasts[i] + 1 })
}

test "labels are listed in order, as ranges that don't touch" {
  var store = LabelStore.new(20)
  set = store.set_of([9, 3, 7, 8, 19, 6, 3])
  expect "{store.ranges(set)}" == "[3..4, 6..10, 19..20]"
  expect store.ranges(empty).is_empty()
}

test "a range is one entry, however long it is" {
  var store = LabelStore.new(1000)
  set = store.set_of(List.filled_by(990, i => i + 5))
  expect store.entry(set) == Entry { first: 5, last: 994 }
}

test "every union of two sets of eight labels is the one entry for its labels" {
  var store = LabelStore.new(32)
  base = each(0, 3, 13)
  members = List.filled_by(256, mask => {
    List.filled_by(8, bit => base + bit).filter(label => ((mask >> (label - base)) & 1) == 1)
  })

  sets = members.map(labels => store.set_of(labels))
  for mask, set in sets { expect store.ranges(set) == ranges_of(Set.of(members[mask])) }
  for a in 0..256 {
    for b in 0..256 { expect store.union(sets[a], sets[b]) == sets[a | b] }
  }

  // Eight labels have this many subsets of two or more.
  expect store.entry_count() == 256 - 8 - 1
}

test "it agrees with plain sets, and stores none twice" (seed: u32) {
  var rng = random.new(seed)
  label_count = 1 + rng.below(300)
  var store = LabelStore.new(label_count)
  var sets: List<LabelSet> = [empty], models: List<Set<Int>> = [Set()]
  for _ in 0..60 {
    if rng.below(3) == 0 {
      start = rng.below(label_count)
      var run = List.filled_by(1 + rng.below(min(label_count - start, 20)), i => start + i)
      rng.shuffle(edit run)
      sets.push(store.set_of(run))
      models.push(Set.of(run))
    } else {
      a = rng.below(sets.size)
      b = rng.below(sets.size)
      sets.push(store.union(sets[a], sets[b]))
      models.push(models[a].union(models[b]))
    }
  }

  for i, set in sets { expect store.ranges(set) == ranges_of(models[i]) }

  var seen = Set<List<Range>>()
  for id in 0..=label_count + store.entry_count() {
    seen.add(store.ranges(LabelSet { id: u32(id) }))
  }

  expect seen.size == 1 + label_count + store.entry_count()
}

test "a total of scattered labels shares its entries with its subtotals" {
  var store = LabelStore.new(8192), labels = List.filled_by(4096, i => 2 * i), rng = random.new(1)
  match each(0, 1, 2) {
    0 => {}
    1 => labels.reverse()
    else => rng.shuffle(edit labels)
  }

  expect store.ranges(store.set_of(labels)).size == 4096
  expect store.entry_count() <= 12 * 4096  // One for each level of the tree, for each label.
}

test "a union is remembered in either order, and isn't worked out again" {
  var store = LabelStore.new(100)
  a = store.set_of([1, 5, 70])
  b = store.set_of([2, 40, 71])
  union = store.union(a, b)
  expect store.recall(a, b) == union and store.recall(b, a) == union

  // Only a lookup could give this wrong answer.
  store.remember(a, b, store.single(99))
  expect store.union(b, a) == store.single(99)
}

test "the union of two halves with gaps is remembered too" {
  var store = LabelStore.new(100)
  a = store.set_of([1, 5])
  b = store.set_of([3, 7])
  _ = store.union(store.union(a, store.single(70)), store.union(b, store.single(90)))
  expect store.recall(a, b) == store.set_of([1, 3, 5, 7])
}

test "a full store says so, and still has its sets" {
  var store = LabelStore.new(9, max_entries: 1)
  pair = store.set_of([0, 1])
  expect store.set_of([4, 8]) fails Full { max_entries: 1 }
  expect store.set_of([1, 0]) == pair
}

expect "{Full { max_entries: 5 }}" == "the label store has reached its max_entries of 5"

test "ids don't wrap around when the labels have used them all" {
  var store = LabelStore.new(max_sets)
  expect store.ranges(store.single(max_sets - 1)) == [Range { start: max_sets - 1, end: max_sets }]
  expect store.set_of([0, max_sets - 1]) fails Full { max_entries: 0 }
}
