import random { Rng }
import ./src/testing/offsets { ranges_of }

fn LabelStore.set_of(edit self, labels: [Int]) -> LabelSet {
  var set = empty
  for label in labels { set = @union(set, @single(label)) }
  set
}

test "labels are listed in order, as ranges that don't touch" {
  var store = LabelStore.new(20)
  set = store.set_of([9, 3, 7, 8, 19, 6, 3])
  expect "{store.ranges(set)}" == "[3..4, 6..10, 19..20]"
  expect store.ranges(empty).is_empty()
}

test "a range needs no entry, however long it is" {
  var store = LabelStore.new(1000)
  set = store.set_of(List.filled_by(990, i => i + 5))
  expect store.ranges(set) == [Range { start: 5, end: 995 }] and store.entry_count() == 0
}

test "every union of two sets of eight labels is the one entry for its labels" {
  var store = LabelStore.new(32)
  base = each(0, 3, 13)
  members = List.filled_by(256, mask => {
    List.filled_by(8, bit => base + bit).filter(label => ((mask >> (label - base)) & 1) == 1)
  })

  sets = members.map(labels => store.set_of(labels))
  for mask, set in sets { expect store.ranges(set) == ranges_of(Set.of(members[mask])) }
  for a in 0..256 {
    for b in 0..256 { expect store.union(sets[a], sets[b]) == sets[a | b] }
  }

  // Of the subsets of eight labels, one is empty and 36 are ranges.
  expect store.entry_count() == 256 - 36 - 1
}

test "it agrees with plain sets, and stores none twice" (seed: u32) {
  var rng = random.new(seed)
  label_count = 1 + rng.below(300)
  var store = LabelStore.new(label_count)
  var sets: List<LabelSet> = [empty], models: List<Set<Int>> = [Set()]
  for _ in 0..60 {
    if rng.below(3) == 0 {
      start = rng.below(label_count)
      var run = List.filled_by(1 + rng.below(min(label_count - start, 20)), i => start + i)
      rng.shuffle(edit run)
      sets.push(store.set_of(run))
      models.push(Set.of(run))
    } else {
      a = rng.below(sets.size)
      b = rng.below(sets.size)
      sets.push(store.union(sets[a], sets[b]))
      models.push(models[a].union(models[b]))
    }
  }

  for i, set in sets { expect store.ranges(set) == ranges_of(models[i]) }

  store.expect_none_twice()
}

fn LabelStore.expect_none_twice(self) {
  seen = Set.of(List.filled_by(@entry_count(), at => @stored_ranges(Id(at + 1))))
  expect seen.size == @entry_count()
}

// Returns up to a few hundred ranges, which are crowded into part of the labels or spread over all.
fn random_spans(edit rng: Rng, label_count: Int) -> List<Span> {
  var found = List<Span>(), at = rng.below(label_count)
  (longest, widest_gap) = (1 << rng.below(8), 1 << rng.below(6))
  for _ in 0..rng.below(300) {
    end = at + 1 + rng.below(longest)
    if end > label_count { break }
    found.push(Span { start: u32(at), end: u32(end) })
    at = end + 1 + rng.below(widest_gap)
  }

  found
}

test "large sets have one entry, however they're put together" (seed: u32) {
  var rng = random.new(seed), store = LabelStore.new(3000), labels = Set<Int>()
  lists = List.filled_by(1 + rng.below(6), _ => random_spans(edit rng, 3000))
  for span in lists.flatten() {
    for label in span.start..span.end { labels.add(label) }
  }

  var sets = lists.map(list => store.union_all([], list))
  entry_count = store.entry_count()
  for _ in 0..2 { expect store.ranges_of_all(sets) == ranges_of(labels) }
  expect store.entry_count() == entry_count

  all = store.union_all(sets[1..], lists[0])
  expect store.ranges(all) == ranges_of(labels)

  whole = ranges_of(labels).map(range => Span { start: u32(range.start), end: u32(range.end) })
  expect store.union_all([], whole) == all and store.union_all(sets) == all

  var total = empty
  rng.shuffle(edit sets)
  for set in sets { total = store.union(total, set) }
  expect total == all
  store.expect_none_twice()
}

test "a union with a total that keeps coming up has every label, in the total or not" (seed: u32) {
  var rng = random.new(seed), store = LabelStore.new(1000)
  in_total = List.filled_by(1000, label => label).filter(label => label % 5 < 3)
  total = store.set_of(in_total)

  // Half of the parts have one label that may not be in the total, between two that are.
  parts = List.filled_by(4, _ => {
    List.filled_by(1 + rng.below(200), _ => in_total[rng.below(in_total.size)])
      + if rng.chance(0.5) { [rng.below(1000)] } else { [1] }
  })

  sets = parts.map(part => store.set_of(part))
  for _ in 0..8 {
    (a, b, extra) = (rng.below(4), rng.below(4), rng.below(1000))
    union = store.union_all([sets[a], total, sets[b], store.single(extra)])
    expect store.ranges(union) == ranges_of(Set.of(in_total + parts[a] + parts[b] + [extra]))
  }

  store.expect_none_twice()
}

test "a set whose gaps are filled is a range again" {
  var store = LabelStore.new(1000)
  even = store.set_of(List.filled_by(500, i => 2 * i))
  odd = store.set_of(List.filled_by(500, i => 2 * i + 1))
  all = store.set_of(List.filled_by(1000, i => i))
  expect store.union(even, odd) == all and store.union(even, all) == all
  expect store.union_all([even, odd, all]) == all
}

test "a half that's one range is the same set as that range" {
  var store = LabelStore.new(1000)
  lower = List.filled_by(100, i => 2 * i)
  with_far_label = store.set_of(lower + [999])
  filler = store.union_all([], [Span { start: 0, end: 999 }])
  expect store.set_of_entry(store.id_of(store.single(999))) == store.single(999)
  expect store.union(with_far_label, filler) == store.union_all([], [Span { start: 0, end: 1000 }])
}

test "leaves with the same hash are kept apart" {
  var store = LabelStore.new(9)
  first = store.set_of([1, 8])
  store.leaf_ids.put(0, hash_of([Span { start: 2, end: 3 }, Span { start: 4, end: 5 }]), 1)
  second = store.set_of([2, 4])
  expect first != second and "{store.ranges(second)}" == "[2..3, 4..5]"
  expect store.union_all([store.single(4), store.single(2)]) == second
}

test "a total of scattered labels shares its entries with its subtotals" {
  var store = LabelStore.new(8192), labels = List.filled_by(4096, i => 2 * i), rng = random.new(1)
  match each(0, 1, 2) {
    0 => {}
    1 => labels.reverse()
    else => rng.shuffle(edit labels)
  }

  expect store.ranges(store.set_of(labels)).size == 4096
  expect store.entry_count() <= 12 * 4096  // One for each level of the tree, for each label.
}

test "a union is remembered in either order, and isn't worked out again" {
  var store = LabelStore.new(100)
  a = store.set_of([1, 5, 70])
  b = store.set_of([2, 40, 71])
  union = store.union(a, b)
  expect store.unions.get(union_key(a, b)) == union and store.unions.get(union_key(b, a)) == union

  // Only a lookup could give this wrong answer.
  store.unions[union_key(a, b)] = store.single(99)
  expect store.union(b, a) == store.single(99)
}

test "the union of two halves with gaps is remembered too" {
  var store = LabelStore.new(1024)
  a = store.set_of(List.filled_by(128, i => 4 * i))
  b = store.set_of(List.filled_by(128, i => 4 * i + 2))
  _ = store.union(store.union(a, store.single(700)), store.union(b, store.single(900)))
  ids: List<Id> = [store.id_of(a), store.id_of(b)]
  even = store.set_of(List.filled_by(256, i => 2 * i))
  expect store.merges.get(ids) == even
}

test "a full store says so, and still has its sets" {
  var store = LabelStore.new(9, max_entries: 1)
  pair = store.set_of([0, 2])
  expect store.set_of([4, 8]) fails Full { max_entries: 1 }
  expect store.set_of([2, 0]) == pair
}

test "a store that fills partway through a union can carry on, given more room" (seed: u32) {
  var rng = random.new(seed), store = LabelStore.new(3000), labels = Set<Int>()
  lists = List.filled_by(2 + rng.below(3), _ => random_spans(edit rng, 3000))
  for span in lists.flatten() {
    for label in span.start..span.end { labels.add(label) }
  }

  sets = lists.map(list => store.union_all([], list))
  before = sets.map(set => store.ranges(set))
  store.max_entries = Count(store.entry_count())
  while (some(store.union_all(sets)) catch _ { none }) is none {
    expect store.entry_count() == store.max_entries
    expect sets.map(set => store.ranges(set)) == before
    store.max_entries += 1
  }

  expect store.ranges(store.union_all(sets)) == ranges_of(labels)
  store.expect_none_twice()
}

expect "{Full { max_entries: 5 }}" == "the label store has reached its max_entries of 5"

test "the highest label doesn't wrap around" {
  var store = LabelStore.new(max_sets)
  last = Range { start: max_sets - 1, end: max_sets }
  expect store.ranges(store.single(max_sets - 1)) == [last]
  expect store.ranges(store.set_of([0, max_sets - 1])) == [Range { start: 0, end: 1 }, last]
}

test "a range that's too long for a LabelSet is stored once" {
  var store = LabelStore.new(max_sets)
  end = u32(each(1 << 31, max_sets))
  low = store.union_all([], [Span { start: 0, end: (1 << 31) - 1 }])
  high = store.union_all([], [Span { start: 1 << 30, end }])
  expect store.ranges(store.union(low, high)) == [Range { start: 0, end }]
  expect store.union(low, high) == store.union_all([], [Span { start: 0, end }])
}
