import random
import tasks
import ../labels { Range }

fn single(label: Int) -> Taint { Taint.of_input(1, u32(label + 1)) }

test "a settled union is the set that the store would have made at once" (seed: u32) {
  var rng = random.new(seed), pending = Pending.new(), store = LabelStore.new(labels.max_sets)
  var taints: List<Taint> = [clean], sets: List<LabelSet> = [labels.empty]
  var end = if rng.chance(0.2) { labels.max_sets - 20_000_000 } else { 0 }
  for _ in 0..rng.below(150) {
    // Most steps add a later range to a recent union. Some are too far or too long for a delta.
    a = max(taints.size - 1 - rng.below(1 << rng.below(7)), 0)
    b = rng.below(taints.size)
    if rng.chance(0.8) {
      lengths = [1, 1, 1, 2, 3, 0x7ffe, 0x7fff, 0x8000, 0x8001]
      choices = if rng.chance(0.1) { 9 } else { 5 }
      size = lengths[rng.below(choices)]
      end += lengths[rng.below(choices)]
        - 1
        + (if end > size and rng.chance(0.1) { 0 } else { size })
      range = Taint.of_input(i32(size), u32(end))
      taints.push(pending.union(taints[a], range, store))
      sets.push(store.union(sets[a], try range.as_set()))
    } else {
      taints.push(pending.union(taints[a], taints[b], store))
      sets.push(store.union(sets[a], sets[b]))
    }

    if rng.chance(0.05) { expect pending.settle(taints[b], edit store) == sets[b] }
  }

  // Few notes here would be visited so often that their operands or their blocks are stored.
  share = rng.float()
  for edit note in pending.notes {
    if rng.chance(share) {
      note.visits = if rng.chance(0.5) { max_visits } else { max_reads }
    }
  }

  var order = List.filled_by(taints.size, at => at)
  rng.shuffle(edit order)
  for at in order { expect pending.settle(taints[at], edit store) == sets[at] }
}

test "a growing total takes a delta for each label, and stores no subtotal" {
  var pending = Pending.new(), store = LabelStore.new(20_000), even = clean, odd = clean
  for half in 0..10_000 {
    even = pending.union(even, single(2 * half), store)
    odd = pending.union(single(2 * half + 1), odd, store)
  }

  expect pending.deltas.size < 21_100 and pending.note_count() < 60
  all = pending.settle(pending.union(even, odd, store), edit store)
  expect store.ranges(all) == [Range { start: 0, end: 20_000 }] and store.entry_count() == 0
}

test "a union whose gaps close is a range, even if it's made from a stored set" {
  var pending = Pending.new(), store = LabelStore.new(2000), total = Taint.of_input(1000, 1000)
  for label in 1001..1100 by 2 { total = pending.union(total, single(label), store) }
  if each(false, true) {
    total = Taint.of(pending.settle(total, edit store))
    pending.clear()
  }

  for label in reverse 500..550 { total = pending.union(total, single(2 * label), store) }
  expect total == Taint.of_input(1100, 1100)
}

test "a union that's asked for again is remembered" {
  var pending = Pending.new(), store = LabelStore.new(300), total = clean
  for label in 0..100 {
    grown = pending.union(total, single(3 * label), store)
    expect pending.union(single(3 * label), total, store) == grown
    expect pending.union(grown, single(3 * label), store) == grown
    total = grown
  }
}

test "unions that share a long history go through it only so many times" {
  var pending = Pending.new(), store = LabelStore.new(1000), total = clean
  for label in reverse 0..200 { total = pending.union(total, single(2 * label), store) }
  for label in 500..=500 + Int(max_visits) {
    _ = pending.store_union(pending.union(total, single(label), store), edit store)
  }

  found = pending.search(pending.union(total, single(600), store), proof_only(store))
  expect found.notes.size + found.shared.size == 2
}

test "a large union that new ones keep being made from is stored, and a small one isn't" {
  (size, is_stored) = each((200, true), (5, false))
  var pending = Pending.new(), store = LabelStore.new(1000), total = clean
  for label in 0..size { total = pending.union(total, single(2 * label), store) }
  for label in 0..=Int(max_reuses) {
    expect pending.settled(total) is none
    _ = pending.settle(pending.union(total, single(2 * label + 1), store), edit store)
  }

  expect (pending.settled(total) is not none) == is_stored
}

test "histories are stored where they cross only if many of them do" {
  (width, is_crowded) = each((32, false), (40, true), (200, true))
  var pending = Pending.new(), store = LabelStore.new(1 << 20), row = List.filled(width + 1, clean)
  for pixel in 0..4 * width {
    at = pixel % width + 1
    row[at] = pending.union(pending.union(row[at - 1], row[at], store), single(3 * pixel), store)
  }

  expect pending.crossings([], row, proof_only(store)).is_empty() != is_crowded
  pending.store_crossings([], row, edit store)
  pending.settle_each(edit row, edit store)
  for at in 1..=width {
    pixels = List.filled_by(4 * width, pixel => pixel).filter(pixel => pixel % width < at)
    expect store.ranges(try row[at].as_set())
      == pixels.map(pixel => Range { start: 3 * pixel, end: 3 * pixel + 1 })
  }
}

// In a test, a limit on CPU time counts calls and loop passes, so it's the same on any machine.
test "settling a subtotal doesn't redo the ones before it, in whatever order" (seed: u32) {
  // The total starts as the even labels, and each that's added to it is in another of its leaves.
  var rng = random.new(seed), pending = Pending.new(), store = LabelStore.new(1 << 20)
  even = List.filled_by(64 * 1200, half => Span { start: u32(2 * half), end: u32(2 * half + 1) })
  var total = Taint.of(store.union_all([], even)), unions = List<Taint>()
  var expected = List<LabelSet>(), set = try total.as_set()

  // A subtotal may be wanted for itself, or for a union that's made from it.
  extras = List.filled_by(rng.below(3), at => 2 * even.size + 2 * (3 - at))
  for leaf in 0..1200 {
    label = 128 * leaf + 2 * rng.below(64) + 1
    (total, set) =
      (pending.union(total, single(label), store), store.union(set, store.single(label)))
    unions.push(total)
    expected.push(set)
    for extra in extras {
      unions[leaf] =
        pending.union(unions[leaf], pending.union(single(0), single(extra), store), store)
      expected[leaf] = store.union(expected[leaf], store.single(extra))
    }
  }

  var order = List.filled_by(unions.size, at => at)
  match rng.below(3) {
    0 => order.reverse()
    1 => rng.shuffle(edit order)
    else => {}
  }

  is_right = tasks.isolated(limits: tasks.Limits { cpu: :total(600ms) }, () => {
    var (notes, sets) = (copy pending, copy store)
    order.all(at => notes.settle(unions[at], edit sets) == expected[at])
  })

  expect is_right
}
