// What's always true of a LabelStore's fields, and the lemmas that keep it so.

part of labels

spec fn entry_has(contents: [List<Span>], id: Int, label: Int) -> Bool {
  0 < id <= contents.size and spans.has(contents[id - 1], label)
}

spec fn any_has(contents: [List<Span>], ids: [Id], label: Int) -> Bool {
  any at in 0..ids.size { entry_has(contents, ids[at], label) }
}

spec fn set_has(contents: [List<Span>], set: LabelSet, label: Int) -> Bool {
  if set.is_stored() { entry_has(contents, set.id(), label) } else { set.in_range(label) }
}

// A set is passed around as an id only if it can't be as a range.
spec fn is_known(contents: [List<Span>], set: LabelSet) -> Bool {
  if not set.is_stored() { return set == empty or (set.is_range() and set.start() >= 0) }
  at = set.id() - 1
  0 <= at < contents.size
    and not (contents[at].size == 1
      and contents[at][0].end - contents[at][0].start <= i32.max_value())
}

spec fn is_union(contents: [List<Span>], a: LabelSet, b: LabelSet, union: LabelSet) -> Bool {
  is_known(contents, a)
    and is_known(contents, b)
    and is_known(contents, union)
    and every label: Int {
      set_has(contents, union, label)
        == (set_has(contents, a, label) or set_has(contents, b, label))
    }
}

spec fn is_merger(contents: [List<Span>], ids: [Id], union: LabelSet) -> Bool {
  (every at in 0..ids.size { ids[at] <= contents.size })
    and is_known(contents, union)
    and every label: Int {
      set_has(contents, union, label) == any_has(contents, ids, label)
    }
}

spec fn lists_merger(contents: [List<Span>], ids: [Id], listed: [Span]) -> Bool {
  (every at in 0..ids.size { ids[at] <= contents.size })
    and spans.is_tidy(listed)
    and every label: Int { spans.has(listed, label) == any_has(contents, ids, label) }
}

// Whether there's such an entry, and its labels are all from start up to end.
spec fn is_inside(contents: [List<Span>], id: Id, start: Int, end: Int) -> Bool {
  id <= contents.size and every label: Int {
    if entry_has(contents, id, label) { start <= label < end }
  }
}

spec fn are_inside(contents: [List<Span>], ids: [Id], start: Int, end: Int) -> Bool {
  every at in 0..ids.size { is_inside(contents, ids[at], start, end) }
}

// Whether these are the lowest and highest labels of some entries and some loose spans.
spec fn is_extent(contents: [List<Span>], ids: [Id], loose: Window, first: u32, last: u32) -> Bool {
  are_inside(contents, ids, first, last + 1)
    and (every label: Int {
      if loose.has(label) { first <= label <= last }
    })
    and (any_has(contents, ids, first) or loose.has(first))
    and (any_has(contents, ids, last) or loose.has(last))
    and loose.start <= first
    and last < loose.end
}

// Whether some entries and spans have just the labels of a union that are from start up to end.
spec fn is_half(
  contents: [List<Span>],
  half_ids: [Id],
  half_loose: Window,
  ids: [Id],
  loose: Window,
  start: Int,
  end: Int,
) -> Bool {
  half_loose.is_tidy()
    and are_inside(contents, half_ids, half_loose.start, half_loose.end)
    and every label: Int {
      (any_has(contents, half_ids, label) or half_loose.has(label))
        == (start <= label < end and (any_has(contents, ids, label) or loose.has(label)))
    }
}

spec fn middle_of(first: u32, last: u32) -> Int {
  claim if first < last { first < result <= last }

  if first < last { midpoint(first, last) } else { 0 }
}

// Whether these are what a set from first to last is split into.
spec fn are_halves(
  contents: [List<Span>],
  low: LabelSet,
  high: LabelSet,
  first: u32,
  last: u32,
) -> Bool {
  is_known(contents, low)
    and is_known(contents, high)
    and set_has(contents, low, first)
    and set_has(contents, high, last)
    and (every label: Int {
      if set_has(contents, low, label) { first <= label < middle_of(first, last) }
    })
    and (every label: Int {
      if set_has(contents, high, label) { middle_of(first, last) <= label <= last }
    })
}

spec fn are_distinct(contents: [List<Span>]) -> Bool {
  opaque
  every later in 0..contents.size {
    every earlier in 0..later { contents[earlier] != contents[later] }
  }
}

spec fn describes(entry: Entry, all: [Span]) -> Bool {
  spans.is_tidy(all)
    and 0 < all.size
    and entry.count == all.size
    and entry.first == all[0].start
    and entry.last + 1 == all[all.size - 1].end
    and spans.has(all, entry.first)
    and spans.has(all, entry.last)
    and every label: Int {
      if spans.has(all, label) { entry.first <= label <= entry.last }
    }
}

spec fn are_described(entries: [Entry], contents: [List<Span>]) -> Bool {
  entries.size == contents.size
    and every at in 0..entries.size { describes(entries[at], contents[at]) }
}

// A set's form depends only on its labels.
spec fn has_its_parts(entry: Entry, all: [Span], contents: [List<Span>], leaves: [Span]) -> Bool {
  match entry.parts {
    :leaf(at) =>
      all.size <= leaf_size and at + all.size <= leaves.size and leaves[at..at + all.size] == all
    :halves(low, high) => all.size > leaf_size
      and entry.first < entry.last
      and low <= contents.size
      and high <= contents.size
      and every label: Int {
        entry_has(contents, low, label)
            == (spans.has(all, label) and label < middle_of(entry.first, entry.last))
          and entry_has(contents, high, label)
            == (spans.has(all, label) and label >= middle_of(entry.first, entry.last))
      }
  }
}

spec fn have_their_parts(entries: [Entry], contents: [List<Span>], leaves: [Span]) -> Bool {
  entries.size == contents.size
    and every at in 0..entries.size { has_its_parts(entries[at], contents[at], contents, leaves) }
}

spec fn home_of(leaf: [Span]) -> u32 {
  opaque
  if leaf.size <= leaf_size { hash_of(leaf) } else { 0 }
}

// Whether every hash from `home` up to this one, wrapping around, is taken.
spec fn is_reached(leaf_ids: PairMap, region: u32, home: u32, hash: u32) -> Bool {
  every other: u32 {
    if other -% home < hash -% home { leaf_ids.value(region, other) != 0 }
  }
}

spec fn is_indexed(id: Int, last: u32, home: u32, rising: [(u32, Id)], leaf_ids: PairMap) -> Bool {
  rising.last() is some((top, _))
    and last <= top
    and ((any at in 0..rising.size { rising[at].0 == last and rising[at].1 == id })
      or any hash: u32 {
        leaf_ids.value(region_of(last), hash) == id
          and is_reached(leaf_ids, region_of(last), home, hash)
      })
}

// Whether `find_leaf` would come to each leaf.
spec fn leaves_are_indexed(
  entries: [Entry],
  contents: [List<Span>],
  rising: [(u32, Id)],
  leaf_ids: PairMap,
) -> Bool {
  opaque
  entries.size == contents.size
    and (every later in 0..rising.size {
      every earlier in 0..later { rising[earlier].0 < rising[later].0 }
    })
    and every at in 0..entries.size {
      entries[at].parts is not :leaf(_)
        or is_indexed(at + 1, entries[at].last, home_of(contents[at]), rising, leaf_ids)
    }
}

// Whether the map has every branch, and nothing else.
spec fn branches_are_indexed(entries: [Entry], branch_ids: PairMap) -> Bool {
  opaque
  (every at in 0..entries.size {
    if entries[at].parts is :halves(low, high) {
      branch_ids.value(max(low, high), min(low, high)) == at + 1
    }
  })
    and every newer: u32 {
      every older: u32 {
        branch_ids.value(newer, older) == 0
          or (entries.get(branch_ids.value(newer, older) - 1) is some(entry)
            and entry.parts is :halves(low, high)
            and newer == max(low, high)
            and older == min(low, high))
      }
    }
}

proof fn sets_are_kept(earlier: [List<Span>], later: [List<Span>]) {
  require earlier.is_prefix_of(later)
  claim every id in 0..=earlier.size {
    every label: Int { entry_has(later, id, label) == entry_has(earlier, id, label) }
  }

  claim every set: LabelSet {
    if is_known(earlier, set) {
      is_known(later, set)
        and every label: Int { set_has(later, set, label) == set_has(earlier, set, label) }
    }
  }
}

// An equal set would have had the same halves, and so would have been found by them.
proof fn branch_is_new(store: LabelStore, entry: Entry, low: Id, high: Id, all: List<Span>) {
  require entry.parts == :halves(low, high),
    describes(entry, all),
    has_its_parts(entry, all, store.contents, store.spans)
  require store.branch_ids.value(max(low, high), min(low, high)) == 0
  claim every at in 0..store.contents.size { store.contents[at] != all } by {
    if store.contents[at] == all and store.entries[at].parts is :halves(below, above) {
      entries_are_unique(store, low, below)
      entries_are_unique(store, high, above)
    }
  }
}

proof fn entries_are_unique(store: LabelStore, a: Id, b: Id) {
  require a <= store.contents.size, b <= store.contents.size
  require every label: Int {
    entry_has(store.contents, a, label) == entry_has(store.contents, b, label)
  }

  claim a == b

  spans.tidy_is_unique(store.contents[a - 1], store.contents[b - 1])
}

proof fn leaves_stay_indexed(
  entries: [Entry],
  contents: [List<Span>],
  rising: [(u32, Id)],
  leaf_ids: PairMap,
  branch: Entry,
  all: List<Span>,
) {
  require leaves_are_indexed(entries, contents, rising, leaf_ids), branch.parts is :halves(_, _)
  claim leaves_are_indexed(entries + [branch], contents + [all], rising, leaf_ids)
}

spec fn spans_of(contents: [List<Span>], set: LabelSet) -> [Span] {
  if set.is_stored() { return contents.get(set.id() - 1) else [] }
  if 0 <= set.start() < set.end() { [Span { start: u32(set.start()), end: set.end() }] } else { [] }
}

spec fn are_ranges_of(ranges: [Range], all: [Span]) -> Bool {
  ranges.size == all.size and every at in 0..all.size {
    ranges[at].start == all[at].start and ranges[at].end == all[at].end
  }
}

// Whether `open` is the first part of the span at this position.
spec fn is_partway(all: [Span], at: Int, open: Span) -> Bool {
  0 <= at < all.size and open.start == all[at].start and open.start <= open.end <= all[at].end
}

proof fn first_span_follows(all: [Span], at: Int, open: Span, leaf: [Span]) {
  require spans.is_tidy(all), is_partway(all, at, open), spans.is_tidy(leaf), leaf.size > 0
  require every label: Int {
    spans.has(leaf, label)
      == (spans.has(all, label) and open.end <= label < leaf[leaf.size - 1].end)
  }

  claim open.end <= leaf[0].start
  claim if leaf[0].start == open.end {
    leaf[0].end <= all[at].end
  } else {
    open == all[at] and is_partway(all, at + 1, leaf[0])
  }

  prove spans.has(leaf, leaf[0].start) and not spans.has(leaf, leaf[0].start - 1)
  prove not spans.has(all, all[at].end)

  if leaf[0].start != open.end {
    prove spans.has(all, all[at + 1].start) and not spans.has(all, all[at + 1].end)
  }
}

// This is why `split` can use the halves that a set already has.
pub proof fn midpoints_agree(first: u32, inner_first: u32, inner_last: u32, last: u32) {
  require first <= inner_first < inner_last <= last
  claim if inner_first < midpoint(first, last) <= inner_last {
    midpoint(inner_first, inner_last) == midpoint(first, last)
  } by bits
}

// A leaf finishes the span that's open, if it has more, and then has those that come next. The last
// of them is left open.
proof fn leaf_follows(all: [Span], at: Int, open: Span, leaf: [Span]) {
  spec is_cut = leaf[0].start == open.end
  spec rest = if is_cut { leaf[1..] } else { leaf }
  spec finished = if is_cut { Span { start: open.start, end: leaf[0].end } } else { open }

  require spans.is_tidy(all), is_partway(all, at, open), spans.is_tidy(leaf), leaf.size > 0
  require every label: Int {
    spans.has(leaf, label)
      == (spans.has(all, label) and open.end <= label < leaf[leaf.size - 1].end)
  }

  claim if rest.is_empty() {
    is_partway(all, at, finished)
  } else {
    finished == all[at]
      and is_partway(all, at + rest.size, rest[rest.size - 1])
      and every next in 0..rest.size - 1 { rest[next] == all[at + 1 + next] }
  }

  decreases leaf.size

  first_span_follows(all, at, open, leaf)
  if leaf.size > 1 {
    if is_cut {
      leaf_follows(all, at, finished, leaf[1..])
    } else {
      leaf_follows(all, at + 1, leaf[0], leaf[1..])
    }
  }
}
