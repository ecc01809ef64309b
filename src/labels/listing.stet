// Lists the labels of a set, or of a union of sets, as ranges. This stores no set.

part of labels

// Whether it differs only in the listings that it remembers, which nothing but `list` reads.
internal spec fn LabelStore.has_only_listed(self, earlier: LabelStore) -> Bool {
  identical(self, LabelStore { ..earlier, listings: @listings })
}

// Returns the ranges that the union of any number of sets would have, without storing it.
internal fn LabelStore.ranges_of_all(edit self, sets: [LabelSet]) -> List<Range> {
  require every set in sets { @is_own(set) }
  claim @has_only_listed(old self) and are_in_order(result)
  claim every label: Int {
    ranges_have(result, label) == any at in 0..sets.size { (old self).has(sets[at], label) }
  }

  var (ids, ranges) = @sort_out(sets)
  spans.put_in_order(edit ranges)
  if ids.is_empty() { return as_ranges(ranges) }
  as_ranges(@list(ids, Window { spans: ranges }))
}

fn as_ranges(all: [Span]) -> List<Range> {
  claim if spans.is_tidy(all) { are_in_order(result) }
  claim every label: Int { ranges_have(result, label) == spans.has(all, label) }

  all.map(span => Range { start: span.start, end: span.end })
}

// Lists the union of some entries and some loose spans.
fn LabelStore.list(edit self, take ids: List<Id>, loose: Window) -> List<Span> {
  proved require loose.is_tidy() and are_inside(@contents, ids, loose.start, loose.end)
  claim @has_only_listed(old self) and spans.is_tidy(result)
  claim every label: Int {
    spans.has(result, label) == (any_has(old @contents, old ids, label) or loose.has(label))
  }

  if ids.is_empty() { return loose.listed() }
  @put_in_order(edit ids, loose)
  if loose.spans.is_empty() and ids is [only] {
    var all = List<Span>()
    all.reserve(@entry(only).count)
    @each_batch(only, batch => {
      invariant all.is_prefix_of(@contents[only - 1])

      all.extend(batch)
    })

    return all
  }

  @split_and_list(ids, loose)
}

// Large sets may fill each other's gaps, so a short list is remembered, and the parts that later
// unions share aren't read again.
// allow(may-not-terminate): each level is within a block of labels half as large, so there are 32.
inline fn LabelStore.split_and_list(edit self, take ids: List<Id>, loose: Window) -> List<Span> {
  proved require not ids.is_empty()
  proved require loose.is_tidy() and are_inside(@contents, ids, loose.start, loose.end)
  claim @has_only_listed(old self) and spans.is_tidy(result)
  claim every label: Int {
    spans.has(result, label) == (any_has(old @contents, old ids, label) or loose.has(label))
  }

  extent = @extent_of(ids, loose) else return loose.listed()
  if extent.is_small { return @flatten(ids, loose, extent.bounds()) }

  if loose.spans.is_empty() and @listings.get(ids) is some(known) { return known }
  (low, high, rest) = @split(ids, loose, extent)
  var listed = @list(low, rest.low(loose))
  above = @list(high, rest.high(loose))
  prove spans.all_precede(listed, above)
  spans.chain(edit listed, above)
  if loose.spans.is_empty() and listed.size <= leaf_size { @listings[ids] = listed }
  listed
}

fn LabelStore.stored_ranges(self, id: Id) -> List<Range> {
  claim id <= @contents.size and are_ranges_of(result, @contents[id - 1])

  var found = List<Range>()
  found.reserve_exact(@entry(id).count)
  @each_stored_range(id, range => {
    invariant found.size <= @contents[id - 1].size
      and are_ranges_of(found, @contents[id - 1][..found.size])

    found.push(range)
  })

  found
}

fn LabelStore.each_stored_range(self, id: Id, visit: fn(Range)) {
  @each_batch(id, batch => {
    for span in batch { visit(Range { start: span.start, end: span.end }) }
  })
}

// Visits an entry's spans in order. They come up to a leaf at a time, so that they can be copied
// together.
inline fn LabelStore.each_batch(self, id: Id, visit: fn([Span])) {
  entry = @entry(id)
  if entry.parts is :leaf(at) { return visit(@spans[at..at + entry.count]) }

  // A midpoint may have cut a span in two, so a leaf's last span waits for the next leaf.
  var open = Span { start: entry.first, end: entry.first }, leaves = Leaves.of(id)
  spec all = @contents[id - 1]
  spec var visited = 0

  // allow(may-not-terminate): a set has only so many leaves.
  while leaves.next(self) is some(leaf) {
    invariant leaves.is_in_order(self) and is_partway(all, visited, open)
    invariant every label: Int {
      leaves.has(self, label) == (spans.has(all, label) and label >= open.end)
    }

    proof leaf_follows(all, visited, open, leaf)
    is_cut = leaf[0].start == open.end
    if is_cut { open.end = leaf[0].end }
    rest = leaf[Int(is_cut)..]
    if rest.is_empty() { continue }
    visit([open])
    visit(rest[..rest.size - 1])
    spec visited += rest.size
    open = copy rest[rest.size - 1]
  }

  visit([open])
}

// Returns a set's labels, if it's a range or a leaf whose gaps are near its end.
internal inline fn LabelStore.as_ragged(self, set: LabelSet) -> Ragged? {
  claim if @knows(set) and result is some(found) {
    every label: Int { found.has(label) == @has(set, label) }
  }

  if set.is_range() { return ragged.of_span(set.span()) }
  entry = try @entries.get(Int(set.id()) - 1)
  :leaf(at) = entry.parts else return none
  leaf = @spans[at..at + entry.count]
  var found = ragged.of_span(leaf[0])
  for next in 1..leaf.size {
    invariant every label: Int { found.has(label) == spans.has(leaf[..next], label) }

    if not found.add(leaf[next]) { return none }
  }

  found
}

// A walk through a set's leaves, in order. The last of the entries that are waiting comes first.
// Each half is within a block of labels half as large, so there are at most 32 levels.
type Leaves { waiting: [Id; 33], count: Size }

// Whether a leaf that's still to come has this label.
spec fn Leaves.has(self, store: LabelStore, label: Int) -> Bool {
  any at in 0..min(@count, 33) { entry_has(store.contents, @waiting[at], label) }
}

spec fn Leaves.is_in_order(self, store: LabelStore) -> Bool {
  @count <= 33
    and (every at in 0..@count { @waiting[at] <= store.entries.size })
    and every sooner in 0..@count {
      every later in 0..sooner {
        store.entries[@waiting[sooner] - 1].last < store.entries[@waiting[later] - 1].first
      }
    }
}

inline fn Leaves.of(id: Id) -> Leaves { Leaves { waiting: [id; 33], count: 1 } }

inline fn Leaves.next(edit self, store: LabelStore) -> [Span]? {
  proved require @is_in_order(store)
  claim @is_in_order(store)
  claim if result is none {
    every label: Int { not (old self).has(store, label) }
  }

  claim if result is some(leaf) {
    not leaf.is_empty() and spans.is_tidy(leaf) and every label: Int {
      (old self).has(store, label) == (spans.has(leaf, label) or @has(store, label))
        and (if @has(store, label) { leaf[leaf.size - 1].end <= label })
    }
  }

  // allow(may-not-terminate): an entry's halves are older than it is.
  while @count > 0 {
    invariant @is_in_order(store)
      and every label: Int { @has(store, label) == (old self).has(store, label) }

    entry = store.entry(@waiting[@count - 1])
    match entry.parts {
      :leaf(at) => {
        @count -= 1
        return store.spans[at..at + entry.count]
      }
      :halves(low, high) => {
        (@waiting[@count - 1], @waiting[@count]) = (high, low)
        @count += 1
      }
    }
  }

  none
}
