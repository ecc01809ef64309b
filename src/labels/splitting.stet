// The steps that merging.stet and listing.stet share. Both take a union as some entries and some
// loose spans, and split it at its midpoint until it's small enough to flatten.

part of labels

// Returns the entries of the sets that are stored, and the ranges of the others.
inline fn LabelStore.sort_out(self, sets: [LabelSet]) -> (List<Id>, List<Span>) {
  proved require every set in sets { @knows(set) }
  claim are_inside(@contents, result.0, 0, max_sets) and spans.none_is_empty(result.1)
  claim every label: Int {
    (any_has(@contents, result.0, label) or spans.has(result.1, label))
      == any at in 0..sets.size { @has(sets[at], label) }
  }

  var ids = List<Id>(), ranges = List<Span>()
  for set in sets {
    if set.is_stored() { ids.push(Id(set.id())) } else if set != empty { ranges.push(set.span()) }
  }

  (ids, ranges)
}

// Sorts some ids, and drops those that are repeated.
inline fn LabelStore.put_in_order(self, edit ids: List<Id>, loose: Window) {
  proved require not ids.is_empty() and are_inside(@contents, ids, loose.start, loose.end)
  claim not ids.is_empty() and are_inside(@contents, ids, loose.start, loose.end)
  claim every label: Int {
    any_has(@contents, ids, label) == any_has(@contents, old ids, label)
  }

  if ids.size > 1 {
    ids.sort()
    ids.dedup()
  }
}

// A union's lowest and highest labels, and whether it's so near the leaves that there's little to
// share.
type Extent { first: u32, last: u32, is_small: Bool }

inline fn Extent.bounds(self) -> Span { Span { start: @first, end: @last + 1 } }

// Returns none if the loose spans cover all of the entries.
inline fn LabelStore.extent_of(self, ids: [Id], loose: Window) -> Extent? {
  proved require not ids.is_empty()
  proved require loose.is_tidy() and are_inside(@contents, ids, loose.start, loose.end)
  claim if result is some(extent) {
    is_extent(@contents, ids, loose, extent.first, extent.last)
  } else {
    every label: Int {
      if any_has(@contents, ids, label) { loose.has(label) }
    }
  }

  var first = u32.max_value(), last: u32 = 0, count = 0
  for done, id in ids {
    invariant if done == 0 {
      first == max_sets and last == 0
    } else {
      any_has(@contents, ids, first) and any_has(@contents, ids, last)
    }

    entry = @entry(id)
    (first, last, count) = (min(first, entry.first), max(last, entry.last), count + entry.count)
  }

  if not loose.spans.is_empty() {
    if loose.covers(first, last) { return none }
    (first, last) = (min(first, loose.first()), max(last, loose.last()))
  }

  Extent { first, last, is_small: count <= leaf_size * (2 * ids.size - 1) }
}

// Splits a union at its midpoint. Returns the entries of its low half, those of its high half, and
// the rest of both.
inline fn LabelStore.split(
  self,
  ids: [Id],
  loose: Window,
  extent: Extent,
) -> (List<Id>, List<Id>, Rest) {
  spec middle = middle_of(extent.first, extent.last)

  proved require loose.is_tidy() and is_extent(@contents, ids, loose, extent.first, extent.last)
  claim extent.first < extent.last
  claim is_half(@contents, result.0, result.2.low(loose), ids, loose, extent.first, middle)
  claim is_half(@contents, result.1, result.2.high(loose), ids, loose, middle, extent.last + 1)

  (low, high, cut_leaves) = @sort_by_half(ids, extent)
  widened = if cut_leaves.is_empty() {
    List<Span>()
  } else {
    @flatten(cut_leaves, loose, extent.bounds())
  }

  (low, high, Rest { middle: midpoint(extent.first, extent.last), widened })
}

// What's in neither half's entries. A leaf that the midpoint cuts has no halves, so its ranges join
// the loose spans in `widened`. Usually none is cut, and then that's empty, to save copying them.
type Rest { middle: u32, widened: List<Span> }

inline fn Rest.low(self, loose: Window) -> Window { @all(loose).below(@middle) }
inline fn Rest.high(self, loose: Window) -> Window { @all(loose).from(@middle) }

inline fn Rest.all(self, loose: Window) -> Window {
  if @widened.is_empty() { loose } else { Window { spans: @widened } }
}

// Returns the entries below a union's midpoint, those above it, and the leaves that it cuts.
inline fn LabelStore.sort_by_half(
  self,
  ids: [Id],
  extent: Extent,
) -> (List<Id>, List<Id>, List<Id>) {
  proved require are_inside(@contents, ids, extent.first, extent.last + 1)
  claim extent.first < extent.last
    and are_inside(@contents, result.0, extent.first, middle_of(extent.first, extent.last))
    and are_inside(@contents, result.1, middle_of(extent.first, extent.last), extent.last + 1)
    and are_inside(@contents, result.2, extent.first, extent.last + 1)
  claim every label: Int {
    any_has(@contents, ids, label)
      == (any_has(@contents, result.0, label)
        or any_has(@contents, result.1, label)
        or any_has(@contents, result.2, label))
  }

  (first, last) = (extent.first, extent.last)
  middle = midpoint(first, last)
  var low = List<Id>(), high = List<Id>(), cut_leaves = List<Id>()
  for done, id in ids {
    invariant are_inside(@contents, low, first, middle)
      and are_inside(@contents, high, middle, last + 1)

    // The three lists have just the labels of the entries so far.
    invariant every label: Int {
      any_has(@contents, ids[..done], label)
        == (any_has(@contents, low, label)
          or any_has(@contents, high, label)
          or any_has(@contents, cut_leaves, label))
    }

    entry = @entry(id)
    match entry.parts {
      _ if entry.last < middle => low.push(id)
      _ if entry.first >= middle => high.push(id)
      :leaf(_) => cut_leaves.push(id)
      :halves(below, above) => {
        proof midpoints_agree(first, entry.first, entry.last, last)
        low.push(below)
        high.push(above)
      }
    }
  }

  (low, high, cut_leaves)
}

// Lists the labels of some entries and some loose spans, all of which lie inside `bounds`.
fn LabelStore.flatten(self, ids: [Id], loose: Window, bounds: Span) -> List<Span> {
  proved require are_inside(@contents, ids, bounds.start, bounds.end) and loose.is_tidy()
  proved require every label: Int {
    if loose.has(label) { bounds.start <= label < bounds.end }
  }

  claim spans.is_tidy(result)
  claim every label: Int {
    spans.has(result, label) == (any_has(@contents, ids, label) or loose.has(label))
  }

  var collector = Collector.new(bounds, ids.sum(id => Int(@entry(id).count)) + loose.spans.size)
  for done, id in ids {
    invariant every label: Int {
      collector.has(label) == any_has(@contents, ids[..done], label)
    }

    var leaves = Leaves.of(id)

    // allow(may-not-terminate): a set has only so many leaves.
    while leaves.next(self) is some(leaf) {
      invariant collector.is_for(bounds) and leaves.is_in_order(self)
      invariant every label: Int {
        if leaves.has(self, label) { entry_has(@contents, id, label) }
      }

      invariant every label: Int {
        (collector.has(label) or leaves.has(self, label))
          == any_has(@contents, ids[..done + 1], label)
      }

      collector.add_all(Window { spans: leaf })
    }
  }

  collector.add_all(loose)
  collector.finish()
}
