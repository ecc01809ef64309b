// Works out unions, stores them, and remembers those that may be asked for again.

part of labels

fn LabelStore.recall_or_unite(edit self, a: LabelSet, b: LabelSet) -> LabelSet fails Full {
  claim if succeeds { is_union(@contents, a, b, result) }

  if @unions.get(union_key(a, b)) is some(known) { return known }
  union = @unite(a, b)
  @unions[union_key(a, b)] = union
  union
}

// Works out the union of two sets, and doesn't remember it.
// allow(may-not-terminate): `union_all` only comes back here for more than two sets.
internal fn LabelStore.unite(edit self, a: LabelSet, b: LabelSet) -> LabelSet fails Full {
  require @is_own(a) and @is_own(b)
  claim if succeeds { is_union(@contents, a, b, result) }

  if a.is_range() and b.is_range() {
    (x, y) = (a.span(), b.span())
    if x.end < y.start { return @store_spans(Window { spans: [x, y] }) }
    if y.end < x.start { return @store_spans(Window { spans: [y, x] }) }
  } else if a.is_stored() and b.is_range() {
    return @add_spans(Id(a.id()), Window { spans: [b.span()] })
  }

  @union_all([a, b])
}

// Returns the union of any number of sets, and of some spans that are in order and don't touch. It
// stores none of the subtotals that taking them two at a time would.
internal fn LabelStore.union_all(edit self, sets: [LabelSet], loose: [Span] = []) -> LabelSet
    fails Full {
  require every set in sets { @is_own(set) }
  require spans.check_tidy(loose)
  claim if succeeds {
    @knows(result) and every label: Int {
      @has(result, label)
        == (spans.has(loose, label) or any at in 0..sets.size { (old self).has(sets[at], label) })
    }
  }

  var (ids, ranges) = @sort_out(sets)
  if @find_grand_total(ids) is some(total) { @drop_parts_of(total, edit ids) }
  if ranges.is_empty() { return @merge(ids, Window { spans: loose }) }
  ranges.extend(loose)
  spans.put_in_order(edit ranges)
  @merge(ids, Window { spans: ranges })
}

// Returns the union of some entries and some loose spans.
fn LabelStore.merge(edit self, take ids: List<Id>, loose: Window) -> LabelSet fails Full {
  proved require loose.is_tidy() and are_inside(@contents, ids, loose.start, loose.end)
  claim if succeeds {
    @knows(result) and every label: Int {
      @has(result, label) == (any_has(old @contents, old ids, label) or loose.has(label))
    }
  }

  if ids.is_empty() { return @store_spans(loose) }
  @put_in_order(edit ids, loose)
  if ids is [only] {
    return if @has_all(only, loose) { @set_of_entry(only) } else { @add_spans(only, loose) }
  }

  if not loose.spans.is_empty() { return @split_and_merge(ids, loose) }
  if @merges.get(ids) is some(known) { return known }
  union = @split_and_merge(ids, loose)
  @merges[ids] = union
  union
}

// allow(may-not-terminate): each level is within a block of labels half as large, so there are 32.
fn LabelStore.split_and_merge(edit self, ids: [Id], loose: Window) -> LabelSet fails Full {
  proved require not ids.is_empty()
  proved require loose.is_tidy() and are_inside(@contents, ids, loose.start, loose.end)
  claim if succeeds {
    @knows(result) and every label: Int {
      @has(result, label) == (any_has(old @contents, ids, label) or loose.has(label))
    }
  }

  extent = @extent_of(ids, loose) else return @store_spans(loose)
  if extent.is_small {
    return @store_spans(Window { spans: @flatten(ids, loose, extent.bounds()) })
  }

  (low, high, rest) = @split(ids, loose, extent)
  below = @merge(low, rest.low(loose))
  above = @merge(high, rest.high(loose))
  prove are_halves(@contents, below, above, extent.first, extent.last)
  @join(below, above)
}

// This is `merge` for one entry or none, which needs no lists of ids.
// allow(may-not-terminate): each level is within a block of labels half as large, so there are 32.
fn LabelStore.add_spans(edit self, id: Id?, loose: Window) -> LabelSet fails Full {
  proved require loose.is_tidy()
  proved require if id is some(only) { is_inside(@contents, only, loose.start, loose.end) }
  claim if succeeds {
    @knows(result) and every label: Int {
      @has(result, label) == (entry_has(old @contents, id else 0, label) or loose.has(label))
    }
  }

  only = id else return @store_spans(loose)
  if loose.spans.is_empty() { return @set_of_entry(only) }
  entry = @entry(only)
  if loose.covers(entry.first, entry.last) { return @store_spans(loose) }

  match entry.parts {
    :leaf(at) => {
      var both = List<Span>()
      both.reserve_exact(entry.count + loose.spans.size)
      both.extend(@spans[at..at + entry.count])
      loose.append_to(edit both)
      proof spans.has_joined(@contents[only - 1], loose.clipped())
      prove both == @contents[only - 1] + loose.clipped()

      if loose.first() <= Int(entry.last) + 1 { spans.put_in_order(edit both) }
      @store_spans(Window { spans: both })
    }
    :halves(low, high) => {
      (first, last) = (min(entry.first, loose.first()), max(entry.last, loose.last()))
      middle = midpoint(first, last)
      proof midpoints_agree(first, entry.first, entry.last, last)
      (lower, upper): (Id?, Id?) = if entry.last < middle {
        (only, none)
      } else if entry.first >= middle {
        (none, only)
      } else {
        (low, high)
      }

      prove every label: Int {
        entry_has(@contents, lower else 0, label)
            == (entry_has(@contents, only, label) and label < middle)
          and entry_has(@contents, upper else 0, label)
            == (entry_has(@contents, only, label) and label >= middle)
      }

      below = @add_spans(lower, loose.below(middle))
      above = @add_spans(upper, loose.from(middle))
      prove are_halves(@contents, below, above, first, last)
      @join(below, above)
    }
  }
}

// Whether an entry has all of some loose spans' labels, which is quicker to find than their union.
// allow(may-not-terminate): each level is within a block of labels half as large, so there are 32.
fn LabelStore.has_all(self, id: Id, loose: Window) -> Bool {
  proved require loose.is_tidy() and id <= @contents.size
  claim if result {
    every label: Int {
      if loose.has(label) { entry_has(@contents, id, label) }
    }
  }

  if loose.spans.is_empty() { return true }
  (first, last) = (loose.first(), loose.last())
  var inner = id

  // allow(may-not-terminate): an entry's halves are older than it is.
  loop {
    invariant inner <= @contents.size and every label: Int {
      if entry_has(@contents, inner, label) { entry_has(@contents, id, label) }
    }

    entry = @entry(inner)
    if first < entry.first or entry.last < last { return false }
    match entry.parts {
      :leaf(at) => return loose.is_within(@spans[at..at + entry.count])
      :halves(low, high) => {
        middle = midpoint(entry.first, entry.last)
        if first < middle <= last {
          return @has_all(high, loose.from(middle)) and @has_all(low, loose.below(middle))
        }

        inner = if last < middle { low } else { high }
      }
    }
  }
}
