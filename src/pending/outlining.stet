// Finds out when a union's gaps have closed. It's then just a range, with no history to go through.
//
// For that, a note whose gaps are all near its end has an outline, which lists its labels.

part of pending

// An outline is kept until about this many more deltas are made, which is time for a hash to mix in
// a block.
const outline_count = 8192

// The labels of a note's first union, before any of its deltas.
type Outline { union: Taint, labels: Ragged }

inline fn Pending.keep_outline(edit self, outline: Outline, store: ProofOnly<LabelStore>) {
  claim if (old self).is_sound(store) and (old self).is_sound_outline(outline, store) {
    @is_sound(store) and @keeps(store, old self, store)
  }

  slot = outline.union.position() % outline_count
  @outlines.grow_to(slot + 1, none)
  @outlines[slot] = outline
  @last_outlined = outline.union.position()
  proof if (old self).is_sound(store) { keeps_all(old self, store, self, store) }
}

// If `a` is a range, `b` is a later one.
inline fn Pending.ragged_union(self, a: Taint, b: Taint, store: LabelStore) -> Ragged? {
  claim if @can_unite(a, b, store) and result is some(found) {
    every label: Int {
      found.has(label) == (@has(a, label, store) or @has(b, label, store))
    }
  }

  // Two ranges that are far apart are common, and this is quicker for them.
  if a.is_range() and b.start() > Int(a.end()) + ragged.reach { return none }

  ragged.union(try @as_ragged(a, store), try @as_ragged(b, store))
}

// Returns a taint's labels, if they're at hand and its gaps are near its end.
inline fn Pending.as_ragged(self, taint: Taint, store: LabelStore) -> Ragged? {
  spec is_right = @is_sound(store) and @knows(taint, store)

  claim if is_right and result is some(found) {
    every label: Int { found.has(label) == @has(taint, label, store) }
  }

  if taint.as_set() is some(set) { return store.as_ragged(set) }
  proof note_is_sound(self, taint, store)
  last = taint.position()
  if last > @last_outlined + max_room { return none }
  first = if @deltas[last] == wall { last } else { Int(@positions[@note_of(taint)]) }
  outline = try (try @outlines.get(first % outline_count))
  if outline.union.position() != first { return none }

  proof note_is_sound(self, outline.union, store)
  var found = outline.labels, end = outline.union.end()
  spec origin = end
  for position in first + 1..last + 1 {
    invariant if is_right {
      end == origin + distance(@deltas, position - 1) and every label: Int {
        found.has(label)
          == (outline.labels.has(label) or deltas_have(@deltas, position - 1, origin, label))
      }
    }

    span = span_after(end, @deltas[position])
    if not found.add(span) { return none }
    end = span.end
  }

  found
}
