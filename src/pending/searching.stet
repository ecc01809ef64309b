// Finds what a union is made of, by going back through the notes behind it. This stores nothing.

part of pending

// A union that new ones keep being made from, such as a grand total, is stored by itself once it
// has been searched through again this many times, unless it has very few ranges and notes.
const max_reuses = 2
const small_search = 32

// What a union is made of: some sets, some loose spans, and some pending unions whose notes have
// been searched too often. `reused` is a union behind it that's worth storing by itself.
type Pieces { sets: List<LabelSet>, loose: List<Span>, shared: List<Taint>, reused: Taint? }

inline fn Pending.pieces_of(edit self, union: Taint, store: ProofOnly<LabelStore>) -> Pieces {
  spec is_right = (old self).is_sound(store) and (old self).knows(union, store)

  claim if is_right {
    @grew_from(store, old self, store) and @are_pieces(result, union, store)
  }

  claim if is_right and result.reused is some(reused) {
    reused.is_pending() and (old self).knows(reused, store)
  }

  found = @search(union, store)
  spec searched = found
  proof if is_right { marking_is_sound(old self, self, store) }

  note_count = found.notes.size
  loose = @spans_of(take found.notes, store)
  shared = found.shared.map(index => @notes[index].needed)
  proof if is_right {
    found_is_in_pieces(old self, self, union, searched, loose, shared, store)
  }

  is_large = note_count + loose.size > small_search or not shared.is_empty()
  Pieces {
    sets: take found.sets,
    loose,
    shared,
    reused: if is_large { found.reused } else { none },
  }
}

// The same pieces, as a search finds them. It has the notes whose ranges are to be loose spans, and
// those that are shared, by index. A note's ranges are its deltas, and its right operand if that's
// one. `reused` is a union on the way that has reached `max_reuses`.
type Found {
  sets: List<LabelSet> = [],
  notes: List<Int> = [],
  shared: List<Int> = [],
  reused: Taint? = none,
}

// Marks each note that a union needs, and counts the visit.
fn Pending.search(edit self, root: Taint, store: ProofOnly<LabelStore>) -> Found {
  spec is_right = (old self).is_sound(store) and (old self).knows(root, store)

  claim if is_right {
    @differs_by_marks(old self) and (old self).is_made_of(root, result, @notes, store)
  }

  claim if is_right and result.reused is some(reused) {
    reused.is_pending() and (old self).knows(reused, store)
  }

  @searches += 1
  var found = Found {}, waiting: List<Taint> = [root], near = @notes.size

  // From this place in `waiting` on, it's among notes that an earlier search has been through.
  var revisits_from = Int.max_value()

  // allow(may-not-terminate): a note's operands are only added the first time that it's reached.
  while waiting.pop() is some(taint) {
    invariant @searches == old @searches + 1
    invariant if is_right { @differs_by_marks(old self) }
    invariant if is_right { (old self).finds_only(root, found, waiting, @notes, store) }
    invariant if is_right {
      (old self).misses_nothing(root, found, waiting, @notes, store)
    }

    invariant if is_right and found.reused is some(reused) {
      reused.is_pending() and (old self).knows(reused, store)
    }

    if waiting.size < revisits_from { revisits_from = Int.max_value() }
    proof note_is_sound(old self, taint, store)
    if taint.as_set() is some(set) {
      found.sets.push(set)
      continue
    }

    (index, position) = (@note_near(taint, near), u32(taint.position()))
    near = index
    prove if is_right { index == (old self).index_of(taint) }
    edit note = @notes[index]
    if note.settled_at == position {
      found.sets.push(note.settled)
    } else if note.search == @searches {
      if position > note.needed.position() { note.needed = taint }
    } else {
      // This is where the search goes from new notes into old ones, which is a reuse.
      if note.visits > 0 and waiting.size < revisits_from {
        revisits_from = waiting.size
        note.reuses = if note.needed == taint { min(note.reuses + 1, max_reuses) } else { 0 }
        if note.reuses == max_reuses { found.reused = taint }
      }

      // Going through the same notes for each of many unions would take quadratic time.
      if note.visits >= max_visits {
        found.shared.push(index)
      } else {
        note.visits += 1
        found.notes.push(index)
        waiting.push(note.left)
        if not note.right.is_range() { waiting.push(note.right) }
      }

      (note.search, note.needed) = (@searches, taint)
    }
  }

  proof if is_right { search_is_complete(old self, root, found, @notes, store) }
  found
}

// The same, but it looks first among the notes around this one.
inline fn Pending.note_near(self, taint: Taint, near: Int) -> Int {
  claim if @is_laid_out() and @is_noted(taint) { result == @index_of(taint) }

  position = taint.position()
  (start, end) = (max(near - 64, 0), min(near + 64, @positions.size))
  if @positions[start] > position or @positions[end - 1] < position { return @note_of(taint) }
  start + @positions[start..end].partition_point(wall_at => wall_at <= position) - 1
}

// Returns the ranges in the notes that a search found.
fn Pending.spans_of(self, take indexes: List<Int>, store: ProofOnly<LabelStore>) -> List<Span> {
  spec is_right = @is_sound(store) and every index in old indexes { @is_marked(@notes, index) }

  claim if is_right {
    spans.none_is_empty(result) and every label: Int {
      spans.has(result, label) == @marked_have(@notes, old indexes, label)
    }
  }

  // Older notes mostly have lower labels, so this order needs less sorting and misses the cache
  // less.
  indexes.sort_by_int(index => index)
  var bounds = Span { start: u32.max_value(), end: 0 }, count = 0

  prove if is_right {
    every index in indexes { @is_marked(@notes, index) }
  }

  for done, index in indexes {
    invariant if is_right {
      count >= 0 and every label: Int {
        if @marked_have(@notes, indexes[..done], label) {
          count > 0 and bounds.start <= label < bounds.end
        }
      }
    }

    note = @notes[index]
    proof if is_right { note_is_sound(self, note.needed, store) }
    if note.origin == 0 { continue }
    count += note.needed.position() - note.position + 1
    bounds.start = min(bounds.start, note.origin - u32(note.right.size()))
    bounds.end = max(bounds.end, note.needed.end())
  }

  if count == 0 { return [] }
  var collector = Collector.new(bounds, count)
  for done, index in indexes {
    invariant if is_right {
      collector.is_for(bounds) and every label: Int {
        collector.has(label) == @marked_have(@notes, indexes[..done], label)
      }
    }

    note = @notes[index]
    proof if is_right { note_is_sound(self, note.needed, store) }

    @collect(note, edit collector, proof_only(bounds))
  }

  collector.finish()
}

inline fn Pending.collect(self, note: Note, edit collector: Collector, bounds: ProofOnly<Span>) {
  spec is_right = (old collector).is_for(bounds)
    and wall_of(@deltas, note.needed.position()) == note.position
    and every label: Int {
      if @ranges_have(note, label) { bounds.start <= label < bounds.end }
    }

  claim if is_right {
    collector.is_for(bounds) and every label: Int {
      collector.has(label) == ((old collector).has(label) or @ranges_have(note, label))
    }
  }

  prove if note.right.is_range() {
    @ranges_have(note, note.right.start()) and @ranges_have(note, note.right.end() - 1)
  }

  if note.right.is_range() { collector.add(note.right.span()) }
  spec before = collector
  var end = note.origin
  for done, delta in @deltas_of(note, note.needed) {
    invariant if is_right {
      collector.is_for(bounds)
        and end == note.origin + distance(@deltas, note.position + done)
        and every label: Int {
          collector.has(label)
            == (before.has(label) or deltas_have(@deltas, note.position + done, note.origin, label))
        }
    }

    span = span_after(end, delta)
    proof if is_right {
      delta_adds_span(@deltas, note.position + done + 1, note.needed.position(), note.origin, span)
    }

    // Most deltas add one label, and the inlined `add` is quicker where it can see that.
    if delta <= longer {
      collector.add(Span { start: span.end - 1, end: span.end })
    } else {
      collector.add(span)
    }

    end = span.end
  }
}

// A note's deltas, as far as one of its unions goes.
inline fn Pending.deltas_of(self, note: Note, union: Taint) -> [u16] {
  @deltas[note.position + 1..union.position() + 1]
}
