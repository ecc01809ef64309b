// Why settling a union stores just its labels, and changes no other.

part of pending

// What's known of a union's note.
proof fn note_is_sound(unions: Pending, taint: Taint, store: LabelStore) {
  claim if unions.is_sound(store) { unions.is_laid_out() }
  claim if unions.is_sound(store) and taint.is_pending() and unions.is_noted(taint) {
    note = unions.notes[unions.index_of(taint)]
    unions.is_sound_note(note, store)
      and wall_of(unions.deltas, taint.position()) == note.position
      and (if note.origin == 0 { taint.position() == note.position })
      and every label: Int {
        unions.has(taint, label, store)
          == (deltas_have(unions.deltas, taint.position(), note.origin, label)
            or unions.operands_have(note, label, store))
      }
  }
}

// A union has the labels of the earlier ones in its note.
proof fn deltas_grow(deltas: [u16], from: Int, to: Int, origin: Int) {
  claim if wall_of(deltas, to) <= from <= to {
    every label: Int {
      if deltas_have(deltas, from, origin, label) { deltas_have(deltas, to, origin, label) }
    }
  }

  decreases to - from

  if from < to { deltas_grow(deltas, from, to - 1, origin) }
}

proof fn delta_adds_span(deltas: [u16], at: Int, last: Int, origin: Int, span: Span) {
  require wall_of(deltas, last) < at <= last
  require span.end == origin + distance(deltas, at),
    span.end - span.start == if deltas[at] <= longer { 1 } else { deltas[at] - longer }
  claim span.start < span.end
    and deltas_have(deltas, last, origin, span.start)
    and deltas_have(deltas, last, origin, span.end - 1)
  claim every label: Int {
    deltas_have(deltas, at, origin, label)
      == (deltas_have(deltas, at - 1, origin, label) or span.start <= label < span.end)
  }
}

spec fn Pending.has_same_deltas(self, earlier: Pending) -> Bool {
  @deltas == earlier.deltas and @positions == earlier.positions
}

spec fn Pending.remembers_as(self, earlier: Pending) -> Bool {
  @recent == earlier.recent and @outlines == earlier.outlines
}

// Whether it differs only in how much of it has been stored.
spec fn Pending.grew_from(
  self,
  store: LabelStore,
  earlier: Pending,
  earlier_store: LabelStore,
) -> Bool {
  @is_sound(store)
    and @keeps(store, earlier, earlier_store)
    and @has_same_deltas(earlier)
    and @notes.size == earlier.notes.size
    and every index in 0..@notes.size {
      every label: Int {
        @operands_have(@notes[index], label, store)
          == earlier.operands_have(earlier.notes[index], label, earlier_store)
      }
    }
}

proof fn growth_adds_up(
  first: Pending,
  first_store: LabelStore,
  second: Pending,
  second_store: LabelStore,
  third: Pending,
  third_store: LabelStore,
) {
  require second.grew_from(second_store, first, first_store),
    third.grew_from(third_store, second, second_store)
  claim third.grew_from(third_store, first, first_store)
}

proof fn grows(before: Pending, before_store: LabelStore, after: Pending, store: LabelStore) {
  require before.is_sound(before_store), after.follows(store, before, before_store)
  require after.has_same_deltas(before),
    after.remembers_as(before),
    after.notes.size == before.notes.size
  require every index in 0..after.notes.size {
    (note, was) = (after.notes[index], before.notes[index])
    note.settled_at == was.settled_at
      and note.settled == was.settled
      and 0 <= note.search <= after.searches
  }

  require identical(after.blocks, before.blocks) or every taint, set in after.blocks {
    before.blocks.get(taint) == set
      or (before.knows(taint, before_store) and before.comes_to(taint, before_store, set, store))
  }

  claim after.grew_from(store, before, before_store)

  keeps_all(before, before_store, after, store)
}

proof fn storing_is_sound(unions: Pending, before_store: LabelStore, store: LabelStore) {
  require unions.is_sound(before_store), store.extends(before_store)
  claim unions.grew_from(store, unions, before_store)

  grows(unions, before_store, unions, store)
}

proof fn replacing_is_sound(
  before: Pending,
  before_store: LabelStore,
  after: Pending,
  store: LabelStore,
  index: Int,
  union: LabelSet,
) {
  require before.is_sound(before_store), store.extends(before_store), 0 <= index < before.notes.size
  require store.knows(union),
    every label: Int {
      store.has(union, label) == before.operands_have(before.notes[index], label, before_store)
    }

  require after.has_same_deltas(before),
    after.remembers_as(before),
    after.searches == before.searches,
    identical(after.blocks, before.blocks)
  require after.notes == before.notes.with_item_at(index, Note {
    ..before.notes[index],
    left: Taint.of(union),
    right: clean,
  })

  claim after.grew_from(store, before, before_store)

  grows(before, before_store, after, store)
}

proof fn settling_is_sound(
  before: Pending,
  after: Pending,
  taint: Taint,
  set: LabelSet,
  store: LabelStore,
) {
  require before.is_sound(store),
    taint.is_pending(),
    before.is_noted(taint),
    before.comes_to(taint, store, set, store)
  require only_fills(before.deltas, after.deltas),
    after.positions == before.positions,
    after.remembers_as(before),
    after.searches == before.searches,
    identical(after.blocks, before.blocks)
  require after.notes == before.notes.with_item_at(before.index_of(taint), Note {
    ..before.notes[before.index_of(taint)],
    settled_at: u32(taint.position()),
    settled: set,
  })

  claim after.is_sound(store) and after.keeps(store, before, store)

  note_is_sound(before, taint, store)
  keeps_all(before, store, after, store)
  filling_keeps_deltas(before.deltas, after.deltas, taint.position())
}

// Whether `store_operand` can work out a taint from its own note.
spec fn Pending.is_ready(self, taint: Taint) -> Bool {
  not taint.is_pending()
    or (@notes.get(@index_of(taint)) is some(note)
      and (note.right == clean or note.settled_at == taint.position()))
}

// Whether its notes differ only in their marks.
spec fn Pending.differs_by_marks(self, earlier: Pending) -> Bool {
  @has_same_deltas(earlier)
    and @remembers_as(earlier)
    and @notes.size == earlier.notes.size
    and every index in 0..@notes.size {
      note = @notes[index]
      note == Note {
        ..earlier.notes[index],
        search: note.search,
        needed: note.needed,
        visits: note.visits,
        reuses: note.reuses,
      } and 0 <= note.search <= @searches
    }
}

proof fn marking_is_sound(before: Pending, after: Pending, store: LabelStore) {
  require before.is_sound(store),
    after.differs_by_marks(before),
    identical(after.blocks, before.blocks)
  claim after.grew_from(store, before, store)

  grows(before, store, after, store)
}

spec fn are_known(sets: [LabelSet], store: LabelStore) -> Bool {
  every at in 0..sets.size { store.knows(sets[at]) }
}

spec fn sets_have(sets: [LabelSet], label: Int, store: LabelStore) -> Bool {
  any at in 0..sets.size { store.has(sets[at], label) }
}

spec fn Pending.any_has(self, taints: [Taint], label: Int, store: LabelStore) -> Bool {
  any at in 0..taints.size { @has(taints[at], label, store) }
}

proof fn sets_are_kept(sets: [LabelSet], earlier: LabelStore, later: LabelStore) {
  claim if later.extends(earlier) and are_known(sets, earlier) {
    are_known(sets, later) and every label: Int {
      sets_have(sets, label, later) == sets_have(sets, label, earlier)
    }
  }
}

spec fn Pending.is_noted_at(self, union: Taint, index: Int, store: LabelStore) -> Bool {
  @is_sound(store) and union.is_pending() and @knows(union, store) and @index_of(union) == index
}

spec fn Pending.are_pieces(self, pieces: Pieces, whole: Taint, store: LabelStore) -> Bool {
  are_known(pieces.sets, store)
    and spans.none_is_empty(pieces.loose)
    and (every union in pieces.shared { union.is_pending() and @knows(union, store) })
    and every label: Int {
      @has(whole, label, store)
        == (sets_have(pieces.sets, label, store)
          or spans.has(pieces.loose, label)
          or @any_has(pieces.shared, label, store))
    }
}

// From here on, `marked` is a copy of the notes that a search has written to.

// Whether a note's `needed` is one of its own unions.
spec fn Pending.is_marked(self, marked: [Note], index: Int) -> Bool {
  0 <= index < marked.size
    and marked[index].needed.is_pending()
    and @is_noted(marked[index].needed)
    and @index_of(marked[index].needed) == index
}

spec fn Pending.ranges_have(self, note: Note, label: Int) -> Bool {
  note.right.in_range(label) or deltas_have(@deltas, note.needed.position(), note.origin, label)
}

spec fn Pending.marked_have(self, marked: [Note], indexes: [Int], label: Int) -> Bool {
  any at in 0..indexes.size {
    0 <= indexes[at] < marked.size and @ranges_have(marked[indexes[at]], label)
  }
}

spec fn Pending.shared_have(
  self,
  marked: [Note],
  indexes: [Int],
  label: Int,
  store: LabelStore,
) -> Bool {
  any at in 0..indexes.size {
    0 <= indexes[at] < marked.size and @has(marked[indexes[at]].needed, label, store)
  }
}

spec fn Pending.found_has(
  self,
  found: Found,
  marked: [Note],
  label: Int,
  store: LabelStore,
) -> Bool {
  sets_have(found.sets, label, store)
    or @marked_have(marked, found.notes, label)
    or @shared_have(marked, found.shared, label, store)
}

spec fn Pending.is_made_of(
  self,
  root: Taint,
  found: Found,
  marked: [Note],
  store: LabelStore,
) -> Bool {
  are_known(found.sets, store)
    and (every index in found.notes { @is_marked(marked, index) })
    and (every index in found.shared { @is_marked(marked, index) })
    and every label: Int {
      @has(root, label, store) == @found_has(found, marked, label, store)
    }
}

spec fn Pending.is_part(self, part: Taint, root: Taint, store: LabelStore) -> Bool {
  @knows(part, store) and every label: Int {
    if @has(part, label, store) { @has(root, label, store) }
  }
}

// Whether all that a search has found, or has still to look at, is part of its root.
spec fn Pending.finds_only(
  self,
  root: Taint,
  found: Found,
  waiting: [Taint],
  marked: [Note],
  store: LabelStore,
) -> Bool {
  (every at in 0..waiting.size { @is_part(waiting[at], root, store) })
    and are_known(found.sets, store)
    and (every label: Int {
      if sets_have(found.sets, label, store) { @has(root, label, store) }
    })
    and (every index in found.notes { @is_reached(root, marked, index, store) })
    and (every index in found.shared { @is_reached(root, marked, index, store) })
    and (every index in 0..marked.size {
      if marked[index].search == @searches + 1 { found.notes.has(index) or found.shared.has(index) }
    })
}

// Whether a search has marked a note as needed, and for no more than its root has.
spec fn Pending.is_reached(
  self,
  root: Taint,
  marked: [Note],
  index: Int,
  store: LabelStore,
) -> Bool {
  @is_marked(marked, index)
    and @is_part(marked[index].needed, root, store)
    and marked[index].search == @searches + 1
}

// Whether a search has come to a taint, or will.
spec fn Pending.is_seen(
  self,
  taint: Taint,
  found: Found,
  waiting: [Taint],
  marked: [Note],
  store: LabelStore,
) -> Bool {
  waiting.has(taint)
    or (any at in 0..found.sets.size { @comes_to(taint, store, found.sets[at], store) })
    or (taint.is_pending()
      and marked.get(@index_of(taint)) is some(note)
      and note.search == @searches + 1
      and taint.position() <= note.needed.position())
}

spec fn Pending.misses_nothing(
  self,
  root: Taint,
  found: Found,
  waiting: [Taint],
  marked: [Note],
  store: LabelStore,
) -> Bool {
  @is_seen(root, found, waiting, marked, store)
    and every index in 0..min(@notes.size, marked.size) {
      note = @notes[index]
      marked[index].search != @searches + 1
        or found.shared.has(index)
        or (@is_seen(note.left, found, waiting, marked, store)
          and (note.right.is_range() or @is_seen(note.right, found, waiting, marked, store)))
    }
}

spec fn Pending.has_searched(
  self,
  root: Taint,
  found: Found,
  marked: [Note],
  store: LabelStore,
) -> Bool {
  @is_sound(store)
    and @knows(root, store)
    and marked.size == @notes.size
    and (every index in 0..marked.size {
      marked[index].right == @notes[index].right and marked[index].origin == @notes[index].origin
    })
    and @finds_only(root, found, [], marked, store)
    and @misses_nothing(root, found, [], marked, store)
}

proof fn search_is_complete(
  unions: Pending,
  root: Taint,
  found: Found,
  marked: [Note],
  store: LabelStore,
) {
  require unions.has_searched(root, found, marked, store)
  claim unions.is_made_of(root, found, marked, store)

  seen_is_found(unions, root, found, marked, store, root)
  prove every index in found.notes {
    every label: Int {
      if unions.ranges_have(marked[index], label)
          or unions.operands_have(unions.notes[index], label, store) {
        unions.has(root, label, store)
      }
    }
  }
}

proof fn seen_is_found(
  unions: Pending,
  root: Taint,
  found: Found,
  marked: [Note],
  store: LabelStore,
  taint: Taint,
) {
  require unions.has_searched(root, found, marked, store)
  require unions.knows(taint, store), unions.is_seen(taint, found, [], marked, store)
  claim every label: Int {
    if unions.has(taint, label, store) { unions.found_has(found, marked, label, store) }
  }

  decreases depth(taint)

  if not any at in 0..found.sets.size { unions.comes_to(taint, store, found.sets[at], store) } {
    index = unions.index_of(taint)
    note = unions.notes[index]
    prove (found.notes.has(index) or found.shared.has(index)) and unions.is_marked(marked, index)
    note_is_sound(unions, taint, store)
    note_is_sound(unions, marked[index].needed, store)
    deltas_grow(unions.deltas, taint.position(), marked[index].needed.position(), note.origin)
    if not found.shared.has(index) {
      seen_is_found(unions, root, found, marked, store, note.left)
      if not note.right.is_range() {
        seen_is_found(unions, root, found, marked, store, note.right)
      }
    }
  }
}

// The notes that a search found have the same labels as the pieces that are made from them.
proof fn found_is_in_pieces(
  before: Pending,
  after: Pending,
  root: Taint,
  found: Found,
  loose: [Span],
  shared: [Taint],
  store: LabelStore,
) {
  require before.is_sound(store), after.grew_from(store, before, store)
  require before.is_made_of(root, found, after.notes, store)
  require every label: Int {
    spans.has(loose, label) == after.marked_have(after.notes, found.notes, label)
  }

  require shared == found.shared.map(index => after.notes[index].needed)
  claim every union in shared { union.is_pending() and after.knows(union, store) }
  claim every label: Int {
    spans.has(loose, label) == before.marked_have(after.notes, found.notes, label)
  }

  claim every label: Int {
    after.any_has(shared, label, store)
      == before.shared_have(after.notes, found.shared, label, store)
  }
}
