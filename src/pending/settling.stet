// Settles a union, which is to work out its labels and store them.

part of pending

// Returns a taint's set, and stores it if need be. If the search finds a reused union, it stores
// that too, for the next union that's made from it.
pub inline fn Pending.settle(edit self, taint: Taint, edit store: LabelStore) -> LabelSet
    fails Full {
  spec is_right = (old self).is_sound(old store) and (old self).knows(taint, old store)

  claim store.extends(old store)
  claim if is_right and succeeds { @has_settled(store, old self, old store, taint, result) }

  if taint.as_set() is some(set) { return set }
  index = @note_of(taint)
  if @store_without_search(taint, index, edit store) is some(set) { return set }

  pieces = @pieces_of(taint, proof_only(store))
  reused = copy pieces.reused
  set = @store_pieces(taint, index, pieces, edit store)
  if reused is some(union) { _ = @store_union(union, edit store) }
  set
}

// Replaces each pending union with its stored set. It's for when the notes are about to be dropped,
// so it stores no reused union.
pub fn Pending.settle_each(edit self, edit taints: [Taint], edit store: LabelStore) fails Full {
  spec is_right = (old self).is_sound(old store)
    and every taint in old taints { (old self).knows(taint, old store) }

  claim store.extends(old store) and taints.size == old taints.size
  claim every at in 0..taints.size {
    (old taints)[at].is_pending() or taints[at] == (old taints)[at]
  }

  claim if is_right and succeeds {
    @is_sound(store) and @keeps(store, old self, old store) and every at in 0..taints.size {
      (old self).comes_to((old taints)[at], old store, taints[at].set(), store)
    }
  }

  for done, edit taint in taints {
    invariant store.extends(old store)
      and every at in done..taints.size { taints[at] == (old taints)[at] }
    invariant if is_right {
      @is_sound(store) and @keeps(store, old self, old store) and every at in 0..done {
        (old self).comes_to((old taints)[at], old store, taints[at].set(), store)
      }
    }

    spec before_store = store
    if taint.is_pending() { taint = Taint.of(@store_union(taint, edit store)) }

    proof labels.extending_keeps_sets(before_store, store)
  }
}

// Returns a pending union's set, and stores it if need be.
fn Pending.store_union(edit self, union: Taint, edit store: LabelStore) -> LabelSet fails Full {
  spec is_right =
    (old self).is_sound(old store) and union.is_pending() and (old self).knows(union, old store)

  claim store.extends(old store)
  claim if is_right and succeeds { @has_settled(store, old self, old store, union, result) }

  index = @note_of(union)
  if @store_without_search(union, index, edit store) is some(set) { return set }
  pieces = @pieces_of(union, proof_only(store))
  @store_pieces(union, index, pieces, edit store)
}

// From here on, `index` is that of the union's note.

// There's nothing to search for if a union has its set already, or is of just two that do. That's
// so if a program writes each union as soon as it has made it.
inline fn Pending.store_without_search(
  edit self,
  union: Taint,
  index: Int,
  edit store: LabelStore,
) -> LabelSet? fails Full {
  spec is_right = (old self).is_noted_at(union, index, old store)

  claim store.extends(old store)
  claim if succeeds and result is none { identical(self, old self) and identical(store, old store) }
  claim if is_right and succeeds and result is some(set) {
    @has_settled(store, old self, old store, union, set)
  }

  note = @notes[index]
  if note.settled_at == union.position() { return note.settled }
  if union.position() != note.position { return none }

  proof note_is_sound(self, union, store)
  set = store.unite(try @settled(note.left), try @settled(note.right))
  proof if is_right { storing_is_sound(self, old store, store) }
  @record_set(union, index, set, proof_only(store))
  set
}

// Stores the set that a union's pieces come to.
fn Pending.store_pieces(
  edit self,
  union: Taint,
  index: Int,
  take pieces: Pieces,
  edit store: LabelStore,
) -> LabelSet fails Full {
  spec is_right = (old self).is_noted_at(union, index, old store)
    and (old self).are_pieces(old pieces, union, old store)

  claim store.extends(old store)
  claim if is_right and succeeds { @has_settled(store, old self, old store, union, result) }

  var sets = take pieces.sets, loose = take pieces.loose
  if not pieces.shared.is_empty() {
    @add_shared(pieces.shared, edit sets, edit loose, edit store)
  }

  spec before_store = store
  set = store.union_all(sets, loose)
  proof if is_right { storing_is_sound(self, before_store, store) }
  @record_set(union, index, set, proof_only(store))
  set
}

// Keeps a union's set in its note.
inline fn Pending.record_set(
  edit self,
  union: Taint,
  index: Int,
  set: LabelSet,
  store: ProofOnly<LabelStore>,
) {
  spec is_right =
    (old self).is_noted_at(union, index, store) and (old self).comes_to(union, store, set, store)

  claim if is_right { @is_sound(store) and @keeps(store, old self, store) }

  (@notes[index].settled_at, @notes[index].settled) = (u32(union.position()), set)

  // If this total grows again, it will do so in a new note, which can start from the stored set.
  if edit @deltas.get(union.position() + 1) is some(next) and next == vacant { next = wall }
  proof if is_right { settling_is_sound(old self, self, union, set, store) }
}

// Returns a taint's set, if it has one already.
inline fn Pending.settled(self, taint: Taint) -> LabelSet? {
  claim every store: LabelStore {
    if @is_sound(store) and @knows(taint, store) and result is some(set) {
      @comes_to(taint, store, set, store)
    }
  }

  claim if @is_laid_out() and @is_noted(taint) and taint.is_pending() and result is none {
    @notes[@index_of(taint)].settled_at != taint.position()
  }

  claim if result is none { taint.is_pending() }

  if taint.as_set() is some(set) { return set }
  note = @notes[@note_of(taint)]
  if note.settled_at == taint.position() { note.settled } else { none }
}
