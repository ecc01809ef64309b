// Settles a union, which is to work out its labels and store them.

part of pending

// A union that new ones keep being made from, such as a grand total, is stored by itself once it
// has been searched through again this many times, unless it has very few ranges and notes.
const max_reuses = 2
const small_search = 32

// Works out a taint's labels, and stores them.
pub inline fn Pending.settle(edit self, taint: Taint, edit store: LabelStore) -> LabelSet
    fails Full {
  spec is_right = (old self).is_sound(old store) and (old self).knows(taint, old store)

  claim store.extends(old store)
  claim if is_right and succeeds {
    @is_sound(store)
      and @keeps(store, old self, old store)
      and (old self).comes_to(taint, old store, result, store)
  }

  var reused = clean
  set = @settle_alone(taint, edit reused, edit store)
  if reused != clean { _ = @settle_alone(copy reused, edit reused, edit store) }
  set
}

// The same, but it only names any reused union that's worth storing too.
fn Pending.settle_alone(
  edit self,
  taint: Taint,
  edit reused: Taint,
  edit store: LabelStore,
) -> LabelSet fails Full {
  spec is_right = (old self).is_sound(old store) and (old self).knows(taint, old store)

  claim store.extends(old store)
  claim if is_right and succeeds {
    @is_sound(store)
      and @keeps(store, old self, old store)
      and (old self).comes_to(taint, old store, result, store)
      and (reused == old reused or (old self).knows(reused, old store))
  }

  if taint.as_set() is some(set) { return set }
  index = @note_of(taint)
  if @notes[index].settled_at == taint.position() { return @notes[index].settled }

  set = @work_out(taint, @notes[index], edit reused, edit store)
  spec worked_out = self
  (@notes[index].settled_at, @notes[index].settled) = (u32(taint.position()), set)

  // If this total grows again, it will do so in a new note, which can start from the stored set.
  if edit @deltas.get(taint.position() + 1) is some(next) and next == vacant { next = wall }
  proof if is_right { settling_is_sound(worked_out, self, taint, set, store) }
  set
}

fn Pending.work_out(
  edit self,
  taint: Taint,
  note: Note,
  edit reused: Taint,
  edit store: LabelStore,
) -> LabelSet fails Full {
  spec is_right = (old self).is_sound(old store) and (old self).knows(taint, old store)

  proved require taint.is_pending()
  proved require if is_right { @notes.get(@index_of(taint)) == note }
  claim store.extends(old store)
  claim if is_right and succeeds {
    @is_sound(store)
      and @keeps(store, old self, old store)
      and (old self).comes_to(taint, old store, result, store)
      and @has_same_deltas(old self)
      and (reused == old reused or (old self).knows(reused, old store))
  }

  // There's nothing to search for if a program writes each union as soon as it has made it.
  if taint.position() == note.position
      and @settled(note.left) is some(left)
      and @settled(note.right) is some(right) {
    union = store.unite(left, right)
    proof if is_right { storing_is_sound(self, old store, store) }
    return union
  }

  found = @search(taint, proof_only(store))
  spec searched = self
  spec all = found
  var sets = take found.sets
  proof if is_right { marking_is_sound(old self, self, store) }
  note_count = found.notes.size
  var loose = @spans_of(take found.notes, proof_only(store))
  is_large = note_count + loose.size > small_search or not found.shared.is_empty()
  if is_large and found.reused != clean { reused = found.reused }
  prove if is_right {
    every label: Int {
      spans.has(loose, label) == (old self).marked_have(searched.notes, all.notes, label)
    }
  }

  if not found.shared.is_empty() {
    shared = found.shared.map(index => @notes[index].needed)
    prove if is_right {
      every label: Int {
        @any_has(shared, label, store)
          == (old self).shared_have(searched.notes, all.shared, label, store)
      }
    }

    @settle_shared(shared, edit sets, edit loose, edit store)
  }

  prove if is_right { @grew_from(store, old self, old store) }
  prove if is_right {
    every label: Int {
      (sets_have(sets, label, store) or spans.has(loose, label))
        == (old self).has(taint, label, old store)
    }
  }

  spec before_store = store
  union = store.union_all(sets, loose)
  proof if is_right { storing_is_sound(self, before_store, store) }
  union
}

// Returns a taint's set, if it has one already.
inline fn Pending.settled(self, taint: Taint) -> LabelSet? {
  claim every store: LabelStore {
    if @is_sound(store) and @knows(taint, store) and result is some(set) {
      @comes_to(taint, store, set, store)
    }
  }

  claim if @is_laid_out() and @is_noted(taint) and taint.is_pending() and result is none {
    @notes[@index_of(taint)].settled_at != taint.position()
  }

  claim if result is none { taint.is_pending() }

  if taint.as_set() is some(set) { return set }
  note = @notes[@note_of(taint)]
  if note.settled_at == taint.position() { note.settled } else { none }
}

// Replaces each pending union with its stored set.
pub fn Pending.settle_each(edit self, edit taints: [Taint], edit store: LabelStore) fails Full {
  spec is_right = (old self).is_sound(old store)
    and every taint in old taints { (old self).knows(taint, old store) }

  claim store.extends(old store) and taints.size == old taints.size
  claim every at in 0..taints.size {
    (old taints)[at].is_pending() or taints[at] == (old taints)[at]
  }

  claim if is_right and succeeds {
    @is_sound(store) and @keeps(store, old self, old store) and every at in 0..taints.size {
      (old self).comes_to((old taints)[at], old store, taints[at].set(), store)
    }
  }

  var reused = clean  // The notes are about to be dropped, so it's ignored.
  for done, edit taint in taints {
    invariant store.extends(old store)
      and every at in done..taints.size { taints[at] == (old taints)[at] }
    invariant if is_right {
      @is_sound(store) and @keeps(store, old self, old store) and every at in 0..done {
        (old self).comes_to((old taints)[at], old store, taints[at].set(), store)
      }
    }

    spec before_store = store
    if taint.is_pending() {
      taint = Taint.of(@settle_alone(taint, edit reused, edit store))
    }

    proof labels.extending_keeps_sets(before_store, store)
  }
}
