// Stores the subtotals of a history that many unions share, so that searches can stop there.

part of pending

// Storing a note's operands takes about as long as this many searches through it, and takes memory
// for good. So it's put off until they've been made.
const max_visits = 32

// Each of a note's deltas may change another leaf of a large set. So once they've been read a few
// times more than that, the union at the end of each block of them is stored, and is started from.
const max_reads = max_visits + 4
const block_size = 16

// Adds some shared unions to `sets` and `loose`, without searching through their notes.
fn Pending.add_shared(
  edit self,
  unions: [Taint],
  edit sets: List<LabelSet>,
  edit loose: List<Span>,
  edit store: LabelStore,
) fails Full {
  spec is_right = (old self).is_sound(old store)
    and (every union in unions { union.is_pending() and (old self).knows(union, old store) })
    and are_known(old sets, old store)
    and spans.none_is_empty(old loose)

  claim store.extends(old store)
  claim if is_right and succeeds {
    @grew_from(store, old self, old store) and every label: Int {
      (sets_have(sets, label, store) or spans.has(loose, label))
        == (sets_have(old sets, label, old store)
          or spans.has(old loose, label)
          or (old self).any_has(unions, label, old store))
    }
  }

  for done, union in unions {
    invariant if is_right {
      @grew_from(store, old self, old store)
        and are_known(sets, store)
        and spans.none_is_empty(loose)
    }

    invariant if is_right {
      every label: Int {
        (sets_have(sets, label, store) or spans.has(loose, label))
          == (sets_have(old sets, label, old store)
            or spans.has(old loose, label)
            or (old self).any_has(unions[..done], label, old store))
      }
    }

    spec (before_store, before_sets) = (store, sets)
    @replace_operands(@note_of(union), edit store)
    set = @stored_part(union, edit loose, edit store)
    sets.push(set)

    proof sets_are_kept(before_sets, before_store, store)
  }

  spans.put_in_order(edit loose)
}

// Replaces a note's operands with their stored union, and does so for all the notes behind it.
fn Pending.replace_operands(edit self, root: Int, edit store: LabelStore) fails Full {
  spec is_right = (old self).is_sound(old store) and 0 <= root < old @notes.size

  claim store.extends(old store)
  claim if is_right and succeeds {
    @grew_from(store, old self, old store) and @notes[root].right == clean
  }

  var waiting: List<Int> = [root]

  // allow(may-not-terminate): a note's operands are older than it is.
  while waiting.last() is some(index) {
    invariant if is_right { @grew_from(store, old self, old store) }
    invariant if is_right { waiting.first() == root or @notes[root].right == clean }

    spec (before, before_store) = (self, store)
    (left, right) = (@notes[index].left, @notes[index].right)
    prove if is_right { @is_laid_out() and @is_sound_note(@notes[index], store) }
    if (@note_to_replace(left) else @note_to_replace(right)) is some(earlier) {
      waiting.push(earlier)
      continue
    }

    of_left = @store_operand(left, edit store)
    spec left_store = store
    of_right = @store_operand(right, edit store)
    proof labels.extending_keeps_sets(left_store, store)
    spec right_store = store
    spec read = self
    union = store.union(of_left, of_right)
    (@notes[index].left, @notes[index].right) = (Taint.of(union), clean)
    proof if is_right {
      replacing_is_sound(read, right_store, self, store, index, union)
      growth_adds_up(old self, old store, read, right_store, self, store)
    }

    _ = waiting.pop()
  }
}

// Returns a taint's note, if its operands have to be replaced before the taint can be stored.
fn Pending.note_to_replace(self, taint: Taint) -> Int? {
  claim if @is_laid_out() and (not taint.is_pending() or @is_noted(taint)) and result is none {
    @is_ready(taint)
  }

  if not taint.is_pending() { return none }
  index = @note_of(taint)
  if @notes[index].right == clean or @notes[index].settled_at == taint.position() {
    none
  } else {
    index
  }
}

// Returns the set of a note's operand, once `note_to_replace` has found nothing to do for it.
fn Pending.store_operand(edit self, taint: Taint, edit store: LabelStore) -> LabelSet fails Full {
  spec is_right = (old self).is_sound(old store)
    and (old self).knows(taint, old store)
    and (old self).is_ready(taint)

  claim store.extends(old store)
  claim if is_right and succeeds {
    @grew_from(store, old self, old store)
      and @differs_by_marks(old self)
      and (old self).comes_to(taint, old store, result, store)
  }

  if @settled(taint) is some(set) { return set }

  var loose = List<Span>()
  most = @stored_part(taint, edit loose, edit store)
  if loose.is_empty() { return most }
  spans.put_in_order(edit loose)
  spec before_store = store
  union = store.union_all([most], loose)
  proof if is_right { storing_is_sound(self, before_store, store) }
  union
}

// Returns a stored part of a union whose note's operands have been replaced, and adds the rest of
// it to `loose`.
fn Pending.stored_part(
  edit self,
  taint: Taint,
  edit loose: List<Span>,
  edit store: LabelStore,
) -> LabelSet fails Full {
  spec is_right = (old self).is_sound(old store)
    and taint.is_pending()
    and (old self).knows(taint, old store)
    and (old @notes)[(old self).index_of(taint)].right == clean
    and spans.none_is_empty(old loose)

  claim store.extends(old store)
  claim if is_right and succeeds {
    @grew_from(store, old self, old store)
      and @differs_by_marks(old self)
      and store.knows(result)
      and spans.none_is_empty(loose)
      and every label: Int {
        (store.has(result, label) or spans.has(loose, label))
          == ((old self).has(taint, label, old store) or spans.has(old loose, label))
      }
  }

  proof note_is_sound(self, taint, store)
  index = @note_of(taint)
  note = copy @notes[index]
  if note.visits < max_reads { @notes[index].visits += 1 }
  proof if is_right { marking_is_sound(old self, self, store) }

  var set = note.left.as_set() else panic("the operands have been replaced by their union")
  var rest = List<Span>(), end = note.origin
  for position in Int(note.position) + 1..taint.position() + 1 {
    invariant store.extends(old store)
    invariant if is_right {
      @grew_from(store, old self, old store) and @differs_by_marks(old self)
    }

    invariant if is_right {
      store.knows(set)
        and spans.none_is_empty(rest)
        and end == note.origin + distance(old @deltas, position - 1)
        and every label: Int {
          (store.has(set, label) or spans.has(rest, label))
            == (deltas_have(old @deltas, position - 1, note.origin, label)
              or (old self).operands_have(note, label, old store))
        }
    }

    span = span_after(end, @deltas[position])
    rest.push(span)
    end = span.end
    if note.visits >= max_reads and rest.size == block_size {
      so_far = Taint.pending_at(position, end)
      proof note_is_sound(old self, so_far, old store)
      set = @store_block(so_far, set, edit rest, edit store)
      rest.clear()
    }
  }

  loose.extend(rest)
  set
}

// Returns the set of the union at a block's end, given the set before that block and its ranges.
fn Pending.store_block(
  edit self,
  taint: Taint,
  earlier: LabelSet,
  edit block: List<Span>,
  edit store: LabelStore,
) -> LabelSet fails Full {
  spec is_right = (old self).is_sound(old store)
    and (old self).knows(taint, old store)
    and (old store).knows(earlier)
    and spans.none_is_empty(old block)
    and every label: Int {
      (old self).has(taint, label, old store)
        == ((old store).has(earlier, label) or spans.has(old block, label))
    }

  claim store.extends(old store)
  claim if is_right and succeeds {
    @grew_from(store, old self, old store)
      and @differs_by_marks(old self)
      and (old self).comes_to(taint, old store, result, store)
  }

  if @blocks.get(taint) is some(known) { return known }
  spans.put_in_order(edit block)
  set = store.union_all([earlier], block)
  @blocks[taint] = set
  proof if is_right { grows(old self, old store, self, store) }
  set
}
