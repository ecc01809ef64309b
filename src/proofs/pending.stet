// What a note's deltas mean, and why noting a union changes no other.

part of pending

// Whether there's a delta here that adds labels.
spec fn is_filled(deltas: [u16], at: Int) -> Bool {
  0 <= at < deltas.size and deltas[at] != vacant and deltas[at] != wall
}

// The position just before the run of filled deltas that ends here.
spec fn wall_of(deltas: [u16], at: Int) -> Int {
  claim result <= at and not is_filled(deltas, result)
  claim every between in result + 1..at + 1 { is_filled(deltas, between) }
  decreases at + 1

  if is_filled(deltas, at) { wall_of(deltas, at - 1) } else { at }
}

// How far those deltas move the end on.
spec fn distance(deltas: [u16], at: Int) -> Int {
  claim result >= 0
  decreases at + 1

  if not is_filled(deltas, at) { return 0 }
  distance(deltas, at - 1)
    + if deltas[at] <= longer { Int(deltas[at]) } else { deltas[at] - longer }
}

// Whether those deltas add a label, if they count from `origin`.
spec fn deltas_have(deltas: [u16], at: Int, origin: Int, label: Int) -> Bool {
  claim if result { origin <= label < origin + distance(deltas, at) }
  decreases at + 1

  if not is_filled(deltas, at) { return false }
  end = origin + distance(deltas, at)
  size = if deltas[at] <= longer { 1 } else { deltas[at] - longer }
  end - size <= label < end or deltas_have(deltas, at - 1, origin, label)
}

// A note's operands have less of this than its unions do.
spec fn depth(taint: Taint) -> Int {
  if taint.is_pending() { taint.position() } else { 0 }
}

// The position of a union's note, or -1.
spec fn Pending.index_of(self, taint: Taint) -> Int {
  @positions.find_where(position => position == wall_of(@deltas, taint.position())) else -1
}

spec fn Pending.is_noted(self, taint: Taint) -> Bool {
  @notes.get(@index_of(taint)) is some(note)
    and taint.end() == note.origin + distance(@deltas, taint.position())
}

pub spec fn starts_with_walls(deltas: [u16]) -> Bool {
  every at in 0..min(deltas.size, 3) { deltas[at] == wall }
}

spec fn Pending.is_laid_out(self) -> Bool {
  @positions.size == @notes.size
    and starts_with_walls(@deltas)
    and (if @notes.is_empty() { @deltas.is_empty() and @recent.is_empty() })
    and (every later in 0..@positions.size {
      every earlier in 0..later { @positions[earlier] < @positions[later] }
    })
    and every index in 0..@notes.size {
      position = @positions[index]
      @notes[index].position == position
        and 2 <= position < @deltas.size
        and @deltas[position] == wall
        and (if @notes[index].origin == 0 and position + 1 < @deltas.size {
          @deltas[position + 1] == wall
        })
        and 0 <= @notes[index].search <= @searches
    }
}

spec fn Pending.operands_have(self, note: Note, label: Int, store: LabelStore) -> Bool {
  @has(note.left, label, store) or @has(note.right, label, store)
}

spec fn Pending.is_sound_note(self, note: Note, store: LabelStore) -> Bool {
  @knows(note.left, store)
    and @knows(note.right, store)
    and depth(note.left) < note.position
    and depth(note.right) < note.position
    and (if note.right == clean {
      not note.left.is_pending()
    } else {
      note.origin == if note.right.is_range() { note.right.end() } else { 0 }
    })
    and (note.origin == 0 or @operands_have(note, note.origin - 1, store))
    and (note.settled_at == 0
      or (wall_of(@deltas, note.settled_at) == note.position
        and store.knows(note.settled)
        and every label: Int {
          store.has(note.settled, label)
            == (deltas_have(@deltas, note.settled_at, note.origin, label)
              or @operands_have(note, label, store))
        }))
}

spec fn Pending.has_sound_blocks(self, store: LabelStore) -> Bool {
  every taint, set in @blocks { @knows(taint, store) and @comes_to(taint, store, set, store) }
}

spec fn Pending.is_sound_outline(self, outline: Outline, store: LabelStore) -> Bool {
  @knows(outline.union, store) and every label: Int {
    outline.labels.has(label) == @has(outline.union, label, store)
  }
}

spec fn Pending.has_sound_outlines(self, store: LabelStore) -> Bool {
  every slot in 0..@outlines.size {
    if @outlines[slot] is some(outline) { @is_sound_outline(outline, store) }
  }
}

// Whether only vacant deltas have changed.
pub spec fn only_fills(before: [u16], after: [u16]) -> Bool {
  before.size == after.size and keeps_deltas(before, after)
}

spec fn keeps_deltas(before: [u16], after: [u16]) -> Bool {
  before.size <= after.size
    and every at in 0..before.size { before[at] == vacant or after[at] == before[at] }
}

// Whether `union` is `total` with a range added, either as one range or by more of its note's
// deltas.
pub spec fn is_quick_sum(
  before: [u16],
  after: [u16],
  total: Taint,
  range: Taint,
  union: Taint,
) -> Bool {
  if not total.is_pending() {
    return if total == clean { union == range } else { total.joined_range(range) == union }
  }

  (from, to) = (total.position(), union.position())
  origin = total.end() - distance(before, from)
  if not is_in_note(before, from) { return true }
  union.is_pending()
    and wall_of(after, to) == wall_of(before, from)
    and union.end() == origin + distance(after, to)
    and every label: Int {
      if label != origin - 1 {
        deltas_have(after, to, origin, label)
          == (deltas_have(before, from, origin, label) or range.in_range(label))
      }
    }
}

pub spec fn is_quick_union(before: [u16], after: [u16], a: Taint, b: Taint, union: Taint) -> Bool {
  (union == a and (a == b or b == clean))
    or (union == b and a == clean)
    or (b.is_range() and is_quick_sum(before, after, a, b, union))
    or (a.is_range() and is_quick_sum(before, after, b, a, union))
}

// Whether the deltas up to here follow a wall, so that filling vacant ones can't change their
// meaning.
spec fn is_in_note(deltas: [u16], at: Int) -> Bool { deltas.get(wall_of(deltas, at)) == wall }

proof fn filling_keeps_deltas(before: [u16], after: [u16], at: Int) {
  require keeps_deltas(before, after)
  claim if is_in_note(before, at) {
    wall_of(after, at) == wall_of(before, at)
      and distance(after, at) == distance(before, at)
      and every origin: Int {
        every label: Int {
          deltas_have(after, at, origin, label) == deltas_have(before, at, origin, label)
        }
      }
  }

  decreases at + 1

  if is_filled(before, at) { filling_keeps_deltas(before, after, at - 1) }
}

// Whether it has the notes and deltas that it had earlier, though a note's operands may have been
// replaced by their union.
spec fn Pending.follows(
  self,
  store: LabelStore,
  earlier: Pending,
  earlier_store: LabelStore,
) -> Bool {
  store.extends(earlier_store)
    and keeps_deltas(earlier.deltas, @deltas)
    and earlier.positions.is_prefix_of(@positions)
    and @notes.size == @positions.size
    and every index in 0..earlier.notes.size {
      index < @notes.size
        and earlier.is_note_kept(earlier.notes[index], @notes[index], earlier_store, store)
    }
}

spec fn Pending.is_note_kept(
  self,
  note: Note,
  later: Note,
  store: LabelStore,
  later_store: LabelStore,
) -> Bool {
  left = later.left.set()
  later.origin == note.origin
    and later.position == note.position
    and ((later.left == note.left and later.right == note.right)
      or (later.right == clean and later_store.knows(left) and every label: Int {
        later_store.has(left, label) == @operands_have(note, label, store)
      }))
}

proof fn keeps_taint(
  earlier: Pending,
  earlier_store: LabelStore,
  later: Pending,
  store: LabelStore,
  taint: Taint,
) {
  require earlier.is_sound(earlier_store),
    later.follows(store, earlier, earlier_store),
    earlier.knows(taint, earlier_store)
  claim later.knows(taint, store)
  claim every label: Int {
    later.has(taint, label, store) == earlier.has(taint, label, earlier_store)
  }

  decreases depth(taint)

  if taint.is_pending() {
    index = earlier.index_of(taint)
    note = earlier.notes[index]
    filling_keeps_deltas(earlier.deltas, later.deltas, taint.position())
    prove later.index_of(taint) == index
    keeps_taint(earlier, earlier_store, later, store, note.left)
    keeps_taint(earlier, earlier_store, later, store, note.right)
  }
}

// All that was true of the earlier notes, and of the unions that were remembered, still is.
proof fn keeps_all(earlier: Pending, earlier_store: LabelStore, later: Pending, store: LabelStore) {
  require earlier.is_sound(earlier_store), later.follows(store, earlier, earlier_store)
  claim later.keeps(store, earlier, earlier_store)
  claim every slot in 0..earlier.recent.size {
    later.is_union(
      earlier.recent[slot].left,
      earlier.recent[slot].right,
      earlier.recent[slot].union,
      store,
    )
  }

  claim if identical(later.blocks, earlier.blocks) { later.has_sound_blocks(store) }
  claim if later.outlines == earlier.outlines { later.has_sound_outlines(store) }
  claim every index in 0..earlier.notes.size {
    if later.notes[index].settled_at == earlier.notes[index].settled_at
        and later.notes[index].settled == earlier.notes[index].settled {
      later.is_sound_note(later.notes[index], store)
    }
  } by {
    keeps_note(earlier, earlier_store, later, store, earlier.notes[index], later.notes[index])
  }

  prove every taint: Taint {
    if earlier.knows(taint, earlier_store) {
      later.knows(taint, store) and every label: Int {
        later.has(taint, label, store) == earlier.has(taint, label, earlier_store)
      }
    }
  } by {
    keeps_taint(earlier, earlier_store, later, store, taint)
  }
}

proof fn keeps_note(
  earlier: Pending,
  earlier_store: LabelStore,
  later: Pending,
  store: LabelStore,
  note: Note,
  kept: Note,
) {
  require store.extends(earlier_store),
    keeps_deltas(earlier.deltas, later.deltas),
    later.keeps(store, earlier, earlier_store)
  require earlier.is_sound_note(note, earlier_store), earlier.deltas.get(note.position) == wall
  require earlier.is_note_kept(note, kept, earlier_store, store)
  claim every label: Int {
    later.operands_have(kept, label, store) == earlier.operands_have(note, label, earlier_store)
  }

  claim if kept.settled_at == note.settled_at and kept.settled == note.settled {
    later.is_sound_note(kept, store)
  }

  filling_keeps_deltas(earlier.deltas, later.deltas, note.settled_at)
}

// This is what ties the claims of `quick_union`, `quick_add` and `quick_append` to labels.
pub proof fn quick_union_is_right(
  before: Pending,
  after: Pending,
  a: Taint,
  b: Taint,
  quick: Taint?,
) {
  require only_fills(before.deltas, after.deltas),
    identical(after, Pending { ..before, deltas: after.deltas })
  require if quick is some(union) { is_quick_union(before.deltas, after.deltas, a, b, union) }
  claim every store: LabelStore {
    if before.is_sound(store) and before.knows(a, store) and before.knows(b, store) {
      after.is_sound(store)
        and after.keeps(store, before, store)
        and if quick is some(union) { after.is_union(a, b, union, store) }
    }
  } by {
    filling_is_sound(before, after, store)
    if quick is some(union) {
      if b.is_range() and is_quick_sum(before.deltas, after.deltas, a, b, union) {
        quick_sum_is_right(before, after, a, b, union, store)
      } else if a.is_range() and is_quick_sum(before.deltas, after.deltas, b, a, union) {
        quick_sum_is_right(before, after, b, a, union, store)
      }
    }
  }
}

proof fn filling_is_sound(before: Pending, after: Pending, store: LabelStore) {
  require only_fills(before.deltas, after.deltas),
    identical(after, Pending { ..before, deltas: after.deltas })
  require before.is_sound(store)
  claim after.is_sound(store) and after.keeps(store, before, store)

  keeps_all(before, store, after, store)
}

proof fn quick_sum_is_right(
  before: Pending,
  after: Pending,
  total: Taint,
  range: Taint,
  union: Taint,
  store: LabelStore,
) {
  require identical(after, Pending { ..before, deltas: after.deltas }),
    after.keeps(store, before, store)
  require before.is_sound(store), before.knows(total, store), before.knows(range, store)
  require range.is_range(), is_quick_sum(before.deltas, after.deltas, total, range, union)
  claim after.is_union(total, range, union, store)

  if total.is_pending() {
    note = before.notes[before.index_of(total)]
    prove before.is_sound_note(note, store) and is_in_note(before.deltas, total.position())
    prove after.index_of(union) == before.index_of(total)
  }
}

// Whether `after` is `before` with one more note, for a union that it also remembers.
spec fn adds_note(before: Pending, after: Pending, added: Recent) -> Bool {
  position = max(before.deltas.size, 2)
  origin = if added.right.is_range() { added.right.end() } else { 0 }
  added.right != clean
    and added.union.position() == position
    and added.union.end() == origin
    and after.notes
      == before.notes
        + [Note { left: added.left, right: added.right, position: u32(position), origin }]
    and after.positions == before.positions + [u32(position)]
    and after.searches == before.searches
    and after.outlines == before.outlines
    and identical(after.blocks, before.blocks)
    and before.deltas.is_prefix_of(after.deltas)
    and position < after.deltas.size
    and (every at in before.deltas.size..position + 1 { after.deltas[at] == wall })
    and (if origin == 0 { after.deltas.size == position + 1 })
    and every slot in 0..after.recent.size {
      after.recent[slot] == added or after.recent[slot] == (before.recent.get(slot) else Recent {})
    }
}

proof fn new_note_is_right(before: Pending, after: Pending, added: Recent, store: LabelStore) {
  require before.is_sound(store), before.knows(added.left, store), before.knows(added.right, store)
  require adds_note(before, after, added)
  claim after.is_sound(store) and after.keeps(store, before, store)
  claim after.is_union(added.left, added.right, added.union, store)

  keeps_all(before, store, after, store)
  prove depth(added.left) < added.union.position() and depth(added.right) < added.union.position()
  prove after.index_of(added.union) == before.notes.size
  prove after.is_union(added.left, added.right, added.union, store)
}
