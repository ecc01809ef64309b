// Notes a union, by a delta where it can, and by a new note where it can't.
//
// The functions whose names begin with `quick` need only the deltas, so compiled code calls them.

part of pending

// Settling a union from the middle of a note reads its earlier deltas again, so a note is kept
// short.
const max_room = 511

const recent_count = 256

type Recent { left: Taint = clean, right: Taint = clean, union: Taint = clean }

pub inline fn Pending.union(edit self, a: Taint, b: Taint, store: LabelStore) -> Taint {
  claim if (old self).can_unite(a, b, store) {
    @is_sound(store) and @keeps(store, old self, store) and @is_union(a, b, result, store)
  }

  quick = quick_union(edit @deltas, a, b)
  proof quick_union_is_right(old self, self, a, b, quick)
  quick else @recall_or_note(a, b, store)
}

// Returns a union if it needs no new note.
pub inline fn quick_union(edit deltas: [u16], a: Taint, b: Taint) -> Taint? {
  claim only_fills(old deltas, deltas)
  claim if result is some(union) {
    is_quick_union(old deltas, deltas, a, b, union)
  } else {
    a != clean and b != clean
  }

  if a == b or b == clean { return a }
  if b.is_range() { return quick_add(edit deltas, a, b) }
  if a.is_range() { return quick_add(edit deltas, b, a) }
  if a == clean { b } else { none }
}

// The same, where the second operand is known to be a range.
pub inline fn quick_add(edit deltas: [u16], total: Taint, range: Taint) -> Taint? {
  claim only_fills(old deltas, deltas)
  claim if range.is_range() and result is some(union) {
    is_quick_sum(old deltas, deltas, total, range, union)
  }

  if not total.is_pending() {
    return if total == clean { range } else { total.joined_range(range) }
  }

  extra = Int(range.size()) - 1
  step = Int(range.end()) - extra - total.end()
  if not 0 < step <= longer {
    return if step == 0 and extra == 0 { total } else { none }
  }

  var position = total.position() + 1
  if not put(edit deltas, position, u16(step)) { return none }
  if extra != 0 {
    position += 1
    if extra >= wall - longer or not put(edit deltas, position, u16(longer + extra)) { return none }
  }

  Taint.pending_at(position, range.end())
}

// Returns a total with one more label, which ends at `end`, if its note has a vacant delta for it.
pub inline fn quick_append(edit deltas: [u16], total: Taint, end: Int) -> Taint? {
  claim only_fills(old deltas, deltas)
  claim if starts_with_walls(old deltas) and result is some(union) {
    0 < end <= u32.max_value()
      and is_quick_sum(old deltas, deltas, total, Taint.of_input(1, u32(end)), union)
  }

  // For anything but a pending union, this is out of range or is one of the first three walls.
  edit delta = deltas.get(total.position() + 1) else return none
  step = end - total.end()
  if delta != vacant or not 0 < step <= longer { return none }
  delta = u16(step)
  Taint.pending_at(total.position() + 1, u32(end))
}

// Returns whether a delta is now at this position. It may have been already, if this same union has
// been asked for before.
inline fn put(edit deltas: [u16], position: Int, delta: u16) -> Bool {
  edit there = deltas.get(position) else return false
  if there != vacant { return there == delta }
  there = delta
  true
}

fn Pending.recall_or_note(edit self, a: Taint, b: Taint, store: LabelStore) -> Taint {
  proved require a != clean and b != clean
  claim if (old self).can_unite(a, b, store) {
    @is_sound(store) and @keeps(store, old self, store) and @is_union(a, b, result, store)
  }

  // If there's a range, it goes on the right. If there are two, the later one does.
  is_reversed = (a.is_range(), a.end()) > (b.is_range(), b.end())
  (left, right) = if is_reversed { (b, a) } else { (a, b) }
  slot = left.hash_with(right)
  if @recent.get(slot) is some(known) and known.left == left and known.right == right {
    return known.union
  }

  outline = @ragged_union(left, right, store)
  if outline?.as_span() is some(span) and labels.as_range(span.start, span.end - 1) is some(set) {
    return Taint.of(set)
  }

  if @notes.is_empty() {
    @deltas.grow_to(2, wall)  // Positions 0 and 1 would look like LabelSets.
    @recent.grow_to(recent_count, Recent {})
  }

  position = @deltas.size
  origin = if right.is_range() { right.end() } else { 0 }
  room = @room_after(left, origin)
  @notes.push(Note { left, right, position: u32(position), origin })
  @positions.push(u32(position))
  @deltas.push(wall)
  if room > 0 { @deltas.grow_by(room, vacant) }
  union = Taint.pending_at(position, origin)
  @recent[slot] = Recent { left, right, union }
  proof if (old self).can_unite(a, b, store) {
    new_note_is_right(old self, self, Recent { left, right, union }, store)
  }

  if outline is some(found) {
    @keep_outline(Outline { union, labels: found }, proof_only(store))
  }

  union
}

// A total that's still growing gets twice the room that it used in its last note.
fn Pending.room_after(self, total: Taint, origin: u32) -> Size {
  claim if origin == 0 { result == 0 }

  if not total.is_pending() or not 0 < Int(origin) - total.end() <= longer { return 0 }
  min(2 * (total.position() - @notes[@note_of(total)].position) + 3, max_room)
}
