// Unions that have been asked for, but haven't been worked out yet.
//
// Most sets with gaps are only subtotals, and nobody ever sees them. So a union is just noted here,
// and is settled, which means worked out and stored, when its labels are needed.
//
// A note has two operands, and room for ranges that are added to them later, in rising order.
// That's how a total grows as a program reads its input, and it takes two bytes for each label.
//
// This file has the notes and what they mean. The three jobs are in pending/: noting a union,
// outlining it, and settling it.
//
// A union is settled when a byte that has it is written, or when the machine has too many notes and
// keeps only the unions that it holds. That takes a search through the notes behind it, which
// stores none of the subtotals on the way. But searching the same notes for each of many unions
// would take quadratic time, so four rules store a subtotal, where later searches then stop:
//
// 1. Reused. New unions keep being made from one large union, such as a grand total. It's stored
//    after a write, once `max_reuses` more searches have come back to it. (searching.stet)
// 2. Shared. A note has been searched through `max_visits` times. Its operands are replaced by
//    their stored union, and so are those of all the notes behind it. (sharing.stet)
// 3. Blocks. A shared note's deltas have been read `max_reads` times. Its union at the end of each
//    block of them is stored. (sharing.stet)
// 4. Crossings. A machine is about to settle all that it holds, and many of those unions have
//    histories that overlap. The unions where they cross are stored first. (crossings.stet)
//
// No rule changes any byte's labels. But a caller can see each one in `label_entry_count`, and in
// the line where a full store faults.

part pending/noting, pending/outlining
part pending/settling, pending/searching, pending/sharing, pending/crossings
part proofs/pending, proofs/settling

import ../labels { Full, LabelSet, LabelStore }
import ./ragged { Ragged }
import ./spans { Collector, Span }
import ./taint { Taint, clean }

// A delta says in 16 bits how a total grew. One up to `longer` moves the end on by that much, and
// adds the label before it. One above that makes the last range longer by the difference. A note's
// deltas begin with a wall.
const vacant: u16 = 0
const longer: u16 = 0x8000
const wall: u16 = 0xffff

// A position has 31 bits. This leaves room for a burst of instructions to go over the limit.
pub const max_deltas = 1 << 30

type Note {
  left: Taint,
  right: Taint,   // Clean once the two have been replaced by their union.
  position: u32,  // Where its wall is.
  origin: u32,    // The end that its first delta counts from.

  // The last of its unions to be settled, by position, and what that came to.
  settled_at: u32 = 0,
  settled: LabelSet = labels.empty,

  // The last search that came here, and the longest of its unions that it needed.
  search: Int = 0,
  needed: Taint = clean,
  visits: u8 = 0,  // How many times its deltas have been read, up to `max_reads`.
  reuses: u8 = 0,  // How many times new notes have led back to `needed`, up to `max_reuses`.
}

pub type Pending {
  pub deltas: List<u16> = [],
  notes: List<Note> = [],     // In the order of their deltas.
  positions: List<u32> = [],  // A copy of each note's position, which is quicker to search.
  recent: List<Recent> = [],
  outlines: List<Outline?> = [],         // By position, modulo `outline_count`.
  last_outlined: Size = 0,               // The position of the newest.
  blocks: Map<Taint, LabelSet> = Map(),  // The stored unions at the ends of blocks.
  searches: Size = 0,
}

// Whether a taint has a label.
pub spec fn Pending.has(self, taint: Taint, label: Int, store: LabelStore) -> Bool {
  opaque

  decreases depth(taint)

  if not taint.is_pending() { return store.has(taint.set(), label) }
  note = @notes.get(@index_of(taint)) else return false
  deltas_have(@deltas, taint.position(), note.origin, label)
    or (depth(note.left) < depth(taint) and @has(note.left, label, store))
    or (depth(note.right) < depth(taint) and @has(note.right, label, store))
}

// Whether a taint is one of the store's sets, or a union that's noted here.
pub spec fn Pending.knows(self, taint: Taint, store: LabelStore) -> Bool {
  opaque
  if taint.is_pending() { @is_noted(taint) } else { store.knows(taint.set()) }
}

pub spec fn Pending.is_union(self, a: Taint, b: Taint, union: Taint, store: LabelStore) -> Bool {
  @knows(a, store) and @knows(b, store) and @knows(union, store) and every label: Int {
    @has(union, label, store) == (@has(a, label, store) or @has(b, label, store))
  }
}

// Whether every taint that it knew earlier still has the same labels.
pub spec fn Pending.keeps(
  self,
  store: LabelStore,
  earlier: Pending,
  earlier_store: LabelStore,
) -> Bool {
  every taint: Taint {
    if earlier.knows(taint, earlier_store) {
      @knows(taint, store) and every label: Int {
        @has(taint, label, store) == earlier.has(taint, label, earlier_store)
      }
    }
  }
}

// What the claims below assume, and keep true. It can't be a claim on the type, since compiled code
// writes to `deltas` too, and isn't proved to keep it.
pub spec fn Pending.is_sound(self, store: LabelStore) -> Bool {
  opaque
  @is_laid_out()
    and (every index in 0..@notes.size { @is_sound_note(@notes[index], store) })
    and @has_sound_blocks(store)
    and @has_sound_outlines(store)
    and every slot in 0..@recent.size {
      @is_union(@recent[slot].left, @recent[slot].right, @recent[slot].union, store)
    }
}

spec fn Pending.can_unite(self, a: Taint, b: Taint, store: LabelStore) -> Bool {
  @is_sound(store) and @knows(a, store) and @knows(b, store)
}

// Whether a stored set has just a taint's labels.
pub spec fn Pending.comes_to(
  self,
  taint: Taint,
  store: LabelStore,
  set: LabelSet,
  later_store: LabelStore,
) -> Bool {
  later_store.knows(set)
    and every label: Int { later_store.has(set, label) == @has(taint, label, store) }
}

// Whether it has found the set that a taint came to, and has changed no taint's labels.
pub spec fn Pending.has_settled(
  self,
  store: LabelStore,
  earlier: Pending,
  earlier_store: LabelStore,
  taint: Taint,
  set: LabelSet,
) -> Bool {
  @is_sound(store)
    and @keeps(store, earlier, earlier_store)
    and earlier.comes_to(taint, earlier_store, set, store)
}

pub fn Pending.new() -> Pending {
  claim every store: LabelStore { result.is_sound(store) }

  Pending {}
}

pub fn Pending.note_count(self) -> Size { @notes.size }

// Forgets every union, so any pending taint that's still wanted has to be settled first.
pub fn Pending.clear(edit self) {
  claim every store: LabelStore { @is_sound(store) }

  @deltas.clear()
  @notes.clear()
  @positions.clear()
  @recent.clear()
  @outlines.clear()
  @last_outlined = 0
  @blocks.clear()
}

inline fn Pending.note_of(self, taint: Taint) -> Int {
  claim if @is_laid_out() and @is_noted(taint) { result == @index_of(taint) }

  position = taint.position()

  // It's most often a recent one, so look among the last few first.
  var count = 4
  while count < @positions.size and @positions[@positions.size - count] > position { count *= 16 }
  start = max(@positions.size - count, 0)
  start + @positions[start..].partition_point(wall_at => wall_at <= position) - 1
}

// Returns the range that a delta adds to a total that ends here.
inline fn span_after(end: u32, delta: u16) -> Span {
  if delta <= longer {
    Span { start: end + delta - 1, end: end + delta }
  } else {
    Span { start: end, end: end + (delta - longer) }
  }
}
