// Unions that have been asked for, but haven't been worked out yet.
//
// Most sets with gaps are only subtotals, and nobody ever sees them. So a union is just noted here,
// and is settled, which means worked out and stored, when its labels are needed.
//
// A note has two operands, and room for ranges that are added to them later, in rising order.
// That's how a total grows as a program reads its input, and it takes two bytes for each label.
//
// A note whose gaps are all near its end also has an outline, which lists its labels. That shows
// when a union's gaps have closed, and then it's just a range, with no history to go through.

part crossings, proofs/pending, proofs/settling

import ../labels { Full, LabelSet, LabelStore }
import ./ragged { Ragged }
import ./spans { Collector, Span }
import ./taint { Taint, clean }

// A delta says in 16 bits how a total grew. One up to `longer` moves the end on by that much, and
// adds the label before it. One above that makes the last range longer by the difference. A note's
// deltas begin with a wall.
const vacant: u16 = 0
const longer: u16 = 0x8000
const wall: u16 = 0xffff

// Settling a union from the middle of a note reads its earlier deltas again, so a note is kept
// short.
const max_room = 511

// A position has 31 bits. This leaves room for a burst of instructions to go over the limit.
pub const max_deltas = 1 << 30

const recent_count = 256

// An outline is kept until about this many more deltas are made, which is time for a hash to mix in
// a block.
const outline_count = 8192

// Storing a note's operands takes about as long as this many searches through it, and takes memory
// for good. So it's put off until they've been made.
const max_visits = 32

// Each of a note's deltas may change another leaf of a large set. So once they've been read a few
// times more than that, the union at the end of each block of them is stored, and is started from.
const max_reads = max_visits + 4
const block_size = 16

// A union that new ones keep being made from, such as a grand total, is stored by itself once it
// has been searched through again this many times, unless it has very few ranges and notes.
const max_reuses = 2
const small_search = 32

type Note {
  left: Taint,
  right: Taint,   // Clean once the two have been replaced by their union.
  position: u32,  // Where its wall is.
  origin: u32,    // The end that its first delta counts from.

  // The last of its unions to be settled, by position, and what that came to.
  settled_at: u32 = 0,
  settled: LabelSet = labels.empty,

  // The last search that came here, and the longest of its unions that it needed.
  search: Int = 0,
  needed: Taint = clean,
  visits: u8 = 0,  // How many times its deltas have been read, up to `max_reads`.
  reuses: u8 = 0,  // How many times new notes have led back to `needed`, up to `max_reuses`.
}

type Recent { left: Taint = clean, right: Taint = clean, union: Taint = clean }

// The labels of a note's first union, before any of its deltas.
type Outline { union: Taint, labels: Ragged }

pub type Pending {
  pub deltas: List<u16> = [],
  notes: List<Note> = [],     // In the order of their deltas.
  positions: List<u32> = [],  // A copy of each note's position, which is quicker to search.
  recent: List<Recent> = [],
  outlines: List<Outline?> = [],         // By position, modulo `outline_count`.
  last_outlined: Size = 0,               // The position of the newest.
  blocks: Map<Taint, LabelSet> = Map(),  // The stored unions at the ends of blocks.
  searches: Size = 0,
}

// Whether a taint has a label.
pub spec fn Pending.has(self, taint: Taint, label: Int, store: LabelStore) -> Bool {
  opaque

  decreases depth(taint)

  if not taint.is_pending() { return store.has(taint.set(), label) }
  note = @notes.get(@index_of(taint)) else return false
  deltas_have(@deltas, taint.position(), note.origin, label)
    or (depth(note.left) < depth(taint) and @has(note.left, label, store))
    or (depth(note.right) < depth(taint) and @has(note.right, label, store))
}

// Whether a taint is one of the store's sets, or a union that's noted here.
pub spec fn Pending.knows(self, taint: Taint, store: LabelStore) -> Bool {
  opaque
  if taint.is_pending() { @is_noted(taint) } else { store.knows(taint.set()) }
}

pub spec fn Pending.is_union(self, a: Taint, b: Taint, union: Taint, store: LabelStore) -> Bool {
  @knows(a, store) and @knows(b, store) and @knows(union, store) and every label: Int {
    @has(union, label, store) == (@has(a, label, store) or @has(b, label, store))
  }
}

// Whether every taint that it knew earlier still has the same labels.
pub spec fn Pending.keeps(
  self,
  store: LabelStore,
  earlier: Pending,
  earlier_store: LabelStore,
) -> Bool {
  every taint: Taint {
    if earlier.knows(taint, earlier_store) {
      @knows(taint, store) and every label: Int {
        @has(taint, label, store) == earlier.has(taint, label, earlier_store)
      }
    }
  }
}

// What the claims below assume, and keep true. It can't be a claim on the type, since compiled code
// writes to `deltas` too, and isn't proved to keep it.
pub spec fn Pending.is_sound(self, store: LabelStore) -> Bool {
  opaque
  @is_laid_out()
    and (every index in 0..@notes.size { @is_sound_note(@notes[index], store) })
    and @has_sound_blocks(store)
    and @has_sound_outlines(store)
    and every slot in 0..@recent.size {
      @is_union(@recent[slot].left, @recent[slot].right, @recent[slot].union, store)
    }
}

spec fn Pending.can_unite(self, a: Taint, b: Taint, store: LabelStore) -> Bool {
  @is_sound(store) and @knows(a, store) and @knows(b, store)
}

// Whether a stored set has just a taint's labels.
pub spec fn Pending.comes_to(
  self,
  taint: Taint,
  store: LabelStore,
  set: LabelSet,
  later_store: LabelStore,
) -> Bool {
  later_store.knows(set)
    and every label: Int { later_store.has(set, label) == @has(taint, label, store) }
}

pub fn Pending.new() -> Pending {
  claim every store: LabelStore { result.is_sound(store) }

  Pending {}
}

pub fn Pending.note_count(self) -> Size { @notes.size }

// Forgets every union, so any pending taint that's still wanted has to be settled first.
pub fn Pending.clear(edit self) {
  claim every store: LabelStore { @is_sound(store) }

  @deltas.clear()
  @notes.clear()
  @positions.clear()
  @recent.clear()
  @outlines.clear()
  @last_outlined = 0
  @blocks.clear()
}

pub inline fn Pending.union(edit self, a: Taint, b: Taint, store: LabelStore) -> Taint {
  claim if (old self).can_unite(a, b, store) {
    @is_sound(store) and @keeps(store, old self, store) and @is_union(a, b, result, store)
  }

  quick = quick_union(edit @deltas, a, b)
  proof quick_union_is_right(old self, self, a, b, quick)
  quick else @recall_or_note(a, b, store)
}

// Returns a union if it needs no new note.
pub inline fn quick_union(edit deltas: [u16], a: Taint, b: Taint) -> Taint? {
  claim only_fills(old deltas, deltas)
  claim if result is some(union) {
    is_quick_union(old deltas, deltas, a, b, union)
  } else {
    a != clean and b != clean
  }

  if a == b or b == clean { return a }
  if b.is_range() { return quick_add(edit deltas, a, b) }
  if a.is_range() { return quick_add(edit deltas, b, a) }
  if a == clean { b } else { none }
}

// The same, where the second operand is known to be a range.
pub inline fn quick_add(edit deltas: [u16], total: Taint, range: Taint) -> Taint? {
  claim only_fills(old deltas, deltas)
  claim if range.is_range() and result is some(union) {
    is_quick_sum(old deltas, deltas, total, range, union)
  }

  if not total.is_pending() {
    return if total == clean { range } else { total.joined_range(range) }
  }

  extra = Int(range.size()) - 1
  step = Int(range.end()) - extra - total.end()
  if not 0 < step <= longer {
    return if step == 0 and extra == 0 { total } else { none }
  }

  var position = total.position() + 1
  if not put(edit deltas, position, u16(step)) { return none }
  if extra != 0 {
    position += 1
    if extra >= wall - longer or not put(edit deltas, position, u16(longer + extra)) { return none }
  }

  Taint.pending_at(position, range.end())
}

// Returns a total with one more label, which ends at `end`, if its note has a vacant delta for it.
pub inline fn quick_append(edit deltas: [u16], total: Taint, end: Int) -> Taint? {
  claim only_fills(old deltas, deltas)
  claim if starts_with_walls(old deltas) and result is some(union) {
    0 < end <= u32.max_value()
      and is_quick_sum(old deltas, deltas, total, Taint.of_input(1, u32(end)), union)
  }

  // For anything but a pending union, this is out of range or is one of the first three walls.
  edit delta = deltas.get(total.position() + 1) else return none
  step = end - total.end()
  if delta != vacant or not 0 < step <= longer { return none }
  delta = u16(step)
  proof filling_keeps_deltas(old deltas, deltas, total.position())
  Taint.pending_at(total.position() + 1, u32(end))
}

// Returns whether a delta is now at this position. It may have been already, if this same union has
// been asked for before.
inline fn put(edit deltas: [u16], position: Int, delta: u16) -> Bool {
  edit there = deltas.get(position) else return false
  if there != vacant { return there == delta }
  there = delta
  true
}

fn Pending.recall_or_note(edit self, a: Taint, b: Taint, store: LabelStore) -> Taint {
  proved require a != clean and b != clean
  claim if (old self).can_unite(a, b, store) {
    @is_sound(store) and @keeps(store, old self, store) and @is_union(a, b, result, store)
  }

  // If there's a range, it goes on the right. If there are two, the later one does.
  is_reversed = (a.is_range(), a.end()) > (b.is_range(), b.end())
  (left, right) = if is_reversed { (b, a) } else { (a, b) }
  slot = left.hash_with(right)
  if @recent.get(slot) is some(known) and known.left == left and known.right == right {
    return known.union
  }

  outline = @ragged_union(left, right, store)
  if outline?.as_span() is some(span) and labels.as_range(span.start, span.end - 1) is some(set) {
    return Taint.of(set)
  }

  if @notes.is_empty() {
    @deltas.grow_to(2, wall)  // Positions 0 and 1 would look like LabelSets.
    @recent.grow_to(recent_count, Recent {})
  }

  position = @deltas.size
  origin = if right.is_range() { right.end() } else { 0 }
  room = @room_after(left, origin)
  @notes.push(Note { left, right, position: u32(position), origin })
  @positions.push(u32(position))
  @deltas.push(wall)
  if room > 0 { @deltas.grow_by(room, vacant) }
  union = Taint.pending_at(position, origin)
  @recent[slot] = Recent { left, right, union }
  proof if (old self).can_unite(a, b, store) {
    new_note_is_right(old self, self, Recent { left, right, union }, store)
  }

  if outline is some(found) {
    @keep_outline(Outline { union, labels: found }, proof_only(store))
  }

  union
}

inline fn Pending.keep_outline(edit self, outline: Outline, store: ProofOnly<LabelStore>) {
  claim if (old self).is_sound(store) and (old self).is_sound_outline(outline, store) {
    @is_sound(store) and @keeps(store, old self, store)
  }

  slot = outline.union.position() % outline_count
  @outlines.grow_to(slot + 1, none)
  @outlines[slot] = outline
  @last_outlined = outline.union.position()
  proof if (old self).is_sound(store) { keeps_all(old self, store, self, store) }
}

// If `a` is a range, `b` is a later one.
inline fn Pending.ragged_union(self, a: Taint, b: Taint, store: LabelStore) -> Ragged? {
  claim if @can_unite(a, b, store) and result is some(found) {
    every label: Int {
      found.has(label) == (@has(a, label, store) or @has(b, label, store))
    }
  }

  // Two ranges that are far apart are common, and this is quicker for them.
  if a.is_range() and b.start() > Int(a.end()) + ragged.reach { return none }

  ragged.union(try @as_ragged(a, store), try @as_ragged(b, store))
}

// Returns a taint's labels, if they're at hand and its gaps are near its end.
inline fn Pending.as_ragged(self, taint: Taint, store: LabelStore) -> Ragged? {
  spec is_right = @is_sound(store) and @knows(taint, store)

  claim if is_right and result is some(found) {
    every label: Int { found.has(label) == @has(taint, label, store) }
  }

  if taint.as_set() is some(set) { return store.as_ragged(set) }
  proof note_is_sound(self, taint, store)
  last = taint.position()
  if last > @last_outlined + max_room { return none }
  first = if @deltas[last] == wall { last } else { Int(@positions[@note_of(taint)]) }
  outline = try (try @outlines.get(first % outline_count))
  if outline.union.position() != first { return none }

  proof note_is_sound(self, outline.union, store)
  var found = outline.labels, end = outline.union.end()
  spec origin = end
  for position in first + 1..last + 1 {
    invariant if is_right {
      end == origin + distance(@deltas, position - 1) and every label: Int {
        found.has(label)
          == (outline.labels.has(label) or deltas_have(@deltas, position - 1, origin, label))
      }
    }

    span = span_after(end, @deltas[position])
    if not found.add(span) { return none }
    end = span.end
  }

  found
}

// A total that's still growing gets twice the room that it used in its last note.
fn Pending.room_after(self, total: Taint, origin: u32) -> Size {
  claim if origin == 0 { result == 0 }

  if not total.is_pending() or not 0 < Int(origin) - total.end() <= longer { return 0 }
  min(2 * (total.position() - @notes[@note_of(total)].position) + 3, max_room)
}

inline fn Pending.note_of(self, taint: Taint) -> Int {
  claim if @is_laid_out() and @is_noted(taint) { result == @index_of(taint) }

  position = taint.position()

  // It's most often a recent one, so look among the last few first.
  var count = 4
  while count < @positions.size and @positions[@positions.size - count] > position { count *= 16 }
  start = max(@positions.size - count, 0)
  start + @positions[start..].partition_point(wall_at => wall_at <= position) - 1
}

// The same, but it looks first among the notes around this one.
inline fn Pending.note_near(self, taint: Taint, near: Int) -> Int {
  claim if @is_laid_out() and @is_noted(taint) { result == @index_of(taint) }

  position = taint.position()
  (start, end) = (max(near - 64, 0), min(near + 64, @positions.size))
  if @positions[start] > position or @positions[end - 1] < position { return @note_of(taint) }
  start + @positions[start..end].partition_point(wall_at => wall_at <= position) - 1
}

// Returns the range that a delta adds to a total that ends here.
inline fn span_after(end: u32, delta: u16) -> Span {
  if delta <= longer {
    Span { start: end + delta - 1, end: end + delta }
  } else {
    Span { start: end, end: end + (delta - longer) }
  }
}

// A note's deltas, as far as one of its unions goes.
inline fn Pending.deltas_of(self, note: Note, union: Taint) -> [u16] {
  @deltas[note.position + 1..union.position() + 1]
}

// Works out a taint's labels, and stores them.
pub inline fn Pending.settle(edit self, taint: Taint, edit store: LabelStore) -> LabelSet
    fails Full {
  spec is_right = (old self).is_sound(old store) and (old self).knows(taint, old store)

  claim store.extends(old store)
  claim if is_right and succeeds {
    @is_sound(store)
      and @keeps(store, old self, old store)
      and (old self).comes_to(taint, old store, result, store)
  }

  var reused = clean
  set = @settle_alone(taint, edit reused, edit store)
  if reused != clean { _ = @settle_alone(copy reused, edit reused, edit store) }
  set
}

// The same, but it only names any reused union that's worth storing too.
fn Pending.settle_alone(
  edit self,
  taint: Taint,
  edit reused: Taint,
  edit store: LabelStore,
) -> LabelSet fails Full {
  spec is_right = (old self).is_sound(old store) and (old self).knows(taint, old store)

  claim store.extends(old store)
  claim if is_right and succeeds {
    @is_sound(store)
      and @keeps(store, old self, old store)
      and (old self).comes_to(taint, old store, result, store)
      and (reused == old reused or (old self).knows(reused, old store))
  }

  if taint.as_set() is some(set) { return set }
  index = @note_of(taint)
  if @notes[index].settled_at == taint.position() { return @notes[index].settled }

  set = @work_out(taint, @notes[index], edit reused, edit store)
  spec worked_out = self
  (@notes[index].settled_at, @notes[index].settled) = (u32(taint.position()), set)

  // If this total grows again, it will do so in a new note, which can start from the stored set.
  if edit @deltas.get(taint.position() + 1) is some(next) and next == vacant { next = wall }
  proof if is_right { settling_is_sound(worked_out, self, taint, set, store) }
  set
}

fn Pending.work_out(
  edit self,
  taint: Taint,
  note: Note,
  edit reused: Taint,
  edit store: LabelStore,
) -> LabelSet fails Full {
  spec is_right = (old self).is_sound(old store) and (old self).knows(taint, old store)

  proved require taint.is_pending()
  proved require if is_right { @notes.get(@index_of(taint)) == note }
  claim store.extends(old store)
  claim if is_right and succeeds {
    @is_sound(store)
      and @keeps(store, old self, old store)
      and (old self).comes_to(taint, old store, result, store)
      and @has_same_deltas(old self)
      and (reused == old reused or (old self).knows(reused, old store))
  }

  // There's nothing to search for if a program writes each union as soon as it has made it.
  if taint.position() == note.position
      and @settled(note.left) is some(left)
      and @settled(note.right) is some(right) {
    union = store.unite(left, right)
    proof if is_right { storing_is_sound(self, old store, store) }
    return union
  }

  found = @search(taint, proof_only(store))
  spec searched = self
  spec all = found
  var sets = take found.sets
  proof if is_right { marking_is_sound(old self, self, store) }
  note_count = found.notes.size
  var loose = @spans_of(take found.notes, proof_only(store))
  is_large = note_count + loose.size > small_search or not found.shared.is_empty()
  if is_large and found.reused != clean { reused = found.reused }
  prove if is_right {
    every label: Int {
      spans.has(loose, label) == (old self).marked_have(searched.notes, all.notes, label)
    }
  }

  if not found.shared.is_empty() {
    shared = found.shared.map(index => @notes[index].needed)
    prove if is_right {
      every label: Int {
        @any_has(shared, label, store)
          == (old self).shared_have(searched.notes, all.shared, label, store)
      }
    }

    @settle_shared(shared, edit sets, edit loose, edit store)
  }

  prove if is_right { @grew_from(store, old self, old store) }
  prove if is_right {
    every label: Int {
      (sets_have(sets, label, store) or spans.has(loose, label))
        == (old self).has(taint, label, old store)
    }
  }

  spec before_store = store
  union = store.union_all(sets, loose)
  proof if is_right { storing_is_sound(self, before_store, store) }
  union
}

// Returns a taint's set, if it has one already.
inline fn Pending.settled(self, taint: Taint) -> LabelSet? {
  claim every store: LabelStore {
    if @is_sound(store) and @knows(taint, store) and result is some(set) {
      @comes_to(taint, store, set, store)
    }
  }

  claim if @is_laid_out() and @is_noted(taint) and taint.is_pending() and result is none {
    @notes[@index_of(taint)].settled_at != taint.position()
  }

  claim if result is none { taint.is_pending() }

  if taint.as_set() is some(set) { return set }
  note = @notes[@note_of(taint)]
  if note.settled_at == taint.position() { note.settled } else { none }
}

// Replaces each pending union with its stored set.
pub fn Pending.settle_each(edit self, edit taints: [Taint], edit store: LabelStore) fails Full {
  spec is_right = (old self).is_sound(old store)
    and every taint in old taints { (old self).knows(taint, old store) }

  claim store.extends(old store) and taints.size == old taints.size
  claim every at in 0..taints.size {
    (old taints)[at].is_pending() or taints[at] == (old taints)[at]
  }

  claim if is_right and succeeds {
    @is_sound(store) and @keeps(store, old self, old store) and every at in 0..taints.size {
      (old self).comes_to((old taints)[at], old store, taints[at].set(), store)
    }
  }

  var reused = clean  // The notes are about to be dropped, so it's ignored.
  for done, edit taint in taints {
    invariant store.extends(old store)
      and every at in done..taints.size { taints[at] == (old taints)[at] }
    invariant if is_right {
      @is_sound(store) and @keeps(store, old self, old store) and every at in 0..done {
        (old self).comes_to((old taints)[at], old store, taints[at].set(), store)
      }
    }

    spec before_store = store
    if taint.is_pending() {
      taint = Taint.of(@settle_alone(taint, edit reused, edit store))
    }

    proof labels.extending_keeps_sets(before_store, store)
  }
}

// What a union is made of: some sets, the ranges in some notes, and a union from each note that
// many earlier searches have been through. A note's ranges are its deltas, and its right operand if
// that's one. `reused` is a union on the way that has reached `max_reuses`, or is clean.
type Found {
  sets: List<LabelSet> = [],
  notes: List<Int> = [],
  shared: List<Int> = [],
  reused: Taint = clean,
}

fn Pending.search(edit self, root: Taint, store: ProofOnly<LabelStore>) -> Found {
  spec is_right = (old self).is_sound(store) and (old self).knows(root, store)

  claim if is_right {
    @differs_by_marks(old self) and (old self).is_made_of(root, result, @notes, store)
  }

  claim if is_right {
    result.reused == clean or (old self).knows(result.reused, store)
  }

  @searches += 1
  var found = Found {}, waiting: List<Taint> = [root], near = @notes.size

  // From this place in `waiting` on, it's among notes that an earlier search has been through.
  var revisits_from = Int.max_value()

  // allow(may-not-terminate): a note's operands are only added the first time that it's reached.
  while waiting.pop() is some(taint) {
    invariant @searches == old @searches + 1
    invariant if is_right { @differs_by_marks(old self) }
    invariant if is_right { (old self).finds_only(root, found, waiting, @notes, store) }
    invariant if is_right {
      (old self).misses_nothing(root, found, waiting, @notes, store)
    }

    invariant if is_right {
      found.reused == clean or (old self).knows(found.reused, store)
    }

    if waiting.size < revisits_from { revisits_from = Int.max_value() }
    proof note_is_sound(old self, taint, store)
    if taint.as_set() is some(set) {
      found.sets.push(set)
      continue
    }

    (index, position) = (@note_near(taint, near), u32(taint.position()))
    near = index
    prove if is_right { index == (old self).index_of(taint) }
    edit note = @notes[index]
    if note.settled_at == position {
      found.sets.push(note.settled)
    } else if note.search == @searches {
      if position > note.needed.position() { note.needed = taint }
    } else {
      if note.visits > 0 and waiting.size < revisits_from {
        revisits_from = waiting.size
        note.reuses = if note.needed == taint { min(note.reuses + 1, max_reuses) } else { 0 }
        if note.reuses == max_reuses { found.reused = taint }
      }

      // Going through the same notes for each of many unions would take quadratic time.
      if note.visits >= max_visits {
        found.shared.push(index)
      } else {
        note.visits += 1
        found.notes.push(index)
        waiting.push(note.left)
        if not note.right.is_range() { waiting.push(note.right) }
      }

      (note.search, note.needed) = (@searches, taint)
    }
  }

  proof if is_right { search_is_complete(old self, root, found, @notes, store) }
  found
}

// Returns the ranges in the notes that a search found.
fn Pending.spans_of(self, take indexes: List<Int>, store: ProofOnly<LabelStore>) -> List<Span> {
  spec is_right = @is_sound(store) and every index in old indexes { @is_marked(@notes, index) }

  claim if is_right {
    spans.none_is_empty(result) and every label: Int {
      spans.has(result, label) == @marked_have(@notes, old indexes, label)
    }
  }

  // Older notes mostly have lower labels, so this order needs less sorting and misses the cache
  // less.
  indexes.sort_by_int(index => index)
  var bounds = Span { start: u32.max_value(), end: 0 }, count = 0

  prove if is_right {
    every index in indexes { @is_marked(@notes, index) }
  }

  for done, index in indexes {
    invariant if is_right {
      count >= 0 and every label: Int {
        if @marked_have(@notes, indexes[..done], label) {
          count > 0 and bounds.start <= label < bounds.end
        }
      }
    }

    note = @notes[index]
    proof if is_right { note_is_sound(self, note.needed, store) }
    if note.origin == 0 { continue }
    count += note.needed.position() - note.position + 1
    bounds.start = min(bounds.start, note.origin - u32(note.right.size()))
    bounds.end = max(bounds.end, note.needed.end())
  }

  if count == 0 { return [] }
  var collector = Collector.new(bounds, count)
  for done, index in indexes {
    invariant if is_right {
      collector.is_for(bounds) and every label: Int {
        collector.has(label) == @marked_have(@notes, indexes[..done], label)
      }
    }

    note = @notes[index]
    proof if is_right { note_is_sound(self, note.needed, store) }

    @collect(note, edit collector, proof_only(bounds))
  }

  collector.finish()
}

inline fn Pending.collect(self, note: Note, edit collector: Collector, bounds: ProofOnly<Span>) {
  spec is_right = (old collector).is_for(bounds)
    and wall_of(@deltas, note.needed.position()) == note.position
    and every label: Int {
      if @ranges_have(note, label) { bounds.start <= label < bounds.end }
    }

  claim if is_right {
    collector.is_for(bounds) and every label: Int {
      collector.has(label) == ((old collector).has(label) or @ranges_have(note, label))
    }
  }

  prove if note.right.is_range() {
    @ranges_have(note, note.right.start()) and @ranges_have(note, note.right.end() - 1)
  }

  if note.right.is_range() { collector.add(note.right.span()) }
  spec before = collector
  var end = note.origin
  for done, delta in @deltas_of(note, note.needed) {
    invariant if is_right {
      collector.is_for(bounds)
        and end == note.origin + distance(@deltas, note.position + done)
        and every label: Int {
          collector.has(label)
            == (before.has(label) or deltas_have(@deltas, note.position + done, note.origin, label))
        }
    }

    span = span_after(end, delta)
    proof if is_right {
      delta_adds_span(@deltas, note.position + done + 1, note.needed.position(), note.origin, span)
    }

    // Most deltas add one label, and the inlined `add` is quicker where it can see that.
    if delta <= longer {
      collector.add(Span { start: span.end - 1, end: span.end })
    } else {
      collector.add(span)
    }

    end = span.end
  }
}

// Adds some pending unions to `sets` and `loose`, without searching through their notes.
fn Pending.settle_shared(
  edit self,
  unions: [Taint],
  edit sets: List<LabelSet>,
  edit loose: List<Span>,
  edit store: LabelStore,
) fails Full {
  spec is_right = (old self).is_sound(old store)
    and (every union in unions { union.is_pending() and (old self).knows(union, old store) })
    and are_known(old sets, old store)
    and spans.none_is_empty(old loose)

  claim store.extends(old store)
  claim if is_right and succeeds {
    @grew_from(store, old self, old store) and every label: Int {
      (sets_have(sets, label, store) or spans.has(loose, label))
        == (sets_have(old sets, label, old store)
          or spans.has(old loose, label)
          or (old self).any_has(unions, label, old store))
    }
  }

  for done, union in unions {
    invariant if is_right {
      @grew_from(store, old self, old store)
        and are_known(sets, store)
        and spans.none_is_empty(loose)
    }

    invariant if is_right {
      every label: Int {
        (sets_have(sets, label, store) or spans.has(loose, label))
          == (sets_have(old sets, label, old store)
            or spans.has(old loose, label)
            or (old self).any_has(unions[..done], label, old store))
      }
    }

    spec (before_store, before_sets) = (store, sets)
    @settle_operands(@note_of(union), edit store)
    set = @settle_most(union, edit loose, edit store)
    sets.push(set)

    proof sets_are_kept(before_sets, before_store, store)
  }

  spans.put_in_order(edit loose)
}

// Replaces a note's operands with their stored union, and does so for all the notes behind it.
fn Pending.settle_operands(edit self, root: Int, edit store: LabelStore) fails Full {
  spec is_right = (old self).is_sound(old store) and 0 <= root < old @notes.size

  claim store.extends(old store)
  claim if is_right and succeeds {
    @grew_from(store, old self, old store) and @notes[root].right == clean
  }

  var waiting: List<Int> = [root]

  // allow(may-not-terminate): a note's operands are older than it is.
  while waiting.last() is some(index) {
    invariant if is_right { @grew_from(store, old self, old store) }
    invariant if is_right { waiting.first() == root or @notes[root].right == clean }

    spec (before, before_store) = (self, store)
    (left, right) = (@notes[index].left, @notes[index].right)
    prove if is_right { @is_laid_out() and @is_sound_note(@notes[index], store) }
    if (@unready_note(left) else @unready_note(right)) is some(earlier) {
      waiting.push(earlier)
      continue
    }

    of_left = @settle_ready(left, edit store)
    spec left_store = store
    of_right = @settle_ready(right, edit store)
    proof labels.extending_keeps_sets(left_store, store)
    spec right_store = store
    spec read = self
    union = store.union(of_left, of_right)
    (@notes[index].left, @notes[index].right) = (Taint.of(union), clean)
    proof if is_right {
      replacing_is_sound(read, right_store, self, store, index, union)
      growth_adds_up(old self, old store, read, right_store, self, store)
    }

    _ = waiting.pop()
  }
}

// Returns a taint's note, if its operands are needed and haven't been replaced.
fn Pending.unready_note(self, taint: Taint) -> Int? {
  claim if @is_laid_out() and (not taint.is_pending() or @is_noted(taint)) and result is none {
    @is_ready(taint)
  }

  if not taint.is_pending() { return none }
  index = @note_of(taint)
  if @notes[index].right == clean or @notes[index].settled_at == taint.position() {
    none
  } else {
    index
  }
}

fn Pending.settle_ready(edit self, taint: Taint, edit store: LabelStore) -> LabelSet fails Full {
  spec is_right = (old self).is_sound(old store)
    and (old self).knows(taint, old store)
    and (old self).is_ready(taint)

  claim store.extends(old store)
  claim if is_right and succeeds {
    @grew_from(store, old self, old store)
      and @differs_by_marks(old self)
      and (old self).comes_to(taint, old store, result, store)
  }

  if @settled(taint) is some(set) { return set }

  var loose = List<Span>()
  most = @settle_most(taint, edit loose, edit store)
  if loose.is_empty() { return most }
  spans.put_in_order(edit loose)
  spec before_store = store
  union = store.union_all([most], loose)
  proof if is_right { storing_is_sound(self, before_store, store) }
  union
}

// Returns a stored part of a union whose note's operands have been replaced, and adds the rest of
// it to `loose`.
fn Pending.settle_most(
  edit self,
  taint: Taint,
  edit loose: List<Span>,
  edit store: LabelStore,
) -> LabelSet fails Full {
  spec is_right = (old self).is_sound(old store)
    and taint.is_pending()
    and (old self).knows(taint, old store)
    and (old @notes)[(old self).index_of(taint)].right == clean
    and spans.none_is_empty(old loose)

  claim store.extends(old store)
  claim if is_right and succeeds {
    @grew_from(store, old self, old store)
      and @differs_by_marks(old self)
      and store.knows(result)
      and spans.none_is_empty(loose)
      and every label: Int {
        (store.has(result, label) or spans.has(loose, label))
          == ((old self).has(taint, label, old store) or spans.has(old loose, label))
      }
  }

  proof note_is_sound(self, taint, store)
  index = @note_of(taint)
  note = copy @notes[index]
  if note.visits < max_reads { @notes[index].visits += 1 }
  proof if is_right { marking_is_sound(old self, self, store) }

  var set = note.left.as_set() else panic("the operands have been replaced by their union")
  var rest = List<Span>(), end = note.origin
  for position in Int(note.position) + 1..taint.position() + 1 {
    invariant store.extends(old store)
    invariant if is_right {
      @grew_from(store, old self, old store) and @differs_by_marks(old self)
    }

    invariant if is_right {
      store.knows(set)
        and spans.none_is_empty(rest)
        and end == note.origin + distance(old @deltas, position - 1)
        and every label: Int {
          (store.has(set, label) or spans.has(rest, label))
            == (deltas_have(old @deltas, position - 1, note.origin, label)
              or (old self).operands_have(note, label, old store))
        }
    }

    span = span_after(end, @deltas[position])
    rest.push(span)
    end = span.end
    if note.visits >= max_reads and rest.size == block_size {
      so_far = Taint.pending_at(position, end)
      proof note_is_sound(old self, so_far, old store)
      set = @settle_block(so_far, set, edit rest, edit store)
      rest.clear()
    }
  }

  loose.extend(rest)
  set
}

// Returns the set of the union at a block's end, given the set before that block and its ranges.
fn Pending.settle_block(
  edit self,
  taint: Taint,
  earlier: LabelSet,
  edit block: List<Span>,
  edit store: LabelStore,
) -> LabelSet fails Full {
  spec is_right = (old self).is_sound(old store)
    and (old self).knows(taint, old store)
    and (old store).knows(earlier)
    and spans.none_is_empty(old block)
    and every label: Int {
      (old self).has(taint, label, old store)
        == ((old store).has(earlier, label) or spans.has(old block, label))
    }

  claim store.extends(old store)
  claim if is_right and succeeds {
    @grew_from(store, old self, old store)
      and @differs_by_marks(old self)
      and (old self).comes_to(taint, old store, result, store)
  }

  if @blocks.get(taint) is some(known) { return known }
  spans.put_in_order(edit block)
  set = store.union_all([earlier], block)
  @blocks[taint] = set
  proof if is_right { grows(old self, old store, self, store) }
  set
}
