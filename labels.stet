// Sets of labels, where a label is a number from 0 up, such as an input byte's offset.
//
// Each set is stored once, and is passed around as a four-byte id. A set with no gaps is one range.
// Any other is split in two at its midpoint, and refers to the two smaller sets. The midpoint
// depends only on the set's labels, so equal sets have equal halves, and find the same entry.
//
// Sets share their halves. That matters when a total grows by one scattered label at a time, since
// a flat list of ranges for each subtotal would take quadratic time and memory.

pub module

import ./src/pair_map { PairMap, Value }

// Ids have 32 bits, and the empty set and each single label take one.
pub const max_sets = 0xffff_ffff

pub type Count = Int where 0 <= it <= max_sets

// Two sets from the same store are == exactly when they have the same labels. Nothing ties a set to
// its store, so use it only with the one that it came from.
pub type LabelSet { id: u32 }

LabelSet is Equal

pub const empty: LabelSet = LabelSet { id: 0 }

// The labels from start up to end, which isn't included.
pub data Range { start: Int, end: Int }

Range is Shown {
  fn text(self) -> Text { "{@start}..{@end}" }
}

pub data Full { max_entries: Int }

Full is Shown {
  fn text(self) -> Text {
    "the label store has reached its max_entries of {@max_entries}"
  }
}

// A set whose lowest and highest labels are first and last. It has halves only if it has gaps.
type Entry { first: u32, last: u32, low: LabelSet = empty, high: LabelSet = empty }

fn Entry.is_range(self) -> Bool { @low == empty }

fn Entry.covers(self, other: Entry) -> Bool {
  @is_range() and @first <= other.first and other.last <= @last
}

// Whether both are ranges, with no gap between them.
fn Entry.touches(self, other: Entry) -> Bool {
  @is_range() and other.is_range() and max(@first, other.first) <= Int(min(@last, other.last)) + 1
}

// Id 0 is the empty set. Ids 1 to label_count are the single labels, which need no memory, and the
// ids of `entries` follow.
pub type LabelStore {
  pub readonly label_count: Count,
  max_entries: Count,
  entries: List<Entry>,
  range_ids: PairMap,  // By a range's last and first labels.
  unions: PairMap,     // By the larger and the smaller id of the two sets.
}

// Makes a store for the labels below label_count. It keeps every set that it has made, so
// max_entries lets a caller limit how many that is. It also takes up to 16 bytes for each label, so
// number them densely.
pub fn LabelStore.new(label_count: Count, max_entries: Count = max_sets) -> LabelStore {
  LabelStore {
    label_count,
    max_entries: min(max_entries, max_sets - label_count),
    entries: [],
    range_ids: PairMap.new(),
    unions: PairMap.new(),
  }
}

// How many sets of more than one label are stored, counting the halves of others.
pub fn LabelStore.entry_count(self) -> Size { @entries.size }

pub fn LabelStore.single(self, label: Int) -> LabelSet {
  require 0 <= label < @label_count

  LabelSet { id: u32(label + 1) }
}

// A union that has been asked for before, in either order, takes one lookup.
pub inline fn LabelStore.union(edit self, a: LabelSet, b: LabelSet) -> LabelSet fails Full {
  if a == b or b == empty { return a }
  if a == empty { return b }
  @recall_or_merge(a, b)
}

// Returns a set's labels in order, as ranges that don't touch.
pub fn LabelStore.ranges(self, set: LabelSet) -> List<Range> {
  var found = List<Range>()
  if set != empty { @add_ranges(set, edit found) }
  found
}

// allow(may-not-terminate): each half is within a block of labels half as large, as in `merge`.
fn LabelStore.add_ranges(self, set: LabelSet, edit found: List<Range>) {
  entry = @entry(set)
  end = Int(entry.last) + 1
  if not entry.is_range() {
    @add_ranges(entry.low, edit found)
    @add_ranges(entry.high, edit found)
  } else if edit found.last() is some(previous) and previous.end == entry.first {
    previous.end = end  // A midpoint had cut this range in two.
  } else {
    found.push(Range { start: entry.first, end })
  }
}

// Returns the entry of a set that isn't empty.
inline fn LabelStore.entry(self, set: LabelSet) -> Entry {
  if set.id > @label_count { return @entries[set.id - @label_count - 1] }
  Entry { first: set.id - 1, last: set.id - 1 }
}

fn LabelStore.recall_or_merge(edit self, a: LabelSet, b: LabelSet) -> LabelSet fails Full {
  if @recall(a, b) is some(known) { return known }
  union = @merge(a, b)
  @remember(a, b, union)
  union
}

// Works out the union of two sets that aren't empty.
fn LabelStore.merge(edit self, a: LabelSet, b: LabelSet) -> LabelSet fails Full {
  x = @entry(a)
  y = @entry(b)
  if x.covers(y) { return a }
  if y.covers(x) { return b }

  first = min(x.first, y.first)
  last = max(x.last, y.last)
  if x.touches(y) { return @range(first, last) }

  middle = midpoint(first, last)
  (a_low, a_high) = @split(a, x, middle)
  (b_low, b_high) = @split(b, y, middle)
  low = @union_of_halves(a_low, b_low)
  high = @union_of_halves(a_high, b_high)
  @join(low, high)
}

// Merging a range into a set visits only a path or two of its tree, and remembering each step of
// that would cost more than it saves. But two sets with gaps may have to be visited whole.
inline fn LabelStore.union_of_halves(edit self, a: LabelSet, b: LabelSet) -> LabelSet fails Full {
  if a == b or b == empty { return a }
  if a == empty { return b }

  // allow(may-not-terminate): each level is within a block of labels half as large, so there are 32.
  if @entry(a).is_range() or @entry(b).is_range() { @merge(a, b) } else { @recall_or_merge(a, b) }
}

// Returns the number in first + 1..=last that's a multiple of the largest power of two.
fn midpoint(first: u32, last: u32) -> u32 {
  require first < last
  claim first < result <= last

  low_bits = (first ^ last).bit_width() - 1
  (last >> low_bits) << low_bits
}

// This is why `split` can use the halves that a set already has.
pub proof fn midpoints_agree(first: u32, inner_first: u32, inner_last: u32, last: u32) {
  require first <= inner_first < inner_last <= last
  claim if inner_first < midpoint(first, last) <= inner_last {
    midpoint(inner_first, inner_last) == midpoint(first, last)
  } by bits
}

// Returns a set's labels below middle, and the rest. Middle is the midpoint of a set that has them
// all, so if it's inside this set then it's this set's midpoint too.
inline fn LabelStore.split(
  edit self,
  set: LabelSet,
  entry: Entry,
  middle: u32,
) -> (LabelSet, LabelSet) fails Full {
  if entry.last < middle { return (set, empty) }
  if entry.first >= middle { return (empty, set) }
  if not entry.is_range() { return (entry.low, entry.high) }
  (@range(entry.first, middle - 1), @range(middle, entry.last))
}

// Returns the set that has these two halves.
fn LabelStore.join(edit self, low: LabelSet, high: LabelSet) -> LabelSet fails Full {
  below = @entry(low)
  above = @entry(high)
  if below.touches(above) { return @range(below.first, above.last) }

  // A set is the union of its halves, so that's what it's found by.
  if @recall(low, high) is some(known) { return known }
  set = @add(Entry { first: below.first, last: above.last, low, high })
  @remember(low, high, set)
  set
}

fn LabelStore.range(edit self, first: u32, last: u32) -> LabelSet fails Full {
  if first == last { return @single(first) }
  if @range_ids.get(last, first) is some(id) { return LabelSet { id } }
  set = @add(Entry { first, last })
  @range_ids.put(last, first, Value(set.id))
  set
}

fn LabelStore.add(edit self, entry: Entry) -> LabelSet fails Full {
  if @entries.size >= @max_entries { fail Full { max_entries: @max_entries } }
  @entries.push(entry)
  LabelSet { id: u32(@label_count + @entries.size) }
}

inline fn LabelStore.recall(self, a: LabelSet, b: LabelSet) -> LabelSet? {
  LabelSet { id: try @unions.get(max(a.id, b.id), min(a.id, b.id)) }
}

inline fn LabelStore.remember(edit self, a: LabelSet, b: LabelSet, union: LabelSet) {
  @unions.put(max(a.id, b.id), min(a.id, b.id), Value(union.id))
}
