// Sets of labels, where a label is a number from 0 up, such as an input byte's offset.
//
// Each set has just one form. A set with no gaps is passed around as its range, and takes no
// memory. Any other is stored once, and is passed around as its entry's id.
//
// This file has all that a caller can use. How it's done is in src/labels/.

pub module

part src/labels/packing, src/labels/entries
part src/labels/merging, src/labels/grand_totals, src/labels/listing, src/labels/splitting
part proofs/labels

import ./src/pair_map { PairMap, Value }
import ./src/ragged { Ragged }
import ./src/spans { Collector, Span, Window }

// Labels and ids have 32 bits.
pub const max_sets = 0xffff_ffff

pub type Count = Int where 0 <= it <= max_sets

// Two sets from the same store are == exactly when they have the same labels. Nothing ties a set to
// its store, so use it only with the one that it came from.
pub type LabelSet { internal bits: u64 }

LabelSet is Equal

pub const empty: LabelSet = LabelSet { bits: 0 }

// The labels from start up to end, which isn't included.
pub data Range { start: Int, end: Int }

Range is Shown {
  fn text(self) -> Text { "{@start}..{@end}" }
}

pub data Full { max_entries: Int }

Full is Shown {
  fn text(self) -> Text {
    "the label store has reached its max_entries of {@max_entries}"
  }
}

pub type LabelStore {
  pub readonly label_count: Count,
  max_entries: Count,
  entries: List<Entry> = [],
  spans: List<Span> = [],

  // A program that reads its input in order mostly makes leaves that end later than any before.
  // Those are indexed in order, by their last labels, which is quicker than hashing them.
  rising_leaves: List<(u32, Id)> = [],
  leaf_ids: PairMap,  // The other leaves, by roughly where they end, and their hashes.
  branch_ids: PairMap,  // By the larger and the smaller id of the two halves.
  unions: Map<(LabelSet, LabelSet), LabelSet> = Map(),  // Those that callers have asked for.
  merges: Map<List<Id>, LabelSet> = Map(),  // Those of entries, whose ids are in order.
  listings: Map<List<Id>, List<Span>> = Map(),  // Short unions that were listed, and not stored.
  candidates: [u32; candidate_count] = [0; candidate_count],  // Ids that may be grand totals.
  contents: ProofOnly<List<List<Span>>> = proof_only([]),  // All the ranges of each entry.
}
  // No set is stored twice.
  claim are_distinct(@contents)

  claim are_described(@entries, @contents)
  claim have_their_parts(@entries, @contents, @spans)
  claim leaves_are_indexed(@entries, @contents, @rising_leaves, @leaf_ids)
  claim branches_are_indexed(@entries, @branch_ids)

  // A union that's remembered is right.
  claim every key, union in @unions { is_union(@contents, key.0, key.1, union) }
  claim every ids, union in @merges { is_merger(@contents, ids, union) }
  claim every ids, listed in @listings { lists_merger(@contents, ids, listed) }

  claim every method { @extends(old self) }

  // A union is only refused when the store really is full.
  claim every method {
    if fails { @entries.size >= @max_entries }
  }
  claim every method { @max_entries == old @max_entries }

// Makes a store for the labels below label_count. It keeps every set that it has made, so
// max_entries lets a caller limit how many that is.
pub fn LabelStore.new(label_count: Count, max_entries: Count = max_sets) -> LabelStore {
  LabelStore { label_count, max_entries, leaf_ids: PairMap.new(), branch_ids: PairMap.new() }
}

// How many sets are stored, counting the halves of others. A set with no gaps needs no entry.
pub fn LabelStore.entry_count(self) -> Size { @entries.size }

pub fn LabelStore.single(self, label: Int) -> LabelSet {
  require 0 <= label < @label_count
  claim @knows(result) and every other: Int { @has(result, other) == (other == label) }

  LabelSet.of_range(1, u32(label + 1))
}

// A union that has been asked for before, in either order, takes at most one lookup.
pub inline fn LabelStore.union(edit self, a: LabelSet, b: LabelSet) -> LabelSet fails Full {
  claim if succeeds and (old self).knows(a) and (old self).knows(b) {
    @knows(result) and every label: Int {
      @has(result, label) == ((old self).has(a, label) or (old self).has(b, label))
    }
  }

  if a == b or b == empty { return a }
  if a == empty { return b }
  if joined_range(a, b) is some(range) { return range }
  @recall_or_unite(a, b)
}

// Returns a set's labels in order, as ranges that don't touch.
pub inline fn LabelStore.ranges(self, set: LabelSet) -> List<Range> {
  claim if @knows(set) { @is_listing(set, result) }

  if set.is_range() { return [set.range()] }
  if set == empty { [] } else { @stored_ranges(Id(set.id())) }
}

// Visits what `ranges` would return, without making a list.
pub inline fn LabelStore.each_range(self, set: LabelSet, visit: fn(Range)) {
  if set.is_range() {
    visit(set.range())
  } else if set != empty {
    @each_stored_range(Id(set.id()), visit)
  }
}

// The rest of this file is the terms that the claims use, and what follows from them.

// Whether a set has a label.
pub spec fn LabelStore.has(self, set: LabelSet, label: Int) -> Bool {
  set_has(@contents, set, label)
}

// Whether a set is one that this store may have returned.
pub spec fn LabelStore.knows(self, set: LabelSet) -> Bool { is_known(@contents, set) }

// Whether it still has all the sets that it had earlier, with the same labels.
pub spec fn LabelStore.extends(self, earlier: LabelStore) -> Bool {
  earlier.contents.is_prefix_of(@contents) and earlier.entries.is_prefix_of(@entries)
}

// Whether these are just a set's labels, in order, as ranges that don't touch.
pub spec fn LabelStore.is_listing(self, set: LabelSet, ranges: [Range]) -> Bool {
  are_in_order(ranges) and every label: Int { @has(set, label) == ranges_have(ranges, label) }
}

internal spec fn are_in_order(ranges: [Range]) -> Bool {
  (every at in 0..ranges.size { ranges[at].start < ranges[at].end })
    and every at in 1..ranges.size { ranges[at - 1].end < ranges[at].start }
}

internal spec fn ranges_have(ranges: [Range], label: Int) -> Bool {
  any at in 0..ranges.size { ranges[at].start <= label < ranges[at].end }
}

// Equal sets always share one entry, or one range.
pub proof fn equal_sets_are_one(store: LabelStore, a: LabelSet, b: LabelSet) {
  require store.knows(a), store.knows(b)
  claim (a == b) == every label: Int { store.has(a, label) == store.has(b, label) }

  if every label: Int { store.has(a, label) == store.has(b, label) } {
    spans.tidy_is_unique(spans_of(store.contents, a), spans_of(store.contents, b))
  }
}

pub proof fn extending_keeps_sets(earlier: LabelStore, later: LabelStore) {
  require later.extends(earlier)
  claim every set: LabelSet {
    if earlier.knows(set) {
      later.knows(set) and every label: Int { later.has(set, label) == earlier.has(set, label) }
    }
  }
}
