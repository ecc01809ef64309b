// Sets of labels, where a label is a number from 0 up, such as an input byte's offset.
//
// Each set has just one form. A set with no gaps is passed around as its range, and takes no
// memory. Any other is stored once, and is passed around as its entry's id. If it has few ranges,
// that entry is a leaf that lists them. Otherwise it's split in two at its midpoint, and refers to
// the two halves. The midpoint depends only on the set's labels, so equal sets find the same entry.
//
// Sets share their halves. That matters when a total grows by one scattered label at a time, since
// a flat list of ranges for each subtotal would take quadratic time and memory.

pub module

part proofs/labels, src/labels/packing

import ./src/pair_map { PairMap, Value }
import ./src/ragged { Ragged }
import ./src/spans { Collector, Span, Window }

// Labels and ids have 32 bits.
pub const max_sets = 0xffff_ffff

// A larger leaf is quicker to build and list, but is copied whenever a label is added to it.
const leaf_size = 64

// A union of at most this many stored sets may be a formula's, with a grand total among them.
const max_terms = 8

pub type Count = Int where 0 <= it <= max_sets

// Two sets from the same store are == exactly when they have the same labels. Nothing ties a set to
// its store, so use it only with the one that it came from.
pub type LabelSet { internal bits: u64 }

LabelSet is Equal

pub const empty: LabelSet = LabelSet { bits: 0 }

// The labels from start up to end, which isn't included.
pub data Range { start: Int, end: Int }

Range is Shown {
  fn text(self) -> Text { "{@start}..{@end}" }
}

pub data Full { max_entries: Int }

Full is Shown {
  fn text(self) -> Text {
    "the label store has reached its max_entries of {@max_entries}"
  }
}

// An entry's position in the store, counting from 1.
type Id = Value

// A leaf has the position of its first range in the store's `spans`.
type Parts = leaf(Size) | halves(Id, Id)

// A set that isn't empty, with its lowest and highest labels, and how many ranges it has. A single
// range has an entry only if it's another set's half, or is too long for a LabelSet.
type Entry { first: u32, last: u32, count: u32, parts: Parts }

pub type LabelStore {
  pub readonly label_count: Count,
  max_entries: Count,
  entries: List<Entry> = [],
  spans: List<Span> = [],

  // A program that reads its input in order mostly makes leaves that end later than any before.
  // Those are listed in order with their last labels, which is quicker than hashing them.
  rising_leaves: List<(u32, Id)> = [],
  leaf_ids: PairMap,  // The other leaves, by roughly where they end, and their hashes.
  branch_ids: PairMap,  // By the larger and the smaller id of the two halves.
  unions: Map<(LabelSet, LabelSet), LabelSet> = Map(),  // Those that callers have asked for.
  merges: Map<List<Id>, LabelSet> = Map(),  // Those of entries, whose ids are in order.
  listings: Map<List<Id>, List<Span>> = Map(),  // Short unions that were listed, and not stored.
  widest_terms: [u32; 16] = [0; 16],  // The widest of each of some recent unions, by id modulo 16.
  contents: ProofOnly<List<List<Span>>> = proof_only([]),  // All the ranges of each entry.
}
  // No set is stored twice.
  claim are_distinct(@contents)

  claim are_described(@entries, @contents)
  claim have_their_parts(@entries, @contents, @spans)
  claim leaves_are_listed(@entries, @contents, @rising_leaves, @leaf_ids)
  claim branches_are_listed(@entries, @branch_ids)

  // A union that's remembered is right.
  claim every key, union in @unions { is_union(@contents, key.0, key.1, union) }
  claim every ids, union in @merges { is_merger(@contents, ids, union) }
  claim every ids, listed in @listings { lists_merger(@contents, ids, listed) }

  claim every method { @extends(old self) }

  // A union is only refused when the store really is full.
  claim every method {
    if fails { @entries.size >= @max_entries }
  }
  claim every method { @max_entries == old @max_entries }

// Whether a set has a label.
pub spec fn LabelStore.has(self, set: LabelSet, label: Int) -> Bool {
  set_has(@contents, set, label)
}

// Whether a set is one that this store may have returned.
pub spec fn LabelStore.knows(self, set: LabelSet) -> Bool { is_known(@contents, set) }

// Whether it still has all the sets that it had earlier, with the same labels.
pub spec fn LabelStore.extends(self, earlier: LabelStore) -> Bool {
  earlier.contents.is_prefix_of(@contents) and earlier.entries.is_prefix_of(@entries)
}

// Whether it differs only in the listings that it remembers, which nothing but `list` reads.
internal spec fn LabelStore.has_only_listed(self, earlier: LabelStore) -> Bool {
  identical(self, LabelStore { ..earlier, listings: @listings })
}

// Equal sets always share one entry, or one range.
pub proof fn equal_sets_are_one(store: LabelStore, a: LabelSet, b: LabelSet) {
  require store.knows(a), store.knows(b)
  claim (a == b) == every label: Int { store.has(a, label) == store.has(b, label) }

  if every label: Int { store.has(a, label) == store.has(b, label) } {
    spans.tidy_is_unique(spans_of(store.contents, a), spans_of(store.contents, b))
  }
}

pub proof fn extending_keeps_sets(earlier: LabelStore, later: LabelStore) {
  require later.extends(earlier)
  claim every set: LabelSet {
    if earlier.knows(set) {
      later.knows(set) and every label: Int { later.has(set, label) == earlier.has(set, label) }
    }
  }
}

// Whether these are just a set's labels, in order, as ranges that don't touch.
pub spec fn LabelStore.is_listing(self, set: LabelSet, ranges: [Range]) -> Bool {
  are_in_order(ranges) and every label: Int { @has(set, label) == ranges_have(ranges, label) }
}

internal spec fn are_in_order(ranges: [Range]) -> Bool {
  (every at in 0..ranges.size { ranges[at].start < ranges[at].end })
    and every at in 1..ranges.size { ranges[at - 1].end < ranges[at].start }
}

internal spec fn ranges_have(ranges: [Range], label: Int) -> Bool {
  any at in 0..ranges.size { ranges[at].start <= label < ranges[at].end }
}

// Whether a set is in the one form that this store has for its labels.
fn LabelStore.is_own(self, set: LabelSet) -> Bool {
  claim result == @knows(set)

  if not set.is_stored() { return set == empty or (set.is_range() and set.start() >= 0) }
  0 < set.id() <= @entries.size and @set_of_entry(Id(set.id())) == set
}

// Makes a store for the labels below label_count. It keeps every set that it has made, so
// max_entries lets a caller limit how many that is.
pub fn LabelStore.new(label_count: Count, max_entries: Count = max_sets) -> LabelStore {
  LabelStore { label_count, max_entries, leaf_ids: PairMap.new(), branch_ids: PairMap.new() }
}

// How many sets are stored, counting the halves of others. A set with no gaps needs no entry.
pub fn LabelStore.entry_count(self) -> Size { @entries.size }

pub fn LabelStore.single(self, label: Int) -> LabelSet {
  require 0 <= label < @label_count
  claim @knows(result) and every other: Int { @has(result, other) == (other == label) }

  LabelSet.of_range(1, u32(label + 1))
}

// A union that has been asked for before, in either order, takes at most one lookup.
pub inline fn LabelStore.union(edit self, a: LabelSet, b: LabelSet) -> LabelSet fails Full {
  claim if succeeds and (old self).knows(a) and (old self).knows(b) {
    @knows(result) and every label: Int {
      @has(result, label) == ((old self).has(a, label) or (old self).has(b, label))
    }
  }

  if a == b or b == empty { return a }
  if a == empty { return b }
  if joined_range(a, b) is some(range) { return range }
  @recall_or_unite(a, b)
}

fn LabelStore.recall_or_unite(edit self, a: LabelSet, b: LabelSet) -> LabelSet fails Full {
  claim if succeeds { is_union(@contents, a, b, result) }

  if @unions.get(union_key(a, b)) is some(known) { return known }
  union = @unite(a, b)
  @unions[union_key(a, b)] = union
  union
}

// Works out the union of two sets, and doesn't remember it.
// allow(may-not-terminate): `union_all` only comes back here for more than two sets.
internal fn LabelStore.unite(edit self, a: LabelSet, b: LabelSet) -> LabelSet fails Full {
  require @is_own(a) and @is_own(b)
  claim if succeeds { is_union(@contents, a, b, result) }

  if a.is_range() and b.is_range() {
    (x, y) = (a.span(), b.span())
    if x.end < y.start { return @store_spans(Window { spans: [x, y] }) }
    if y.end < x.start { return @store_spans(Window { spans: [y, x] }) }
  } else if a.is_stored() and b.is_range() {
    return @add_spans(Id(a.id()), Window { spans: [b.span()] })
  }

  @union_all([a, b])
}

// Returns the union of any number of sets, and of some spans that are in order and don't touch. It
// stores none of the subtotals that taking them two at a time would.
internal fn LabelStore.union_all(edit self, sets: [LabelSet], loose: [Span] = []) -> LabelSet
    fails Full {
  require every set in sets { @is_own(set) }
  require spans.check_tidy(loose)
  claim if succeeds {
    @knows(result) and every label: Int {
      @has(result, label)
        == (spans.has(loose, label) or any at in 0..sets.size { (old self).has(sets[at], label) })
    }
  }

  var (ids, ranges) = @sort_out(sets)
  if 2 < ids.size <= max_terms { @drop_parts(edit ids) }
  if ranges.is_empty() { return @merge(ids, Window { spans: loose }) }
  ranges.extend(loose)
  spans.put_in_order(edit ranges)
  @merge(ids, Window { spans: ranges })
}

// Drops the entries that the widest one has all of, if that's a large set that keeps coming up.
// Each is then compared with it once, where a merge would read it again with each choice of the
// others.
fn LabelStore.drop_parts(edit self, edit ids: List<Id>) fails Full {
  proved require are_inside(@contents, ids, 0, max_sets)
  claim if succeeds {
    are_inside(@contents, ids, 0, max_sets) and every label: Int {
      any_has(@contents, ids, label) == any_has(old @contents, old ids, label)
    }
  }

  widest = copy (ids.max_by(id => @entry(id).last - @entry(id).first) else return)
  if @entry(widest).count <= leaf_size { return }
  if replace(edit @widest_terms[widest % 16], widest) != widest { return }

  for at in reverse 0..ids.size {
    invariant at <= ids.size and ids.has(widest) and are_inside(old @contents, ids, 0, max_sets)
    invariant @extends(old self) and every label: Int {
      any_has(old @contents, ids, label) == any_has(old @contents, old ids, label)
    }

    if ids[at] != widest and @is_part(ids[at], widest) { _ = ids.remove(at) }
  }
}

// Whether `whole` has all of `part`'s labels. If it has the first and the last, this works out
// their union, which is remembered, and usually stores nothing.
inline fn LabelStore.is_part(edit self, part: Id, whole: Id) -> Bool fails Full {
  proved require part <= @contents.size and whole <= @contents.size
  claim if succeeds and result {
    every label: Int {
      if entry_has(old @contents, part, label) { entry_has(old @contents, whole, label) }
    }
  }

  (of_part, of_whole) = (@set_of_entry(part), @set_of_entry(whole))
  if @unions.get(union_key(of_whole, of_part)) is some(known) { return known == of_whole }
  for label in [@entry(part).last, @entry(part).first] {
    if not @has_all(whole, Window { spans: [Span { start: label, end: label + 1 }] }) {
      return false
    }
  }

  @recall_or_unite(of_whole, of_part) == of_whole
}

// Whether an entry has all of some loose spans' labels, which is quicker to find than their union.
// allow(may-not-terminate): each level is within a block of labels half as large, so there are 32.
fn LabelStore.has_all(self, id: Id, loose: Window) -> Bool {
  proved require loose.is_tidy() and id <= @contents.size
  claim if result {
    every label: Int {
      if loose.has(label) { entry_has(@contents, id, label) }
    }
  }

  if loose.spans.is_empty() { return true }
  (first, last) = (loose.first(), loose.last())
  var inner = id

  // allow(may-not-terminate): an entry's halves are older than it is.
  loop {
    invariant inner <= @contents.size and every label: Int {
      if entry_has(@contents, inner, label) { entry_has(@contents, id, label) }
    }

    entry = @entry(inner)
    if first < entry.first or entry.last < last { return false }
    match entry.parts {
      :leaf(at) => return loose.is_within(@spans[at..at + entry.count])
      :halves(low, high) => {
        middle = midpoint(entry.first, entry.last)
        if first < middle <= last {
          return @has_all(high, loose.from(middle)) and @has_all(low, loose.below(middle))
        }

        inner = if last < middle { low } else { high }
      }
    }
  }
}

// Returns the entries of the sets that are stored, and the ranges of the others.
inline fn LabelStore.sort_out(self, sets: [LabelSet]) -> (List<Id>, List<Span>) {
  proved require every set in sets { @knows(set) }
  claim are_inside(@contents, result.0, 0, max_sets) and spans.none_is_empty(result.1)
  claim every label: Int {
    (any_has(@contents, result.0, label) or spans.has(result.1, label))
      == any at in 0..sets.size { @has(sets[at], label) }
  }

  var ids = List<Id>(), ranges = List<Span>()
  for done, set in sets {
    invariant are_inside(@contents, ids, 0, max_sets) and spans.none_is_empty(ranges)
    invariant every label: Int {
      (any_has(@contents, ids, label) or spans.has(ranges, label))
        == any at in 0..done { @has(sets[at], label) }
    }

    if set.is_stored() { ids.push(Id(set.id())) } else if set != empty { ranges.push(set.span()) }
  }

  (ids, ranges)
}

// Returns the ranges that the union of any number of sets would have, without storing it.
internal fn LabelStore.ranges_of_all(edit self, sets: [LabelSet]) -> List<Range> {
  require every set in sets { @is_own(set) }
  claim @has_only_listed(old self) and are_in_order(result)
  claim every label: Int {
    ranges_have(result, label) == any at in 0..sets.size { (old self).has(sets[at], label) }
  }

  var (ids, ranges) = @sort_out(sets)
  spans.put_in_order(edit ranges)
  if ids.is_empty() { return as_ranges(ranges) }
  as_ranges(@list(ids, Window { spans: ranges }))
}

fn as_ranges(all: [Span]) -> List<Range> {
  claim if spans.is_tidy(all) { are_in_order(result) }
  claim every label: Int { ranges_have(result, label) == spans.has(all, label) }

  all.map(span => Range { start: span.start, end: span.end })
}

// Returns a set's labels in order, as ranges that don't touch.
pub inline fn LabelStore.ranges(self, set: LabelSet) -> List<Range> {
  claim if @knows(set) { @is_listing(set, result) }

  if set.is_range() { return [set.range()] }
  if set == empty { [] } else { @stored_ranges(Id(set.id())) }
}

fn LabelStore.stored_ranges(self, id: Id) -> List<Range> {
  claim id <= @contents.size and are_ranges_of(result, @contents[id - 1])

  var found = List<Range>()
  found.reserve_exact(@entry(id).count)
  @each_stored_range(id, range => {
    invariant found.size <= @contents[id - 1].size
      and are_ranges_of(found, @contents[id - 1][..found.size])

    found.push(range)
  })

  found
}

// Visits what `ranges` would return, without making a list.
pub inline fn LabelStore.each_range(self, set: LabelSet, visit: fn(Range)) {
  if set.is_range() {
    visit(set.range())
  } else if set != empty {
    @each_stored_range(Id(set.id()), visit)
  }
}

fn LabelStore.each_stored_range(self, id: Id, visit: fn(Range)) {
  // A midpoint may have cut a range in two, so a leaf's last range waits for the next leaf.
  var open = Span { start: @entry(id).first, end: @entry(id).first }
  var leaves = Leaves.of(id)
  spec all = @contents[id - 1]
  spec var visited = 0

  // allow(may-not-terminate): a set has only so many leaves.
  while leaves.next(self) is some(leaf) {
    invariant leaves.is_in_order(self) and is_partway(all, visited, open)
    invariant every label: Int {
      leaves.has(self, label) == (spans.has(all, label) and label >= open.end)
    }

    spec after = leaf[leaf.size - 1].end
    prove every label: Int {
      spans.has(leaf, label) == (spans.has(all, label) and open.end <= label < after)
    }

    proof first_span_follows(all, visited, open, leaf)
    is_cut = leaf[0].start == open.end
    if is_cut { open.end = leaf[0].end }
    spec from = if is_cut { 1 } else { 0 }
    for at, span in leaf[Int(is_cut)..] {
      invariant if at + from > 0 {
        open.end == leaf[at + from - 1].end
      } else {
        open.end < leaf[0].start
      }

      proof first_span_follows(all, visited, open, leaf[at + from..])
      visit(Range { start: open.start, end: open.end })
      spec visited += 1
      open = copy span
    }
  }

  visit(Range { start: open.start, end: open.end })
}

// Returns a set's labels, if it's a range or a leaf whose gaps are near its end.
internal inline fn LabelStore.as_ragged(self, set: LabelSet) -> Ragged? {
  claim if @knows(set) and result is some(found) {
    every label: Int { found.has(label) == @has(set, label) }
  }

  if set.is_range() { return ragged.of_span(set.span()) }
  entry = try @entries.get(Int(set.id()) - 1)
  :leaf(at) = entry.parts else return none
  leaf = @spans[at..at + entry.count]
  var found = ragged.of_span(leaf[0])
  for next in 1..leaf.size {
    invariant every label: Int { found.has(label) == spans.has(leaf[..next], label) }

    if not found.add(leaf[next]) { return none }
  }

  found
}

inline fn LabelStore.entry(self, id: Id) -> Entry { @entries[id - 1] }

// A walk through a set's leaves, in order. The last of the entries that are waiting comes first.
// Each half is within a block of labels half as large, so there are at most 32 levels.
type Leaves { waiting: [Id; 33], count: Size }

// Whether a leaf that's still to come has this label.
spec fn Leaves.has(self, store: LabelStore, label: Int) -> Bool {
  any at in 0..min(@count, 33) { entry_has(store.contents, @waiting[at], label) }
}

spec fn Leaves.is_in_order(self, store: LabelStore) -> Bool {
  @count <= 33
    and (every at in 0..@count { @waiting[at] <= store.entries.size })
    and every sooner in 0..@count {
      every later in 0..sooner {
        store.entries[@waiting[sooner] - 1].last < store.entries[@waiting[later] - 1].first
      }
    }
}

inline fn Leaves.of(id: Id) -> Leaves { Leaves { waiting: [id; 33], count: 1 } }

inline fn Leaves.next(edit self, store: LabelStore) -> [Span]? {
  proved require @is_in_order(store)
  claim @is_in_order(store)
  claim if result is none {
    every label: Int { not (old self).has(store, label) }
  }

  claim if result is some(leaf) {
    not leaf.is_empty() and spans.is_tidy(leaf) and every label: Int {
      (old self).has(store, label) == (spans.has(leaf, label) or @has(store, label))
        and (if @has(store, label) { leaf[leaf.size - 1].end <= label })
    }
  }

  // allow(may-not-terminate): an entry's halves are older than it is.
  while @count > 0 {
    invariant @is_in_order(store)
      and every label: Int { @has(store, label) == (old self).has(store, label) }

    entry = store.entry(@waiting[@count - 1])
    match entry.parts {
      :leaf(at) => {
        @count -= 1
        return store.spans[at..at + entry.count]
      }
      :halves(low, high) => {
        (@waiting[@count - 1], @waiting[@count]) = (high, low)
        @count += 1
      }
    }
  }

  none
}

// Returns the union of some entries and some loose spans.
fn LabelStore.merge(edit self, take ids: List<Id>, loose: Window) -> LabelSet fails Full {
  proved require loose.is_tidy() and are_inside(@contents, ids, loose.start, loose.end)
  claim if succeeds {
    @knows(result) and every label: Int {
      @has(result, label) == (any_has(old @contents, old ids, label) or loose.has(label))
    }
  }

  if ids.is_empty() { return @store_spans(loose) }
  @put_in_order(edit ids, loose)
  if ids is [only] {
    return if @has_all(only, loose) { @set_of_entry(only) } else { @add_spans(only, loose) }
  }

  if not loose.spans.is_empty() { return @split_and_merge(ids, loose) }
  if @merges.get(ids) is some(known) { return known }
  union = @split_and_merge(ids, loose)
  @merges[ids] = union
  union
}

// Sorts some ids, and drops those that are repeated.
inline fn LabelStore.put_in_order(self, edit ids: List<Id>, loose: Window) {
  proved require not ids.is_empty() and are_inside(@contents, ids, loose.start, loose.end)
  claim not ids.is_empty() and are_inside(@contents, ids, loose.start, loose.end)
  claim every label: Int {
    any_has(@contents, ids, label) == any_has(@contents, old ids, label)
  }

  if ids.size > 1 {
    ids.sort()
    ids.dedup()
  }
}

// This is `merge` for one entry or none, which needs no lists of ids.
// allow(may-not-terminate): each level is within a block of labels half as large, so there are 32.
fn LabelStore.add_spans(edit self, id: Id?, loose: Window) -> LabelSet fails Full {
  proved require loose.is_tidy()
  proved require if id is some(only) { is_inside(@contents, only, loose.start, loose.end) }
  claim if succeeds {
    @knows(result) and every label: Int {
      @has(result, label) == (entry_has(old @contents, id else 0, label) or loose.has(label))
    }
  }

  only = id else return @store_spans(loose)
  if loose.spans.is_empty() { return @set_of_entry(only) }
  entry = @entry(only)
  if loose.covers(entry.first, entry.last) { return @store_spans(loose) }

  match entry.parts {
    :leaf(at) => {
      var both = List<Span>()
      both.reserve_exact(entry.count + loose.spans.size)
      both.extend(@spans[at..at + entry.count])
      loose.append_to(edit both)
      proof spans.has_joined(@contents[only - 1], loose.clipped())
      prove both == @contents[only - 1] + loose.clipped()

      if loose.first() <= Int(entry.last) + 1 { spans.put_in_order(edit both) }
      @store_spans(Window { spans: both })
    }
    :halves(low, high) => {
      (first, last) = (min(entry.first, loose.first()), max(entry.last, loose.last()))
      middle = midpoint(first, last)
      proof midpoints_agree(first, entry.first, entry.last, last)
      (lower, upper): (Id?, Id?) = if entry.last < middle {
        (only, none)
      } else if entry.first >= middle {
        (none, only)
      } else {
        (low, high)
      }

      prove every label: Int {
        entry_has(@contents, lower else 0, label)
            == (entry_has(@contents, only, label) and label < middle)
          and entry_has(@contents, upper else 0, label)
            == (entry_has(@contents, only, label) and label >= middle)
      }

      below = @add_spans(lower, loose.below(middle))
      above = @add_spans(upper, loose.from(middle))
      prove are_halves(@contents, below, above, first, last)
      @join(below, above)
    }
  }
}

// allow(may-not-terminate): each level is within a block of labels half as large, so there are 32.
fn LabelStore.split_and_merge(edit self, ids: [Id], loose: Window) -> LabelSet fails Full {
  proved require not ids.is_empty()
  proved require loose.is_tidy() and are_inside(@contents, ids, loose.start, loose.end)
  claim if succeeds {
    @knows(result) and every label: Int {
      @has(result, label) == (any_has(old @contents, ids, label) or loose.has(label))
    }
  }

  extent = @extent_of(ids, loose) else return @store_spans(loose)
  if extent.is_small {
    return @store_spans(Window { spans: @flatten(ids, loose, extent.bounds()) })
  }

  middle = midpoint(extent.first, extent.last)
  (low, high, cut_leaves) = @split(ids, extent)
  widened = if cut_leaves.is_empty() {
    List<Span>()
  } else {
    @flatten(cut_leaves, loose, extent.bounds())
  }

  rest = if cut_leaves.is_empty() { loose } else { Window { spans: widened } }
  below = @merge(low, rest.below(middle))
  above = @merge(high, rest.from(middle))
  prove are_halves(@contents, below, above, extent.first, extent.last)
  @join(below, above)
}

// This is `merge` for a union that's only to be listed. Large sets may fill each other's gaps, so a
// short list is remembered, and the parts that later unions share aren't read again.
// allow(may-not-terminate): each level is within a block of labels half as large, so there are 32.
fn LabelStore.list(edit self, take ids: List<Id>, loose: Window) -> List<Span> {
  proved require loose.is_tidy() and are_inside(@contents, ids, loose.start, loose.end)
  claim @has_only_listed(old self) and spans.is_tidy(result)
  claim every label: Int {
    spans.has(result, label) == (any_has(old @contents, old ids, label) or loose.has(label))
  }

  if ids.is_empty() { return loose.listed() }
  @put_in_order(edit ids, loose)
  if loose.spans.is_empty() and ids is [only] { return @spans_of(only) }
  extent = @extent_of(ids, loose) else return loose.listed()
  if extent.is_small { return @flatten(ids, loose, extent.bounds()) }

  if loose.spans.is_empty() and @listings.get(ids) is some(known) { return known }
  middle = midpoint(extent.first, extent.last)
  (low, high, cut_leaves) = @split(ids, extent)
  widened = if cut_leaves.is_empty() {
    List<Span>()
  } else {
    @flatten(cut_leaves, loose, extent.bounds())
  }

  rest = if cut_leaves.is_empty() { loose } else { Window { spans: widened } }
  var listed = @list(low, rest.below(middle))
  above = @list(high, rest.from(middle))
  prove spans.all_precede(listed, above)
  spans.chain(edit listed, above)
  if loose.spans.is_empty() and listed.size <= leaf_size { @listings[ids] = listed }
  listed
}

fn LabelStore.spans_of(self, id: Id) -> List<Span> {
  proved require id <= @contents.size
  claim spans.is_tidy(result)
  claim every label: Int { spans.has(result, label) == entry_has(@contents, id, label) }

  var all = List<Span>(), leaves = Leaves.of(id)
  all.reserve(@entry(id).count)

  // allow(may-not-terminate): a set has only so many leaves.
  while leaves.next(self) is some(leaf) {
    // What has been listed is tidy, and comes before the leaves that have the rest.
    invariant leaves.is_in_order(self) and spans.is_tidy(all)
    invariant every label: Int {
      (spans.has(all, label) or leaves.has(self, label)) == entry_has(@contents, id, label)
    }

    invariant every done: Int {
      every label: Int {
        if spans.has(all, done) and leaves.has(self, label) { done < label }
      }
    }

    spans.chain(edit all, leaf)
  }

  all
}

// A union's lowest and highest labels, and whether it's so near the leaves that there's little to
// share.
type Extent { first: u32, last: u32, is_small: Bool }

inline fn Extent.bounds(self) -> Span { Span { start: @first, end: @last + 1 } }

// Returns none if the loose spans cover all of the entries.
inline fn LabelStore.extent_of(self, ids: [Id], loose: Window) -> Extent? {
  proved require not ids.is_empty()
  proved require loose.is_tidy() and are_inside(@contents, ids, loose.start, loose.end)
  claim if result is some(extent) {
    is_extent(@contents, ids, loose, extent.first, extent.last)
  } else {
    every label: Int {
      if any_has(@contents, ids, label) { loose.has(label) }
    }
  }

  var first = u32.max_value(), last: u32 = 0, count = 0
  for done, id in ids {
    invariant if done == 0 {
      first == max_sets and last == 0
    } else {
      any_has(@contents, ids, first) and any_has(@contents, ids, last)
    }

    entry = @entry(id)
    (first, last, count) = (min(first, entry.first), max(last, entry.last), count + entry.count)
  }

  if not loose.spans.is_empty() {
    if loose.covers(first, last) { return none }
    (first, last) = (min(first, loose.first()), max(last, loose.last()))
  }

  Extent { first, last, is_small: count <= leaf_size * (2 * ids.size - 1) }
}

// Returns the entries below a union's midpoint, those above it, and the leaves that it cuts.
inline fn LabelStore.split(self, ids: [Id], extent: Extent) -> (List<Id>, List<Id>, List<Id>) {
  proved require are_inside(@contents, ids, extent.first, extent.last + 1)
  claim extent.first < extent.last
    and are_inside(@contents, result.0, extent.first, middle_of(extent.first, extent.last))
    and are_inside(@contents, result.1, middle_of(extent.first, extent.last), extent.last + 1)
    and are_inside(@contents, result.2, extent.first, extent.last + 1)
  claim every label: Int {
    any_has(@contents, ids, label)
      == (any_has(@contents, result.0, label)
        or any_has(@contents, result.1, label)
        or any_has(@contents, result.2, label))
  }

  (first, last) = (extent.first, extent.last)
  middle = midpoint(first, last)
  var low = List<Id>(), high = List<Id>(), cut_leaves = List<Id>()
  for done, id in ids {
    // The three lists have just the labels of the entries so far.
    invariant are_inside(@contents, low, first, middle)
      and are_inside(@contents, high, middle, last + 1)
    invariant are_inside(@contents, cut_leaves, first, last + 1)
    invariant every label: Int {
      any_has(@contents, ids[..done], label)
        == (any_has(@contents, low, label)
          or any_has(@contents, high, label)
          or any_has(@contents, cut_leaves, label))
    }

    entry = @entry(id)
    match entry.parts {
      _ if entry.last < middle => low.push(id)
      _ if entry.first >= middle => high.push(id)
      :leaf(_) => cut_leaves.push(id)
      :halves(below, above) => {
        proof midpoints_agree(first, entry.first, entry.last, last)
        low.push(below)
        high.push(above)
      }
    }
  }

  (low, high, cut_leaves)
}

// Returns the number in first + 1..=last that's a multiple of the largest power of two.
fn midpoint(first: u32, last: u32) -> u32 {
  require first < last
  claim first < result <= last

  low_bits = (first ^ last).bit_width() - 1
  (last >> low_bits) << low_bits
}

// This is why `split_and_merge` can use the halves that a set already has.
pub proof fn midpoints_agree(first: u32, inner_first: u32, inner_last: u32, last: u32) {
  require first <= inner_first < inner_last <= last
  claim if inner_first < midpoint(first, last) <= inner_last {
    midpoint(inner_first, inner_last) == midpoint(first, last)
  } by bits
}

// Lists the labels of some entries and some loose spans, all of which lie inside `bounds`.
fn LabelStore.flatten(self, ids: [Id], loose: Window, bounds: Span) -> List<Span> {
  proved require are_inside(@contents, ids, bounds.start, bounds.end) and loose.is_tidy()
  proved require every label: Int {
    if loose.has(label) { bounds.start <= label < bounds.end }
  }

  claim spans.is_tidy(result)
  claim every label: Int {
    spans.has(result, label) == (any_has(@contents, ids, label) or loose.has(label))
  }

  var collector = Collector.new(bounds, ids.sum(id => Int(@entry(id).count)) + loose.spans.size)
  for done, id in ids {
    invariant every label: Int {
      collector.has(label) == any_has(@contents, ids[..done], label)
    }

    var leaves = Leaves.of(id)

    // allow(may-not-terminate): a set has only so many leaves.
    while leaves.next(self) is some(leaf) {
      invariant collector.is_for(bounds) and leaves.is_in_order(self)
      invariant every label: Int {
        if leaves.has(self, label) { entry_has(@contents, id, label) }
      }

      invariant every label: Int {
        (collector.has(label) or leaves.has(self, label))
          == any_has(@contents, ids[..done + 1], label)
      }

      collector.add_all(Window { spans: leaf })
    }
  }

  collector.add_all(loose)
  collector.finish()
}

// Returns the set that has these two halves.
fn LabelStore.join(edit self, low: LabelSet, high: LabelSet) -> LabelSet fails Full {
  proved require any first: u32 {
    any last: u32 { are_halves(@contents, low, high, first, last) }
  }

  claim if succeeds { is_union(@contents, low, high, result) }

  if joined_range(low, high) is some(range) { return range }
  ids = [@id_of(low), @id_of(high)]
  (below, above) = (@entry(ids[0]), @entry(ids[1]))
  count = below.count + above.count - u32(below.last + 1 == above.first)
  prove below.first < above.last and below.last < middle_of(below.first, above.last) <= above.first
  if count <= leaf_size {
    bounds = Span { start: below.first, end: above.last + 1 }
    return @store_spans(Window { spans: @flatten(ids, Window { spans: [] }, bounds) })
  }

  entry = Entry { first: below.first, last: above.last, count, parts: :halves(ids[0], ids[1]) }
  spec all = spans.chained(@contents[ids[0] - 1], @contents[ids[1] - 1])
  @set_of_entry(@branch(entry, ids[0], ids[1], proof_only(all)))
}

// Returns the branch that has these halves, which is a new one only if there's none yet.
inline fn LabelStore.branch(
  edit self,
  entry: Entry,
  low: Id,
  high: Id,
  all: ProofOnly<List<Span>>,
) -> Id fails Full {
  proved require entry.parts == :halves(low, high)
  proved require describes(entry, all) and has_its_parts(entry, all, @contents, @spans)
  claim if succeeds {
    result <= @entries.size
      and every label: Int { entry_has(@contents, result, label) == spans.has(all, label) }
  }

  (newer, older) = (max(low, high), min(low, high))
  if @branch_ids.get(newer, older) is some(known) { return known }
  proof branch_is_new(self, entry, low, high, all)
  id = add(edit @entries, entry, @max_entries)
  @branch_ids.put(newer, older, id)
  @contents = proof_only(@contents + [all])
  proof sets_are_kept(old @contents, @contents)
  proof leaves_stay_listed(old @entries, old @contents, @rising_leaves, @leaf_ids, entry, all)
  id
}

// allow(may-not-terminate): each level is within a block of labels half as large, so there are 32.
fn LabelStore.store_spans(edit self, loose: Window) -> LabelSet fails Full {
  proved require loose.is_tidy()
  claim if succeeds {
    @knows(result) and every label: Int { @has(result, label) == loose.has(label) }
  }

  if loose.spans.is_empty() { return empty }
  if loose.spans.size == 1 and as_range(loose.first(), loose.last()) is some(set) { return set }
  if loose.spans.size <= leaf_size { return @set_of_entry(@leaf(loose)) }

  (first, last) = (loose.first(), loose.last())
  middle = midpoint(first, last)
  below = @store_spans(loose.below(middle))
  above = @store_spans(loose.from(middle))
  prove are_halves(@contents, below, above, first, last)
  @join(below, above)
}

fn LabelStore.set_of_entry(self, id: Id) -> LabelSet {
  claim @knows(result)
    and every label: Int { @has(result, label) == entry_has(@contents, id, label) }

  entry = @entry(id)
  if entry.count == 1 and as_range(entry.first, entry.last) is some(set) { return set }
  LabelSet.of_id(id)
}

// Returns the entry of a set that isn't empty, and makes one if it's a range.
fn LabelStore.id_of(edit self, set: LabelSet) -> Id fails Full {
  proved require @knows(set) and set != empty
  claim if succeeds {
    result <= @entries.size and every label: Int {
      entry_has(@contents, result, label) == (old self).has(set, label)
    }
  }

  if set.is_stored() { return Id(set.id()) }
  @leaf(Window { spans: [set.span()] })
}

// Returns the leaf that has these ranges, which is a new one only if there's none yet.
fn LabelStore.leaf(edit self, loose: Window) -> Id fails Full {
  proved require loose.is_tidy() and 0 < loose.spans.size <= leaf_size
  claim if succeeds { @contents.get(result - 1) == loose.clipped() }

  // They're put where a new leaf's would go, and are taken off again if they aren't needed.
  at = @spans.size
  loose.append_to(edit @spans)
  (first, last) = (loose.first(), loose.last())
  spec before = self
  place = @find_leaf(@spans[at..], last)
  if place is :taken(id) {
    @spans.truncate(at)
    return id
  }

  entry = Entry { first, last, count: u32(loose.spans.size), parts: :leaf(at) }
  id = add(edit @entries, entry, @max_entries) catch full {
    @spans.truncate(at)
    fail full
  }

  if place is :hashed(hash) {
    @leaf_ids.put(region_of(last), hash, id)
  } else {
    @rising_leaves.push((last, id))
  }

  @contents = proof_only(@contents + [loose.clipped()])
  proof sets_are_kept(before.contents, @contents)
  id
}

// The entry that a leaf has, or else where a new one is to be listed.
type Place = taken(Id) | rising | hashed(u32)

inline fn LabelStore.find_leaf(self, leaf: [Span], last: u32) -> Place {
  proved require 0 < leaf.size <= leaf_size and last + 1 == leaf[leaf.size - 1].end
  claim if result is :taken(id) { @contents.get(id - 1) == leaf } else { not @contents.has(leaf) }
  claim (result is :rising) == (every at in 0..@rising_leaves.size { @rising_leaves[at].0 < last })
    or result is :taken(_)
  claim if result is :hashed(hash) {
    @leaf_ids.value(region_of(last), hash) == 0
      and is_reached(@leaf_ids, region_of(last), home_of(leaf), hash)
  }

  if @rising_leaves.last().map(((other, _)) => other < last) else true { return :rising }
  (_, rising) = @rising_leaves[@rising_leaves.partition_point(((other, _)) => other < last)]
  if @is_leaf_of(rising, leaf) { return :taken(rising) }

  var hash = hash_of(leaf)

  // allow(may-not-terminate): a region has fewer leaves than there are hashes.
  while @leaf_ids.get(region_of(last), hash) is some(id) {
    // None of the leaves that it has tried is this one.
    invariant every other: u32 {
      if other -% home_of(leaf) < hash -% home_of(leaf) {
        @contents.get(@leaf_ids.value(region_of(last), other) - 1) != leaf
      }
    }

    if @is_leaf_of(id, leaf) { return :taken(id) }
    hash +%= 1
  }

  :hashed(hash)
}

fn LabelStore.is_leaf_of(self, id: Id, leaf: [Span]) -> Bool {
  proved require leaf.size <= leaf_size
  claim result == (@contents.get(id - 1) == leaf)

  entry = @entry(id)
  entry.parts is :leaf(at) and @spans[at..at + entry.count] == leaf
}

inline fn region_of(last: u32) -> u32 { last / 256 }

fn hash_of(leaf: [Span]) -> u32 {
  var hash: u64 = 0
  for span in leaf {
    hash = (hash.rotate_left(29) ^ (u64(span.start) << 32) ^ u64(span.end)) *% 0x9e37_79b9_7f4a_7c15
  }

  u32(hash >> 32)
}

fn add(edit entries: List<Entry>, entry: Entry, max_entries: Count) -> Id fails Full {
  if entries.size >= max_entries { fail Full { max_entries } }
  entries.push(entry)
  Id(entries.size)
}
