// Stores a set once, as a tree of entries.
//
// If a set has few ranges, its entry is a leaf that lists them. Otherwise it's split in two at its
// midpoint, and refers to the two halves. The midpoint depends only on the set's labels, so equal
// sets find the same entry.
//
// Sets share their halves. That matters when a total grows by one scattered label at a time, since
// a flat list of ranges for each subtotal would take quadratic time and memory.

part of labels

// A larger leaf is quicker to build and list, but is copied whenever a label is added to it.
const leaf_size = 64

// An entry's position in the store, counting from 1.
type Id = Value

// A leaf has the position of its first range in the store's `spans`.
type Parts = leaf(Size) | halves(Id, Id)

// A set that isn't empty, with its lowest and highest labels, and how many ranges it has. A single
// range has an entry only if it's another set's half, or is too long for a LabelSet.
type Entry { first: u32, last: u32, count: u32, parts: Parts }

inline fn LabelStore.entry(self, id: Id) -> Entry { @entries[id - 1] }

// Returns the number in first + 1..=last that's a multiple of the largest power of two.
fn midpoint(first: u32, last: u32) -> u32 {
  require first < last
  claim first < result <= last

  low_bits = (first ^ last).bit_width() - 1
  (last >> low_bits) << low_bits
}

// Whether a set is in the one form that this store has for its labels.
fn LabelStore.is_own(self, set: LabelSet) -> Bool {
  claim result == @knows(set)

  if not set.is_stored() { return set == empty or (set.is_range() and set.start() >= 0) }
  0 < set.id() <= @entries.size and @set_of_entry(Id(set.id())) == set
}

fn LabelStore.set_of_entry(self, id: Id) -> LabelSet {
  claim @knows(result)
    and every label: Int { @has(result, label) == entry_has(@contents, id, label) }

  entry = @entry(id)
  if entry.count == 1 and as_range(entry.first, entry.last) is some(set) { return set }
  LabelSet.of_id(id)
}

// Returns the entry of a set that isn't empty, and makes one if it's a range.
fn LabelStore.id_of(edit self, set: LabelSet) -> Id fails Full {
  proved require @knows(set) and set != empty
  claim if succeeds {
    result <= @entries.size and every label: Int {
      entry_has(@contents, result, label) == (old self).has(set, label)
    }
  }

  if set.is_stored() { return Id(set.id()) }
  @leaf(Window { spans: [set.span()] })
}

// allow(may-not-terminate): each level is within a block of labels half as large, so there are 32.
fn LabelStore.store_spans(edit self, loose: Window) -> LabelSet fails Full {
  proved require loose.is_tidy()
  claim if succeeds {
    @knows(result) and every label: Int { @has(result, label) == loose.has(label) }
  }

  if loose.spans.is_empty() { return empty }
  if loose.spans.size == 1 and as_range(loose.first(), loose.last()) is some(set) { return set }
  if loose.spans.size <= leaf_size { return @set_of_entry(@leaf(loose)) }

  (first, last) = (loose.first(), loose.last())
  middle = midpoint(first, last)
  below = @store_spans(loose.below(middle))
  above = @store_spans(loose.from(middle))
  prove are_halves(@contents, below, above, first, last)
  @join(below, above)
}

// Returns the set that has these two halves.
fn LabelStore.join(edit self, low: LabelSet, high: LabelSet) -> LabelSet fails Full {
  proved require any first: u32 {
    any last: u32 { are_halves(@contents, low, high, first, last) }
  }

  claim if succeeds { is_union(@contents, low, high, result) }

  if joined_range(low, high) is some(range) { return range }
  ids = [@id_of(low), @id_of(high)]
  (below, above) = (@entry(ids[0]), @entry(ids[1]))
  count = below.count + above.count - u32(below.last + 1 == above.first)
  prove below.first < above.last and below.last < middle_of(below.first, above.last) <= above.first
  if count <= leaf_size {
    bounds = Span { start: below.first, end: above.last + 1 }
    return @store_spans(Window { spans: @flatten(ids, Window { spans: [] }, bounds) })
  }

  entry = Entry { first: below.first, last: above.last, count, parts: :halves(ids[0], ids[1]) }
  spec all = spans.chained(@contents[ids[0] - 1], @contents[ids[1] - 1])
  @set_of_entry(@branch(entry, ids[0], ids[1], proof_only(all)))
}

// Returns the branch that has these halves, which is a new one only if there's none yet.
inline fn LabelStore.branch(
  edit self,
  entry: Entry,
  low: Id,
  high: Id,
  all: ProofOnly<List<Span>>,
) -> Id fails Full {
  proved require entry.parts == :halves(low, high)
  proved require describes(entry, all) and has_its_parts(entry, all, @contents, @spans)
  claim if succeeds {
    result <= @entries.size
      and every label: Int { entry_has(@contents, result, label) == spans.has(all, label) }
  }

  (newer, older) = (max(low, high), min(low, high))
  if @branch_ids.get(newer, older) is some(known) { return known }
  proof branch_is_new(self, entry, low, high, all)
  id = add(edit @entries, entry, @max_entries)
  @branch_ids.put(newer, older, id)
  @contents = proof_only(@contents + [all])
  proof sets_are_kept(old @contents, @contents)
  proof leaves_stay_indexed(old @entries, old @contents, @rising_leaves, @leaf_ids, entry, all)
  id
}

// Returns the leaf that has these ranges, which is a new one only if there's none yet.
fn LabelStore.leaf(edit self, loose: Window) -> Id fails Full {
  proved require loose.is_tidy() and 0 < loose.spans.size <= leaf_size
  claim if succeeds { @contents.get(result - 1) == loose.clipped() }

  // They're put where a new leaf's would go, and are taken off again if they aren't needed.
  at = @spans.size
  loose.append_to(edit @spans)
  (first, last) = (loose.first(), loose.last())
  spec before = self
  place = @find_leaf(@spans[at..], last)
  if place is :taken(id) {
    @spans.truncate(at)
    return id
  }

  entry = Entry { first, last, count: u32(loose.spans.size), parts: :leaf(at) }
  id = add(edit @entries, entry, @max_entries) catch full {
    @spans.truncate(at)
    fail full
  }

  if place is :hashed(hash) {
    @leaf_ids.put(region_of(last), hash, id)
  } else {
    @rising_leaves.push((last, id))
  }

  @contents = proof_only(@contents + [loose.clipped()])
  proof sets_are_kept(before.contents, @contents)
  id
}

// The entry that a leaf has, or else where a new one is to be indexed.
type Place = taken(Id) | rising | hashed(u32)

inline fn LabelStore.find_leaf(self, leaf: [Span], last: u32) -> Place {
  proved require 0 < leaf.size <= leaf_size and last + 1 == leaf[leaf.size - 1].end
  claim if result is :taken(id) { @contents.get(id - 1) == leaf } else { not @contents.has(leaf) }
  claim (result is :rising) == (every at in 0..@rising_leaves.size { @rising_leaves[at].0 < last })
    or result is :taken(_)
  claim if result is :hashed(hash) {
    @leaf_ids.value(region_of(last), hash) == 0
      and is_reached(@leaf_ids, region_of(last), home_of(leaf), hash)
  }

  if @rising_leaves.last().map(((other, _)) => other < last) else true { return :rising }
  (_, rising) = @rising_leaves[@rising_leaves.partition_point(((other, _)) => other < last)]
  if @is_leaf_of(rising, leaf) { return :taken(rising) }

  var hash = hash_of(leaf)

  // allow(may-not-terminate): a region has fewer leaves than there are hashes.
  while @leaf_ids.get(region_of(last), hash) is some(id) {
    // None of the leaves that it has tried is this one.
    invariant every other: u32 {
      if other -% home_of(leaf) < hash -% home_of(leaf) {
        @contents.get(@leaf_ids.value(region_of(last), other) - 1) != leaf
      }
    }

    if @is_leaf_of(id, leaf) { return :taken(id) }
    hash +%= 1
  }

  :hashed(hash)
}

fn LabelStore.is_leaf_of(self, id: Id, leaf: [Span]) -> Bool {
  proved require leaf.size <= leaf_size
  claim result == (@contents.get(id - 1) == leaf)

  entry = @entry(id)
  entry.parts is :leaf(at) and @spans[at..at + entry.count] == leaf
}

inline fn region_of(last: u32) -> u32 { last / 256 }

fn hash_of(leaf: [Span]) -> u32 {
  var hash: u64 = 0
  for span in leaf {
    hash = (hash.rotate_left(29) ^ (u64(span.start) << 32) ^ u64(span.end)) *% 0x9e37_79b9_7f4a_7c15
  }

  u32(hash >> 32)
}

fn add(edit entries: List<Entry>, entry: Entry, max_entries: Count) -> Id fails Full {
  if entries.size >= max_entries { fail Full { max_entries } }
  entries.push(entry)
  Id(entries.size)
}
