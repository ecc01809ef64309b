// A shortcut for unions that have a grand total in them.
//
// A table's expected count is a row's total times a column's, over the grand total, which has all
// the labels of the other two. Merging the three would read each row again with every column. So
// each of them is compared with the grand total just once, and is then left out of such unions.

part of labels

// A union of more stored sets than this isn't taken to be a formula's.
const max_terms = 8

// How many candidates for a grand total are remembered, each in the slot that its id comes to.
const candidate_count = 16

// Returns the widest of a formula's sets, if it's large and was the widest of an earlier one's too.
// The first time, it only remembers that set as a candidate.
inline fn LabelStore.find_grand_total(edit self, ids: [Id]) -> Id? {
  claim identical(self, LabelStore { ..old self, candidates: @candidates })
  claim if result is some(total) { ids.has(total) }

  // The union of two is remembered anyway.
  if not 2 < ids.size <= max_terms { return none }
  widest = copy (try ids.max_by(id => @entry(id).last - @entry(id).first))
  if @entry(widest).count <= leaf_size { return none }

  edit candidate = @candidates[widest % candidate_count]
  if candidate == widest { return widest }
  candidate = widest
  none
}

// Drops the other entries that `total` has all the labels of.
fn LabelStore.drop_parts_of(edit self, total: Id, edit ids: List<Id>) fails Full {
  proved require ids.has(total) and are_inside(@contents, ids, 0, max_sets)
  claim if succeeds {
    are_inside(@contents, ids, 0, max_sets) and every label: Int {
      any_has(@contents, ids, label) == any_has(old @contents, old ids, label)
    }
  }

  for at in reverse 0..ids.size {
    invariant at <= ids.size and ids.has(total) and are_inside(old @contents, ids, 0, max_sets)
    invariant @extends(old self) and every label: Int {
      any_has(old @contents, ids, label) == any_has(old @contents, old ids, label)
    }

    if ids[at] != total and @is_part(ids[at], total) { _ = ids.remove(at) }
  }
}

// Whether `whole` has all of `part`'s labels. If it has the first and the last, this works out
// their union, which is remembered, and usually stores nothing.
inline fn LabelStore.is_part(edit self, part: Id, whole: Id) -> Bool fails Full {
  proved require part <= @contents.size and whole <= @contents.size
  claim if succeeds and result {
    every label: Int {
      if entry_has(old @contents, part, label) { entry_has(old @contents, whole, label) }
    }
  }

  (of_part, of_whole) = (@set_of_entry(part), @set_of_entry(whole))
  if @unions.get(union_key(of_whole, of_part)) is some(known) { return known == of_whole }
  for label in [@entry(part).last, @entry(part).first] {
    if not @has_all(whole, Window { spans: [Span { start: label, end: label + 1 }] }) {
      return false
    }
  }

  @recall_or_unite(of_whole, of_part) == of_whole
}
