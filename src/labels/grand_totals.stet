// A shortcut for unions that have a grand total in them.

part of labels

// A union of at most this many stored sets may be a formula's, with a grand total among them.
const max_terms = 8

// Drops the entries that the widest one has all of, if that's a large set that keeps coming up.
// Each is then compared with it once, where a merge would read it again with each choice of the
// others.
fn LabelStore.drop_parts(edit self, edit ids: List<Id>) fails Full {
  proved require are_inside(@contents, ids, 0, max_sets)
  claim if succeeds {
    are_inside(@contents, ids, 0, max_sets) and every label: Int {
      any_has(@contents, ids, label) == any_has(old @contents, old ids, label)
    }
  }

  widest = copy (ids.max_by(id => @entry(id).last - @entry(id).first) else return)
  if @entry(widest).count <= leaf_size { return }
  if replace(edit @widest_terms[widest % 16], widest) != widest { return }

  for at in reverse 0..ids.size {
    invariant at <= ids.size and ids.has(widest) and are_inside(old @contents, ids, 0, max_sets)
    invariant @extends(old self) and every label: Int {
      any_has(old @contents, ids, label) == any_has(old @contents, old ids, label)
    }

    if ids[at] != widest and @is_part(ids[at], widest) { _ = ids.remove(at) }
  }
}

// Whether `whole` has all of `part`'s labels. If it has the first and the last, this works out
// their union, which is remembered, and usually stores nothing.
inline fn LabelStore.is_part(edit self, part: Id, whole: Id) -> Bool fails Full {
  proved require part <= @contents.size and whole <= @contents.size
  claim if succeeds and result {
    every label: Int {
      if entry_has(old @contents, part, label) { entry_has(old @contents, whole, label) }
    }
  }

  (of_part, of_whole) = (@set_of_entry(part), @set_of_entry(whole))
  if @unions.get(union_key(of_whole, of_part)) is some(known) { return known == of_whole }
  for label in [@entry(part).last, @entry(part).first] {
    if not @has_all(whole, Window { spans: [Span { start: label, end: label + 1 }] }) {
      return false
    }
  }

  @recall_or_unite(of_whole, of_part) == of_whole
}
