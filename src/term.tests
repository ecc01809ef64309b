fn any_term(rotation: Rotation, mask: u32, offset: u32) -> Term {
  if each(true, false) { return constant(offset) }
  Term { slot: 1, rotation, mask: each(mask | 1, all_bits), offset: each(0, offset) }
}

test "a term has the value that its steps would have given" (
  rotation: Rotation,
  mask: u32,
  offset: u32,
  value: u32,
  operand: u32,
) {
  term = any_term(rotation, mask, offset)
  (before, distance) = (term.apply(value), Rotation(operand % 32))
  expect term.plus(operand).apply(value) == before +% operand
  expect term.shifted_left(distance).apply(value) == before <<% distance
  expect before & ~term.possible_bits(value | operand) == 0

  (shifted, masked) = (term.shifted_right(distance), term.masked(operand))
  if term.offset == 0 or term.mask == 0 or shifted is not none or masked is not none {
    expect shifted.map(right => right.apply(value)) == before >> distance
    expect masked.map(kept => kept.apply(value)) == before & operand
  }
}
