// Stands for a lane's taint, where 0 is clean.
type Few = u8 where it < 3

expect layout_of([7, 0, 9, 7], 0) == [0, no_lane, 2, 0]

test "a join is constant only if both are the same constant" {
  (first, second) = (each(true, false), each(true, false))
  joined = Held { is_constant: first, bits: 7 }.join(Held { is_constant: second, bits: 7 })
  expect joined.is_constant == (first and second)
}

test "a join holds for both states" (a: [Few; 4], b: [Few; 4], first: u32, second: u32) {
  held = Held { bits: first, layout: layout_of(a, 0) }
  other = Held { bits: each(first, second), layout: layout_of(b, 0) }
  joined = held.join(other)
  expect joined == other.join(held) and joined.join(held) == joined
  expect joined.is_constant == (held.bits == other.bits)
  expect (held.bits | other.bits) & ~joined.bits == 0
  for lanes in [a, b] {
    for at, holder in joined.layout {
      expect lanes[at] == if holder == no_lane { 0 } else { lanes[holder] }
    }
  }
}
