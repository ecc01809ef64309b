// With so few ids, generated pairs often repeat or share a leader.
type SmallId = u32 where it < 8

test "it agrees with a Map" (puts: List<(SmallId, SmallId, Value)>) {
  var pairs = PairMap.new(), model = Map<(u32, u32), Value>()
  for (leader, partner, value) in puts {
    pairs.put(leader, partner, value)
    model[(leader, partner)] = value
  }

  for leader in 0..9 {
    for partner in 0..9 {
      expect pairs.get(u32(leader), u32(partner)) == model.get((u32(leader), u32(partner)))
    }
  }
}

test "no pair is lost as the hash table grows" {
  var pairs = PairMap.new()
  for n in 1..=5000 { pairs.put(u32(n % 7), u32(n), Value(n)) }
  for n in 1..=5000 {
    expect pairs.get(u32(n % 7), u32(n)) == Value(n)
    expect pairs.get(u32((n + 1) % 7), u32(n)) is none
  }
}

test "an id's first pair stays out of the hash table" {
  var pairs = PairMap.new()
  for n in 0..100 { pairs.put(u32(n), 7, 1) }
  expect pairs.later_count == 0
}
