// Why a search of a PairMap's later pairs finds the one that it's after.

part of pair_map

spec fn value_in(slots: [LaterPair], leader: u32, partner: u32) -> u32 {
  at = slots.find_where(pair => pair.is_of(leader, partner)) else return 0
  slots[at].value
}

spec fn LaterPair.is_of(self, leader: u32, partner: u32) -> Bool {
  @value != 0 and @leader == leader and @partner == partner
}

// Whether a search for each pair would stop at that pair.
spec fn is_probed(slots: [LaterPair]) -> Bool {
  is_power_of_two(slots.size) and every at in 0..slots.size {
    slots[at].value == 0 or is_reached(slots, slots[at].leader, slots[at].partner, at)
  }
}

spec fn is_power_of_two(size: Int) -> Bool {
  0 < size <= 1 << 56 and u64(size) & u64(size - 1) == 0
}

// Whether every slot from a pair's first choice up to this one, wrapping around, has another pair.
spec fn is_reached(slots: [LaterPair], leader: u32, partner: u32, at: Int) -> Bool {
  home = home_of(leader, partner, slots.size)
  every other in 0..slots.size {
    if (if home <= at { home <= other < at } else { home <= other or other < at }) {
      slots[other].value != 0 and not slots[other].is_of(leader, partner)
    }
  }
}

spec fn home_of(leader: u32, partner: u32, size: Int) -> Int {
  opaque

  claim size <= 0 or 0 <= result < size

  if 0 < size <= 1 << 56 { hash(leader, partner) & Int(size - 1) } else { 0 }
}

proof fn wraps_around(at: Int, size: Size) {
  require is_power_of_two(size), 0 <= at < size
  claim (at + 1) & (size - 1) == if at + 1 == size { 0 } else { at + 1 } by bits
}

proof fn fills_slot(slots: [LaterPair], at: Int, pair: LaterPair) {
  require is_probed(slots), 0 <= at < slots.size, is_reached(slots, pair.leader, pair.partner, at)
  require pair.value != 0, slots[at].value == 0 or slots[at].is_of(pair.leader, pair.partner)
  claim is_probed(slots.with_item_at(at, pair))
  claim every leader: u32 {
    every partner: u32 {
      value_in(slots.with_item_at(at, pair), leader, partner)
        == if pair.is_of(leader, partner) { pair.value } else { value_in(slots, leader, partner) }
    }
  }
}
