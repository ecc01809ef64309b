// A map from a pair of ids to an id, for ids that are handed out in order.
//
// Most ids lead at most one pair, and are looked up soon after they're made. So the first pair that
// each id leads is kept in a list at that id's position, which is usually in the cache. Only the
// later ones go to a hash table, where nearly every lookup is a cache miss.

part proofs/pair_map

// 0 marks a vacant slot, so it can't be stored.
pub type Value = u32 where it != 0

// Growing `first` one id at a time would take a call for nearly every pair.
const growth_step = 256

type FirstPair { partner: u32 = 0, value: u32 = 0 }
type LaterPair { leader: u32 = 0, partner: u32 = 0, value: u32 = 0 }

// `later` is probed linearly. Its size is a power of two, and it's at most half full.
pub type PairMap { first: List<FirstPair>, later: List<LaterPair>, later_count: Size }
  claim is_probed(@later)

  // A later pair's leader has a first pair, which is another.
  claim every at in 0..@later.size {
    @later[at].value == 0
      or (@first.get(@later[at].leader) is some(pair)
        and pair.value != 0
        and pair.partner != @later[at].partner)
  }

// What a pair has, or 0.
pub spec fn PairMap.value(self, leader: u32, partner: u32) -> u32 {
  opaque
  if @first.get(leader) is some(pair) and pair.partner == partner { return pair.value }
  value_in(@later, leader, partner)
}

pub fn PairMap.new() -> PairMap {
  claim every leader: u32 {
    every partner: u32 { result.value(leader, partner) == 0 }
  }

  PairMap { first: [], later: List.filled(16, LaterPair {}), later_count: 0 }
}

pub inline fn PairMap.get(self, leader: u32, partner: u32) -> Value? {
  claim (result else 0) == @value(leader, partner)

  pair = try @first.get(leader)
  if pair.partner == partner or pair.value == 0 { return Value.of(pair.value) }
  Value.of(@later[find_slot(@later, leader, partner)].value)
}

// Stores a pair's value, in place of any that it had. Memory grows with the largest leader.
pub fn PairMap.put(edit self, leader: u32, partner: u32, value: Value) {
  claim every a: u32 {
    every b: u32 {
      @value(a, b) == if a == leader and b == partner { value } else { (old self).value(a, b) }
    }
  }

  if leader >= @first.size { @first.grow_to(Int(leader) + growth_step, FirstPair {}) }
  edit pair = @first[leader]
  if pair.partner == partner or pair.value == 0 {
    pair = FirstPair { partner, value }
    return
  }

  slot = find_slot(@later, leader, partner)
  if @later[slot].value == 0 { @later_count += 1 }
  proof fills_slot(@later, slot, LaterPair { leader, partner, value })
  @later[slot] = LaterPair { leader, partner, value }
  if @later_count > @later.size / 2 { @later = doubled(@later) }
}

// Returns the slot that holds the pair, or else the vacant one where it belongs.
fn find_slot(slots: [LaterPair], leader: u32, partner: u32) -> Int {
  proved require is_probed(slots)
  claim 0 <= result < slots.size and is_reached(slots, leader, partner, result)
  claim slots[result].value == 0 or slots[result].is_of(leader, partner)
  claim slots[result].value == value_in(slots, leader, partner)

  mask = slots.size - 1
  var at = hash(leader, partner) & mask
  loop {
    // Every slot that the search has passed has another pair.
    invariant 0 <= at < slots.size and is_reached(slots, leader, partner, at)

    proof wraps_around(at, slots.size)
    pair = slots[at]
    if pair.value == 0 or (pair.leader == leader and pair.partner == partner) { return at }
    at = (at + 1) & mask
  }
}

fn hash(leader: u32, partner: u32) -> Int {
  mixed = ((u64(leader) << 32) | u64(partner)) *% 0x9e37_79b9_7f4a_7c15
  Int(((mixed ^ (mixed >> 32)) *% 0xd6e8_feb8_6659_fd93) >> 24)
}

fn doubled(slots: [LaterPair]) -> List<LaterPair> {
  proved require is_probed(slots)
  claim is_probed(result)
  claim every at in 0..result.size { result[at].value == 0 or slots.has(result[at]) }
  claim every leader: u32 {
    every partner: u32 {
      value_in(result, leader, partner) == value_in(slots, leader, partner)
    }
  }

  var larger = List.filled(slots.size * 2, LaterPair {})
  for pair in slots {
    if pair.value != 0 { larger[find_slot(larger, pair.leader, pair.partner)] = pair }
  }

  larger
}
