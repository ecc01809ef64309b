// A map from a pair of ids to an id, for ids that are handed out in order.
//
// Most ids lead at most one pair, and are looked up soon after they're made. So the first pair that
// each id leads is kept in a list at that id's position, which is usually in the cache. Only the
// later ones go to a hash table, where nearly every lookup is a cache miss.

// 0 marks a vacant slot, so it can't be stored.
pub type Value = u32 where it != 0

// Growing `first` one id at a time would take a call for nearly every pair.
const growth_step = 256

type FirstPair { partner: u32 = 0, value: u32 = 0 }
type LaterPair { leader: u32 = 0, partner: u32 = 0, value: u32 = 0 }

// `later` is probed linearly. Its size is a power of two, and it's at most half full.
pub type PairMap { first: List<FirstPair>, later: List<LaterPair>, later_count: Size }

pub fn PairMap.new() -> PairMap {
  PairMap { first: [], later: List.filled(16, LaterPair {}), later_count: 0 }
}

pub inline fn PairMap.get(self, leader: u32, partner: u32) -> Value? {
  pair = try @first.get(leader)
  if pair.partner == partner or pair.value == 0 { return Value.of(pair.value) }
  Value.of(@later[find_slot(@later, leader, partner)].value)
}

// Stores a pair's value, in place of any that it had. Memory grows with the largest leader.
pub fn PairMap.put(edit self, leader: u32, partner: u32, value: Value) {
  if leader >= @first.size { @first.grow_to(Int(leader) + growth_step, FirstPair {}) }
  edit pair = @first[leader]
  if pair.partner == partner or pair.value == 0 {
    pair = FirstPair { partner, value }
    return
  }

  slot = find_slot(@later, leader, partner)
  if @later[slot].value == 0 { @later_count += 1 }
  @later[slot] = LaterPair { leader, partner, value }
  if @later_count > @later.size / 2 { @later = doubled(@later) }
}

// Returns the slot that holds the pair, or else the vacant one where it belongs.
fn find_slot(slots: [LaterPair], leader: u32, partner: u32) -> Int {
  mask = slots.size - 1
  var at = hash(leader, partner) & mask
  loop {
    pair = slots[at]
    if pair.value == 0 or (pair.leader == leader and pair.partner == partner) { return at }
    at = (at + 1) & mask
  }
}

fn hash(leader: u32, partner: u32) -> Int {
  mixed = ((u64(leader) << 32) | u64(partner)) *% 0x9e37_79b9_7f4a_7c15
  Int(((mixed ^ (mixed >> 32)) *% 0xd6e8_feb8_6659_fd93) >> 24)
}

fn doubled(slots: [LaterPair]) -> List<LaterPair> {
  var larger = List.filled(slots.size * 2, LaterPair {})
  for pair in slots {
    if pair.value != 0 { larger[find_slot(larger, pair.leader, pair.partner)] = pair }
  }

  larger
}
