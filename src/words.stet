// How labels pass through the machine's 32-bit words.

import ../labels { Full, LabelSet, LabelStore, empty }

// The labels of each of a word's bytes, lowest first. With only one set for a whole word, bytes
// that were copied together would get each other's sources.
pub type Lanes = [LabelSet; 4]

pub const unlabeled: Lanes = [empty; 4]

// Carries cross from byte to byte, so each byte of a sum, or of any other arithmetic, has the
// sources of all of both operands.
pub inline fn arithmetic(edit store: LabelStore, left: Lanes, right: Lanes) -> Lanes fails Full {
  of_left = whole(edit store, left)
  of_right = whole(edit store, right)
  [store.union(of_left, of_right); 4]
}

// Returns the labels of all of a word's bytes.
pub inline fn whole(edit store: LabelStore, lanes: Lanes) -> LabelSet fails Full {
  low = store.union(lanes[0], lanes[1])
  high = store.union(lanes[2], lanes[3])
  store.union(low, high)
}

// Each byte has the sources of the same byte of both operands.
pub inline fn bytewise(edit store: LabelStore, left: Lanes, right: Lanes) -> Lanes fails Full {
  var lanes = unlabeled
  for lane in 0..4 { lanes[lane] = store.union(left[lane], right[lane]) }
  lanes
}

// Clears the labels of the bytes that a mask decides alone. Those are where it has a constant
// `deciding` byte, which is 0 for `and` and 0xff for `or`.
pub inline fn masked(lanes: Lanes, mask: u32, mask_lanes: Lanes, deciding: u8) -> Lanes {
  var kept = lanes
  for lane in 0..4 {
    if byte_of(mask, lane) == deciding and mask_lanes[lane] == empty { kept[lane] = empty }
  }

  kept
}

pub type Lane = Int where 0 <= it < 4
pub type Distance = Int where 0 <= it < 32
pub type Shift = left | right | signed_right

pub inline fn byte_of(word: u32, lane: Lane) -> u8 { u8.wrap(word >> (8 * lane)) }

pub inline fn Shift.apply(self, word: u32, distance: Distance) -> u32 {
  match self {
    :left => word <<% distance
    :right => word >> distance
    :signed_right => u32.wrap(i32.wrap(word) >> distance)
  }
}

// Each byte has the sources of the one or two bytes that its bits came from, and of the distance.
pub inline fn shifted(
  edit store: LabelStore,
  shift: Shift,
  word: Lanes,
  distance: Distance,
  of_distance: LabelSet,
) -> Lanes fails Full {
  var lanes = unlabeled
  for lane in 0..4 {
    of_low = if shift.origin(8 * lane, distance) is some(from) { word[from] } else { empty }
    of_high = if shift.origin(8 * lane + 7, distance) is some(from) { word[from] } else { empty }
    of_bits = store.union(of_low, of_high)
    lanes[lane] = store.union(of_bits, of_distance)
  }

  lanes
}

// Returns the byte that a bit of the result came from, or none if it's a zero that was shifted in.
inline fn Shift.origin(self, bit: Distance, distance: Distance) -> Lane? {
  from = if self == :left { bit - distance } else { bit + distance }
  if 0 <= from < 32 { from / 8 } else if self == :signed_right { 3 } else { none }
}

// A shift misses no source: a byte of its result can't change unless one of its two origins does.
pub proof fn origins_decide(shift: Shift, distance: Distance, lane: Lane, a: u32, b: u32) {
  require if shift.origin(8 * lane, distance) is some(from) { byte_of(a, from) == byte_of(b, from) }
  require if shift.origin(8 * lane + 7, distance) is some(from) {
    byte_of(a, from) == byte_of(b, from)
  }

  claim byte_of(shift.apply(a, distance), lane) == byte_of(shift.apply(b, distance), lane)
}
