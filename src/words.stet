// How labels pass through the machine's 32-bit words.

import ./pending { Pending, Taint, clean }

// The labels of each of a word's bytes, lowest first. With only one set for a whole word, bytes
// that were copied together would get each other's sources.
pub type Lanes = [Taint; 4]

pub const unlabeled: Lanes = [clean; 4]

// Carries cross from byte to byte, so each byte of a sum, or of any other arithmetic, has the
// sources of all of both operands.
pub inline fn arithmetic(edit unions: Pending, left: Lanes, right: Lanes) -> Lanes {
  of_left = whole(edit unions, left)
  of_right = whole(edit unions, right)
  [unions.union(of_left, of_right); 4]
}

// Returns the labels of all of a word's bytes.
pub inline fn whole(edit unions: Pending, lanes: Lanes) -> Taint {
  low = unions.union(lanes[0], lanes[1])
  high = unions.union(lanes[2], lanes[3])
  unions.union(low, high)
}

// Each byte has the sources of the same byte of both operands.
pub inline fn bytewise(edit unions: Pending, left: Lanes, right: Lanes) -> Lanes {
  // A loop here isn't unrolled, and keeps the lanes in memory.
  a = unions.union(left[0], right[0])
  b = unions.union(left[1], right[1])
  c = unions.union(left[2], right[2])
  d = unions.union(left[3], right[3])
  [a, b, c, d]
}

// Clears the labels of the bytes that a mask decides alone. Those are where it has a constant
// `deciding` byte, which is 0 for `and` and 0xff for `or`.
pub inline fn masked(lanes: Lanes, mask: u32, mask_lanes: Lanes, deciding: u8) -> Lanes {
  var kept = lanes
  for lane in 0..4 {
    if byte_of(mask, lane) == deciding and mask_lanes[lane] == clean { kept[lane] = clean }
  }

  kept
}

pub type Lane = Int where 0 <= it < 4
pub type Distance = Int where 0 <= it < 32
pub type Shift = left | right | signed_right

pub inline fn byte_of(word: u32, lane: Lane) -> u8 { u8.wrap(word >> (8 * lane)) }

pub inline fn Shift.apply(self, word: u32, distance: Distance) -> u32 {
  match self {
    :left => word <<% distance
    :right => word >> distance
    :signed_right => u32.wrap(i32.wrap(word) >> distance)
  }
}

// Each byte has the sources of the one or two bytes that its bits came from, and of the distance.
pub inline fn shifted(
  edit unions: Pending,
  shift: Shift,
  word: Lanes,
  distance: Distance,
  of_distance: Taint,
) -> Lanes {
  var lanes = shift.by_bytes(word, distance / 8)
  if distance % 8 != 0 {
    lanes = bytewise(edit unions, lanes, shift.by_bytes(word, distance / 8 + 1))
  }

  if of_distance == clean { lanes } else { bytewise(edit unions, lanes, [of_distance; 4]) }
}

// Moves a word's labels as a shift by whole bytes would move the bytes.
inline fn Shift.by_bytes(self, word: Lanes, count: Size) -> Lanes {
  claim every lane in 0..4 {
    result[lane] == if @origin(lane, count) is some(from) { word[from] } else { clean }
  }

  [a, b, c, d] = word
  filler = if self == :signed_right { d } else { clean }
  match count {
    0 => word
    1 => if self == :left { [filler, a, b, c] } else { [b, c, d, filler] }
    2 => if self == :left { [filler, filler, a, b] } else { [c, d, filler, filler] }
    3 => if self == :left { [filler, filler, filler, a] } else { [d, filler, filler, filler] }
    else => [filler; 4]
  }
}

// The byte that a shift by whole bytes moves to this lane, or none if it shifts in a zero.
spec fn Shift.origin(self, lane: Lane, count: Int) -> Lane? {
  from = if self == :left { lane - count } else { lane + count }
  if 0 <= from < 4 { from } else if self == :signed_right { 3 } else { none }
}

// A shift misses no source: a byte of its result can't change unless one of the bytes does whose
// labels `shifted` takes.
pub proof fn origins_decide(shift: Shift, distance: Distance, lane: Lane, a: u32, b: u32) {
  require if shift.origin(lane, distance / 8) is some(from) { byte_of(a, from) == byte_of(b, from) }
  require if distance % 8 != 0 and shift.origin(lane, distance / 8 + 1) is some(from) {
    byte_of(a, from) == byte_of(b, from)
  }

  claim byte_of(shift.apply(a, distance), lane) == byte_of(shift.apply(b, distance), lane)
}
