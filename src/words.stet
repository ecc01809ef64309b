// How labels pass through the machine's 32-bit words.
//
// The interpreter applies these rules to taints, and the compiler to symbols that stand for them.
// So each rule is told how to unite two of its sets.

import ./taint { Taint, clean }

// The labels of each of a word's bytes, lowest first. With only one set for a whole word, bytes
// that were copied together would get each other's sources.
pub type Lanes = [Taint; 4]

pub const unlabeled: Lanes = [clean; 4]

// Carries cross from byte to byte, so each byte of a sum, or of any other arithmetic, has the
// sources of all of both operands.
pub inline fn arithmetic<T: Plain>(left: [T; 4], right: [T; 4], unite: fn(T, T) -> T) -> [T; 4] {
  of_left = whole(left, unite)
  of_right = whole(right, unite)
  [unite(of_left, of_right); 4]
}

// Returns the labels of all of a word's bytes.
pub inline fn whole<T: Plain>(lanes: [T; 4], unite: fn(T, T) -> T) -> T {
  low = unite(lanes[0], lanes[1])
  high = unite(lanes[2], lanes[3])
  unite(low, high)
}

// Each byte has the sources of the same byte of both operands.
pub inline fn bytewise<T: Plain>(left: [T; 4], right: [T; 4], unite: fn(T, T) -> T) -> [T; 4] {
  // A loop here isn't unrolled, and keeps the lanes in memory.
  a = unite(left[0], right[0])
  b = unite(left[1], right[1])
  c = unite(left[2], right[2])
  d = unite(left[3], right[3])
  [a, b, c, d]
}

// Whether a mask decides a byte alone, so that the other operand's labels don't reach it. That's
// where it has a constant `deciding` byte, which is 0 for `and` and 0xff for `or`.
pub inline fn decides(mask_byte: u8, of_mask: Taint, deciding: u8) -> Bool {
  mask_byte == deciding and of_mask == clean
}

// Clears the labels of the bytes that a mask decides.
pub inline fn masked(lanes: Lanes, mask: u32, mask_lanes: Lanes, deciding: u8) -> Lanes {
  claim every lane in 0..4 {
    result[lane]
      == if byte_of(mask, lane) == deciding and mask_lanes[lane] == clean {
        clean
      } else {
        lanes[lane]
      }
  }

  var kept = lanes
  for lane in 0..4 {
    if decides(byte_of(mask, lane), mask_lanes[lane], deciding) { kept[lane] = clean }
  }

  kept
}

pub type Width = Int where 1 <= it <= 4
pub type Lane = Int where 0 <= it < 4
pub type Distance = Int where 0 <= it < 32
pub type Shift = left | right | signed_right

pub inline fn by_lane<T: Plain>(of_lane: fn(Lane) -> T) -> [T; 4] {
  [of_lane(0), of_lane(1), of_lane(2), of_lane(3)]
}

pub inline fn byte_of(word: u32, lane: Lane) -> u8 { u8.wrap(word >> (8 * lane)) }

pub inline fn Shift.apply(self, word: u32, distance: Distance) -> u32 {
  match self {
    :left => word <<% distance
    :right => word >> distance
    :signed_right => u32.wrap(i32.wrap(word) >> distance)
  }
}

// Each byte has the sources of the one or two bytes that its bits came from. The caller adds those
// of the distance.
pub inline fn shifted<T: Plain + Equal>(
  shift: Shift,
  word: [T; 4],
  distance: Distance,
  blank: T,
  unite: fn(T, T) -> T,
) -> [T; 4] {
  lanes = shift.by_bytes(word, distance / 8, blank)
  if distance % 8 == 0 { return lanes }
  bytewise(lanes, shift.by_bytes(word, distance / 8 + 1, blank), unite)
}

// Moves a word's labels as a shift by whole bytes would move the bytes.
inline fn Shift.by_bytes<T: Plain + Equal>(self, word: [T; 4], count: Size, blank: T) -> [T; 4] {
  claim every lane in 0..4 {
    result[lane] == if @origin(lane, count) is some(from) { word[from] } else { blank }
  }

  [a, b, c, d] = word
  filler = if self == :signed_right { d } else { blank }
  match count {
    0 => word
    1 => if self == :left { [filler, a, b, c] } else { [b, c, d, filler] }
    2 => if self == :left { [filler, filler, a, b] } else { [c, d, filler, filler] }
    3 => if self == :left { [filler, filler, filler, a] } else { [d, filler, filler, filler] }
    else => [filler; 4]
  }
}

// The byte that a shift by whole bytes moves to this lane, or none if it shifts in a zero.
pub spec fn Shift.origin(self, lane: Lane, count: Int) -> Lane? {
  from = if self == :left { lane - count } else { lane + count }
  if 0 <= from < 4 { from } else if self == :signed_right { 3 } else { none }
}

// A shift misses no source: a byte of its result can't change unless one of the bytes does whose
// labels `shifted` takes.
pub proof fn origins_decide(shift: Shift, distance: Distance, lane: Lane, a: u32, b: u32) {
  require if shift.origin(lane, distance / 8) is some(from) { byte_of(a, from) == byte_of(b, from) }
  require if distance % 8 != 0 and shift.origin(lane, distance / 8 + 1) is some(from) {
    byte_of(a, from) == byte_of(b, from)
  }

  claim byte_of(shift.apply(a, distance), lane) == byte_of(shift.apply(b, distance), lane)
}

// Returns where an access starts, if all of it is inside the memory.
pub inline fn inside(memory: [u8], address: u32, width: Width) -> Size? {
  claim (result is not none) == (Int(address) + width <= memory.size)
  claim if result is some(start) { start == address }

  if address > memory.size - width { none } else { address }
}

pub inline fn load(memory: [u8], start: Size, width: Width) -> u32 {
  match width {
    1 => memory[start]
    2 => memory.load_le16(start)
    else => memory.load_le32(start)
  }
}

pub inline fn store(edit memory: [u8], start: Size, width: Width, value: u32) {
  match width {
    1 => memory[start] = u8.wrap(value)
    2 => memory.store_le16(start, u16.wrap(value))
    else => memory.store_le32(start, value)
  }
}
