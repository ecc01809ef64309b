// How labels pass through the machine's 32-bit words.

import ../labels { Full, LabelSet, LabelStore, empty }

// The labels of each of a word's bytes, lowest first. With only one set for a whole word, bytes
// that were copied together would get each other's sources.
pub type Lanes = [LabelSet; 4]

pub const unlabeled: Lanes = [empty; 4]

// Carries cross from byte to byte, so each byte of a sum, or of any other arithmetic, has the
// sources of all of both operands.
pub inline fn arithmetic(edit store: LabelStore, left: Lanes, right: Lanes) -> Lanes fails Full {
  of_left = whole(edit store, left)
  of_right = whole(edit store, right)
  [store.union(of_left, of_right); 4]
}

// Returns the labels of all of a word's bytes.
inline fn whole(edit store: LabelStore, lanes: Lanes) -> LabelSet fails Full {
  low = store.union(lanes[0], lanes[1])
  high = store.union(lanes[2], lanes[3])
  store.union(low, high)
}
