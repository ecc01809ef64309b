// How labels pass through the machine's 32-bit words.

import ../labels { LabelSet, empty }

// The labels of each of a word's bytes, lowest first. With only one set for a whole word, bytes
// that were copied together would get each other's sources.
pub type Lanes = [LabelSet; 4]

pub const unlabeled: Lanes = [empty; 4]
