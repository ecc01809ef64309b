// The label sets of the output, in about two bytes each.
//
// Most output bytes come from a few input bytes in a row, near those of their neighbors. So the
// sets are packed in blocks, where such a range is a code for its size and its distance from the
// block's base. Any other set is kept whole.

import ../labels { LabelSet, Range }

pub const block_size = 256

// A code is a distance times 16, plus a size. If the size is 0, it's the empty set or else the
// block's nth whole set, where n is in place of the distance.
const max_size = 15
const max_distance = 4095

type Block { base: u32, first_whole: Size }

pub type Trail {
  codes: List<u16> = [],
  blocks: List<Block> = [],
  wholes: List<LabelSet> = [],
  unpacked: List<LabelSet> = [],                       // The last few, which don't fill a block.
  packed: ProofOnly<List<LabelSet>> = proof_only([]),  // The sets that the codes were made from.
}
  claim @codes.size == @packed.size and @codes.size == @blocks.size * block_size
  claim every at in 0..@codes.size {
    stands_for(@codes[at], @blocks[at / block_size], @wholes, @packed[at])
  }

spec fn stands_for(code: u16, block: Block, wholes: [LabelSet], set: LabelSet) -> Bool {
  if code % 16 != 0 {
    set.size() == code % 16 and set.end() == block.base + code / 16
  } else if code == 0 {
    set == labels.empty
  } else {
    wholes.get(block.first_whole + code / 16 - 1) == set
  }
}

// Every set that has been put in.
pub spec fn Trail.sets(self) -> [LabelSet] { @packed + @unpacked }

pub fn Trail.new() -> Trail {
  claim result.sets().is_empty()

  Trail {}
}

pub inline fn Trail.get(self, at: Size) -> LabelSet {
  claim @sets().get(at) == result

  code = @codes.get(at) else return @unpacked[at - @codes.size]
  block = @blocks[at / block_size]
  (distance, size) = (code / 16, code % 16)
  if size != 0 { return LabelSet.of_range(size, block.base + distance) }
  if distance == 0 { labels.empty } else { @wholes[block.first_whole + distance - 1] }
}

// Returns a set's one range if it has a code for that, as most do.
pub inline fn Trail.short_range(self, at: Size) -> Range? {
  claim if result is some(range) {
    @sets().get(at) is some(set)
      and range.start < range.end
      and range.start == set.start()
      and range.end == set.end()
  }

  code = Int(try @codes.get(at))
  if code % 16 == 0 { return none }
  end = code / 16 + @blocks[at / block_size].base
  Range { start: end - code % 16, end }
}

pub inline fn Trail.push(edit self, set: LabelSet) {
  claim @sets() == (old self).sets() + [set]

  @unpacked.push(set)
  if @unpacked.size == block_size { @pack_unpacked() }
}

pub fn Trail.extend(edit self, sets: [LabelSet]) {
  claim @sets() == (old self).sets() + sets

  var at = 0
  if not @unpacked.is_empty() {
    at = min(block_size - @unpacked.size, sets.size)
    @unpacked.extend(sets[..at])
    if @unpacked.size < block_size { return }
    @pack_unpacked()
  }

  while at + block_size <= sets.size {
    // Nothing is left unpacked, so the sets stay in order.
    invariant @unpacked.is_empty() and @packed == (old self).sets() + sets[..at]

    @pack_block(sets[at..at + block_size])
    at += block_size
  }

  @unpacked.extend(sets[at..])
}

fn Trail.pack_unpacked(edit self) {
  claim @packed == (old self).sets() and @unpacked.is_empty()

  var sets = @unpacked.take()
  @pack_block(sets)
  sets.clear()
  @unpacked = sets
}

simd fn Trail.pack_block(edit self, sets: [LabelSet]) {
  require sets.size == block_size
  claim @packed == old @packed + sets and @unpacked == old @unpacked

  var top: u32 = 0
  for set in sets {
    top = max(top, if is_short(set) { set.end() } else { 0 })
  }

  block = Block { base: max(top, max_distance) - max_distance, first_whole: @wholes.size }

  var codes = [u16(0); block_size], missed = false
  for at, set in sets {
    invariant every done in 0..at {
      (codes[done] % 16 != 0 and stands_for(codes[done], block, [], sets[done]))
        or (codes[done] == 0 and (missed or sets[done] == labels.empty))
    }

    distance = set.end() -% block.base
    fits = is_short(set) & (distance <= max_distance)
    codes[at] = if fits { u16.wrap((distance <<% 4) | u32.wrap(set.size())) } else { 0 }
    missed |= not fits & (set != labels.empty)
  }

  if missed {
    for at, set in sets {
      invariant every done in 0..at { stands_for(codes[done], block, @wholes, sets[done]) }

      if codes[at] != 0 or set == labels.empty { continue }
      if @wholes.size == block.first_whole or @wholes.last() != set { @wholes.push(set) }
      codes[at] = u16(16 * (@wholes.size - block.first_whole))
    }
  }

  @codes.extend(codes)
  @blocks.push(block)
  @packed = proof_only(@packed + sets)
}

inline fn is_short(set: LabelSet) -> Bool { set.is_range() & (set.size() <= max_size) }
