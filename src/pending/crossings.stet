// Chooses subtotals to store first, when many unions with overlapping histories are to be settled.
//
// Each pixel of a picture's row has most of the history of the one before. Searching from each in
// turn would go through every note `max_visits` times, and then store it anyway. It's far quicker
// to store each union where their histories cross, oldest first, since that's then a union of just
// a few stored sets.

part of pending

// Each of the unions to be settled has one of this many bits. It's a prime, so that those of one
// channel of a picture get all of them.
const holder_bits = 61

// Crossings are stored if at least one in this many is in more than `max_visits` histories.
const crowded_share = 64

// What a note is wanted for: the longest of its unions, the bits of the histories that it's in, and
// whether it's wanted more than once or is itself to be settled.
type Use {
  longest: Taint = clean,
  holders: u64 = 0,
  is_repeated: Bool = false,
  is_held: Bool = false,
}

spec fn Pending.knows_uses(self, uses: [Use], store: LabelStore) -> Bool {
  every at in 0..uses.size { uses[at].longest == clean or @knows(uses[at].longest, store) }
}

spec fn Pending.knows_held(
  self,
  registers: [[Taint; 4]],
  memory: [Taint],
  store: LabelStore,
) -> Bool {
  (every at in 0..registers.size {
    every lane in 0..4 { @knows(registers[at][lane], store) }
  }) and every taint in memory { @knows(taint, store) }
}

// Stores the crossings, if there are enough, before all of a machine's taints are settled.
pub fn Pending.store_crossings(
  edit self,
  registers: [[Taint; 4]],
  memory: [Taint],
  edit store: LabelStore,
) fails Full {
  spec is_right =
    (old self).is_sound(old store) and (old self).knows_held(registers, memory, old store)

  claim store.extends(old store)
  claim if is_right and succeeds { @is_sound(store) and @keeps(store, old self, old store) }

  var unions = @crossings(registers, memory, proof_only(store))
  @settle_each(edit unions, edit store)
}

// Returns the unions where these taints' histories cross, oldest first. It returns none if few
// would be searched through too often, since a search takes no memory.
fn Pending.crossings(
  self,
  registers: [[Taint; 4]],
  memory: [Taint],
  store: ProofOnly<LabelStore>,
) -> List<Taint> {
  spec is_right = @is_sound(store) and @knows_held(registers, memory, store)

  claim if is_right {
    every taint in result { @knows(taint, store) }
  }

  if memory.count(taint => taint.is_pending()) <= max_visits { return [] }
  var uses = List.filled(@notes.size, Use {}), held_count: Size = 0
  @add_held(edit uses, edit held_count, memory, store)
  for lanes in registers { @add_held(edit uses, edit held_count, lanes, store) }

  var found = List<Taint>(), crowded = 0
  for index in reverse 0..@notes.size {
    invariant if is_right {
      @knows_uses(uses, store) and every taint in found { @knows(taint, store) }
    }

    (note, use) = (@notes[index], copy uses[index])
    if use.longest == clean or note.settled_at == use.longest.position() { continue }
    var holders = use.holders
    if use.is_repeated and holders.count_ones() > 1 {
      found.push(use.longest)
      if holders.count_ones() > max_visits {
        crowded += 1

        // This one has to be stored anyway, and searches will stop there.
        if use.is_held { holders = holder_bit(index) }
      }
    }

    @add_use(edit uses, note.left, holders)
    @add_use(edit uses, note.right, holders)
  }

  if crowded * crowded_share < found.size { return [] }
  found.reversed()
}

// Gives the next bit to each of these taints' notes that has none yet.
fn Pending.add_held(
  self,
  edit uses: [Use],
  edit count: Size,
  held: [Taint],
  store: ProofOnly<LabelStore>,
) {
  spec is_right = @knows_uses(old uses, store) and every taint in held { @knows(taint, store) }

  claim if is_right { @knows_uses(uses, store) }

  for taint in held {
    if not taint.is_pending() { continue }
    edit use = uses[@note_of(taint)]
    if not use.is_held { (use.holders, count) = (holder_bit(count), count + 1) }
    (use.is_held, use.longest) = (true, longer_of(use.longest, taint))
  }
}

inline fn Pending.add_use(self, edit uses: [Use], operand: Taint, holders: u64) {
  if not operand.is_pending() { return }
  edit use = uses[@note_of(operand)]
  use.is_repeated = use.longest != clean
  (use.holders, use.longest) = (use.holders | holders, longer_of(use.longest, operand))
}

inline fn holder_bit(number: Size) -> u64 { u64(1) << (number % holder_bits) }

inline fn longer_of(a: Taint, b: Taint) -> Taint {
  if a.position() > b.position() { a } else { b }
}
