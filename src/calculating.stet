// Compiles arithmetic, bit operators and shifts.

part of tracer

const any_bits = u32.max_value()

// Returns the slot for the next op's result, which may have these bits.
fn Tracer.new_value(edit self, possible: u32) -> Slot {
  slot = Slot(@next_slot)
  (@next_slot, @last, @possible[slot]) = (@next_slot + 1, slot, possible)
  slot
}

fn Tracer.possible_bits(self, value: Term) -> u32 { value.possible_bits(@possible[value.slot]) }

// Puts a term's value in a slot of its own, where any register that has it will also find it.
fn Tracer.calculate(edit self, value: Term) -> Term {
  claim result == Term { slot: result.slot }
  claim if (old self).knows_last() {
    @continues(old self) and every values: Values {
      if ops.is_run(@code, values) { result.value(values) == value.value(values) }
    }
  }

  target = @new_value(@possible_bits(value))
  @code.push(:set(Chained { target, right: value }))
  for done, edit word in @registers {
    invariant every at in 0..@registers.size {
      @registers[at].term == (old @registers)[at].term
        or (at < done
          and (old @registers)[at].term == value
          and @registers[at].term == Term { slot: target })
    }

    if word.term == value { word.term = Term { slot: target } }
  }

  Term { slot: target }
}

fn Tracer.sum_of(edit self, value: Term) -> Sum {
  claim if (old self).knows_last() {
    @continues(old self) and every values: Values {
      if ops.is_run(@code, values) { result.value(values) == value.value(values) }
    }
  }

  proof ops.zero_slot_is_zero(@code)
  simple = if value.is_sum() { value } else { @calculate(value) }
  Sum { slot: simple.slot, offset: simple.offset }
}

fn Tracer.is_last(self, value: Term) -> Bool {
  value.slot == @last and value == Term { slot: value.slot }
}

type Commutative = add | mul | bit_and | bit_or | bit_xor

spec fn Commutative.apply(self, a: u32, b: u32) -> u32 {
  match self {
    :add => a +% b
    :mul => a *% b
    :bit_and => a & b
    :bit_or => a | b
    :bit_xor => a ^ b
  }
}

// Adds an op whose operands can go either way around, and chooses the quicker way.
fn Tracer.commutative(edit self, operator: Commutative, a: Term, b: Term, possible: u32) -> Term {
  claim if (old self).knows_last() {
    @continues(old self) and every values: Values {
      if ops.is_run(@code, values) {
        result.value(values) == operator.apply(a.value(values), b.value(values))
      }
    }
  }

  is_swapped = not @is_last(a) and (@is_last(b) or (b.is_sum() and not a.is_sum()))
  (first, right) = if is_swapped { (b, a) } else { (a, b) }
  left = @sum_of(first)
  is_chained = left.slot == @last and left.offset == 0
  target = @new_value(possible)
  (binary, chained) = (Binary { target, left, right }, Chained { target, right })
  @code.push(match operator {
    :add => if is_chained { :then_add(chained) } else { :add(binary) }
    :mul => if is_chained { :then_mul(chained) } else { :mul(binary) }
    :bit_and => if is_chained { :then_and(chained) } else { :bit_and(binary) }
    :bit_or => if is_chained { :then_or(chained) } else { :bit_or(binary) }
    :bit_xor => if is_chained { :then_xor(chained) } else { :bit_xor(binary) }
  })

  Term { slot: target }
}

fn Tracer.binary(edit self, a: Term, right: Term) -> Binary {
  left = @sum_of(a)
  Binary { target: @new_value(any_bits), left, right }
}

fn Tracer.arithmetic(edit self, left: Word, right: Word, value: Term) -> Word {
  Word {
    term: value,
    lanes: words.arithmetic(left.lanes, right.lanes, (a, b) => @symbols.unite(a, b)),
  }
}

fn Tracer.add(edit self, a: Term, b: Term) -> Term {
  claim if (old self).knows_last() {
    @continues(old self) and every values: Values {
      if ops.is_run(@code, values) { result.value(values) == a.value(values) +% b.value(values) }
    }
  }

  if b.as_constant() is some(value) { return a.plus(value) }
  if a.as_constant() is some(value) { return b.plus(value) }
  @commutative(:add, a, b, any_bits)
}

fn Tracer.subtract(edit self, a: Term, b: Term) -> Term {
  claim if (old self).knows_last() {
    @continues(old self) and every values: Values {
      if ops.is_run(@code, values) { result.value(values) == a.value(values) -% b.value(values) }
    }
  }

  if b.as_constant() is some(value) { return a.plus(0 -% value) }
  op = @binary(a, b)
  @code.push(:sub(op))
  Term { slot: op.target }
}

fn Tracer.multiply(edit self, a: Term, b: Term) -> Term {
  claim if (old self).knows_last() {
    @continues(old self) and every values: Values {
      if ops.is_run(@code, values) { result.value(values) == a.value(values) *% b.value(values) }
    }
  }

  (other, factor) = if a.as_constant() is some(value) {
    (b, some(value))
  } else {
    (a, b.as_constant())
  }

  if factor is some(value) {
    if other.as_constant() is some(second) { return constant(value *% second) }

    if value.count_ones() == 1 {
      shifted = other.shifted_left(term.Rotation(value.trailing_zeros()))
      prove every values: Values { shifted.value(values) == other.value(values) *% value } by {
        shift_multiplies(other.value(values), value)
      }

      return shifted
    }
  }

  @commutative(:mul, a, b, any_bits)
}

type Wanted = quotient | remainder

fn Tracer.divide(edit self, a: Term, b: Term, wanted: Wanted, at: u32) -> Term {
  claim if (old self).knows_last() {
    @continues(old self) and every values: Values {
      if ops.is_run(@code, values) and b.value(values) != 0 {
        result.value(values)
          == if wanted == :quotient {
            a.value(values) / b.value(values)
          } else {
            a.value(values) % b.value(values)
          }
      }
    }
  }

  if b.as_constant() is some(divisor) and divisor > 1 {
    op = ops.by_constant(@new_value(any_bits), a, divisor)
    @code.push(if wanted == :quotient { :div_by_constant(op) } else { :rem_by_constant(op) })
    return Term { slot: op.target }
  }

  (left, right) = (@sum_of(a), @sum_of(b))
  op = ops.Division { target: @new_value(any_bits), left, right, at }
  @code.push(if wanted == :quotient { :div(op) } else { :rem(op) })
  Term { slot: op.target }
}

fn Tracer.bytewise(edit self, left: [Symbol; 4], right: [Symbol; 4]) -> [Symbol; 4] {
  words.bytewise(left, right, (a, b) => @symbols.unite(a, b))
}

fn Tracer.bit_and(edit self, left: Word, right: Word) -> Word {
  claim if (old self).knows_last() {
    @continues(old self) and every values: Values {
      if ops.is_run(@code, values) {
        result.term.value(values) == left.term.value(values) & right.term.value(values)
      }
    }
  }

  lanes = @bytewise(@masked(left, right, 0), @masked(right, left, 0))
  (a, b) = if left.term.mask == 0 { (right.term, left.term) } else { (left.term, right.term) }
  if b.as_constant() is some(mask) and a.masked(mask) is some(folded) {
    return Word { term: folded, lanes }
  }

  Word { term: @commutative(:bit_and, a, b, @possible_bits(a) & @possible_bits(b)), lanes }
}

fn Tracer.bit_or(edit self, left: Word, right: Word) -> Word {
  claim if (old self).knows_last() {
    @continues(old self) and every values: Values {
      if ops.is_run(@code, values) {
        result.term.value(values) == left.term.value(values) | right.term.value(values)
      }
    }
  }

  lanes = @bytewise(@masked(left, right, 0xff), @masked(right, left, 0xff))
  possible = @possible_bits(left.term) | @possible_bits(right.term)
  Word { term: @commutative(:bit_or, left.term, right.term, possible), lanes }
}

fn Tracer.bit_xor(edit self, left: Word, right: Word) -> Word {
  claim if (old self).knows_last() {
    @continues(old self) and every values: Values {
      if ops.is_run(@code, values) {
        result.term.value(values) == left.term.value(values) ^ right.term.value(values)
      }
    }
  }

  lanes = @bytewise(left.lanes, right.lanes)
  possible = @possible_bits(left.term) | @possible_bits(right.term)
  Word { term: @commutative(:bit_xor, left.term, right.term, possible), lanes }
}

// Returns a word's lanes without those that the mask decides, as `words.masked` does. That takes an
// op only for a lane where it can't be told yet.
fn Tracer.masked(edit self, word: Word, mask: Word, deciding: u8) -> [Symbol; 4] {
  claim ops.is_quiet(old @code, @code)

  var lanes = word.lanes
  for lane in 0..4 {
    bits = words.byte_of(@possible_bits(mask.term), lane)
    is_known = mask.term.mask == 0 or bits == 0
    may_be_deciding = if is_known { bits == deciding } else { bits & deciding == deciding }
    if lanes[lane] == blank or not may_be_deciding or mask.lanes[lane].reads != 0 { continue }

    if is_known and mask.lanes[lane] == blank {
      lanes[lane] = blank
    } else {
      (kept, of_mask) = (@taint_slot(lanes[lane]), @taint_slot(mask.lanes[lane]))
      target = @symbols.new_slots(1)
      @code.push(:mask(ops.Mask { target, kept, of_mask, deciding, lane, mask: mask.term }))
      lanes[lane] = @symbols.of_slot(target)
    }
  }

  lanes
}

fn Tracer.shift(edit self, shift: Shift, word: Word, by: Word) -> Word {
  claim if (old self).knows_last() {
    @continues(old self) and every values: Values {
      if ops.is_run(@code, values) {
        result.term.value(values)
          == shift.apply(word.term.value(values), by.term.value(values) % 32)
      }
    }
  }

  distance = by.term.as_constant().map(value => term.Rotation(value % 32))
  var lanes = word.lanes
  if distance is some(known) {
    lanes = words.shifted(shift, lanes, known, blank, (a, b) => @symbols.unite(a, b))
  } else if lanes != [blank; 4] {
    slots = words.by_lane(lane => @taint_slot(lanes[lane]))
    first = @symbols.new_slots(4)
    @code.push(:shift_lanes(ops.ShiftLanes { first, shift, lanes: slots, distance: by.term }))
    for lane in 0..4 { lanes[lane] = @symbols.of_slot(Slot(first + lane)) }
  }

  lanes = @bytewise(lanes, [by.lanes[0]; 4])
  if distance is some(known) {
    if shift == :left { return Word { term: word.term.shifted_left(known), lanes } }
    if shift == :right and word.term.shifted_right(known) is some(folded) {
      return Word { term: folded, lanes }
    }
  }

  op = @binary(word.term, by.term)
  @code.push(match shift {
    :left => :shl(op)
    :right => :shr(op)
    :signed_right => :sar(op)
  })

  Word { term: Term { slot: op.target }, lanes }
}

proof fn shift_multiplies(value: u32, factor: u32) {
  require factor.count_ones() == 1
  claim factor.trailing_zeros() < 32
  claim value <<% factor.trailing_zeros() == value *% factor by { cases factor.trailing_zeros() }

  prove factor == u32(1) << factor.trailing_zeros() by bits
}
