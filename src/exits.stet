// Compiles branches, and the ops that hand a trace's registers on to the next one.

part of tracer

type Relation = equal | unequal | less | at_most

// Follows a conditional jump to `place` the likelier way, and returns the other way if it may be
// taken.
fn Tracer.branch(edit self, a: Term, relation: Relation, b: Term, place: Size) -> Size? {
  claim if (old self).knows_last() { @continues(old self) }

  is_loop = place < @at
  (onward, elsewhere) = if is_loop { (place, @at) } else { (@at, place) }
  may_leave = match relation {
    _ if not is_loop => @leave_if(a, relation, b)
    :equal => @leave_if(a, :unequal, b)
    :unequal => @leave_if(a, :equal, b)
    :less => @leave_if(b, :at_most, a)
    :at_most => @leave_if(b, :less, a)
  }

  @at = if may_leave == :always { elsewhere } else { onward }
  if may_leave == :sometimes { elsewhere } else { none }
}

type Often = not_once | sometimes | always

// Adds a branch, unless it would always go the same way.
fn Tracer.leave_if(edit self, a: Term, relation: Relation, b: Term) -> Often {
  claim if (old self).knows_last() { @continues(old self) }

  // A comparison with a constant holds for `count` values in a row, which may wrap around.
  all = 1 << 32
  (value, first, count) = match (a.as_constant(), relation, b.as_constant()) {
    (_, :equal, some(k)) => (a, k, 1)
    (_, :unequal, some(k)) => (a, k +% 1, all - 1)
    (_, :less, some(k)) => (a, u32(0), Int(k))
    (_, :at_most, some(k)) => (a, u32(0), Int(k) + 1)
    (some(k), :less, none) => (b, k +% 1, all - k - 1)
    (some(k), :at_most, none) => (b, k, all - k)
    else => {
      comparison = Comparison { left: @sum_of(a), right: @sum_of(b) }
      @code.push(match relation {
        :equal => :if_equal(comparison)
        :unequal => :if_unequal(comparison)
        :less => :if_less(comparison)
        :at_most => :if_at_most(comparison)
      })

      return :sometimes
    }
  }

  if value.as_constant() is some(known) {
    return if known -% first < count { :always } else { :not_once }
  }

  if count == 0 { return :not_once }
  sum = @sum_of(value)
  @code.push(:if_within(Within {
    value: Sum { ..sum, offset: sum.offset -% first },
    limit: u32(count - 1),
  }))

  :sometimes
}

// Forgets the ops so far, which have been compiled already, so that only the exit's own are left.
pub fn Tracer.start_exit(edit self) { (@code, @exits) = ([], []) }

// Goes through the return that the trace has stopped at, to the place that it has turned out to
// lead to. This adds a branch that's taken if it leads anywhere else.
pub fn Tracer.return_to(edit self, link: Register, place: u32) {
  if @leave_if(@term_of(link), :unequal, constant(place)) == :sometimes {
    @exits.push(@code.size - 1)
  }

  (@at, @steps) = (place, @steps + 1)
}

// Returns what's known now of the registers that are still needed.
pub fn Tracer.shape(self, needs: Needs) -> Shape {
  var known = Shape { is_memory_tainted: @is_memory_tainted }
  for register in 0..named_register_count {
    if not needs.has(Register(register)) { continue }
    word = @registers[register]
    known.registers[register] = Held {
      is_constant: word.term.mask == 0,
      bits: @possible_bits(word.term),
      layout: shape.layout_of(word.lanes, blank),
    }
  }

  known
}

// Adds ops that put the registers in their own slots, as a trace that starts with this shape
// expects. Where a slot's old contents are still needed, its new ones wait in a spare slot until
// the end.
pub fn Tracer.hand_over(edit self, next: Shape) {
  var values = List<(Slot, Term)>(), taints = List<(Slot, Symbol)>()
  for register, held in next.registers {
    (home, word) = (Slot(register), @registers[register])
    if not held.is_constant and word.term != Term { slot: home } { values.push((home, word.term)) }
    for lane, holder in held.layout {
      if holder == lane {
        taints.push((ops.lane_slot(register, lane), word.lanes[lane]))
      }
    }
  }

  var delayed = List<Op>()
  for at, (target, value) in values {
    if values[at + 1..].any(((_, later)) => later.slot == target) {
      delayed.push(:set(Chained { target, right: @calculate(value) }))
    } else {
      @code.push(:set(Chained { target, right: value }))
    }
  }

  taints.retain(((home, symbol)) => @symbols.known_slot(symbol) != home)
  for at, (target, symbol) in taints {
    if taints[at + 1..].any(((_, later)) => @symbols.depends_on(later, target)) {
      spare = @symbols.new_slots(1)
      @symbols.compute(symbol, spare, edit @code)
      delayed.push(:copy_taint(ops.CopyTaint { target, source: spare }))
    } else {
      @symbols.compute(symbol, target, edit @code)
    }
  }

  @code.append(delayed)
}
