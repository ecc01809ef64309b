// What ops calculate, and which memory they reach. The engine is proved to do this, and the tracer
// to make ops that come to what the program's instructions would. None of it is ever run.

part of ops

pub spec fn Sum.value(self, values: Values) -> u32 { values[@slot] +% @offset }

// The slot that an op puts a value in. Joined ops are left out here, and below.
pub spec fn Op.target(self) -> Slot? {
  match self {
    :set(op) | :then_add(op) | :then_mul(op) | :then_and(op) | :then_or(op) | :then_xor(op) =>
      op.target
    :add(op)
      | :sub(op)
      | :mul(op)
      | :bit_and(op)
      | :bit_or(op)
      | :bit_xor(op)
      | :shl(op)
      | :shr(op)
      | :sar(op) => op.target
    :div(op) | :rem(op) => op.target
    :div_by_constant(op) | :rem_by_constant(op) => op.target
    :load8(op)
      | :load16(op)
      | :load32(op)
      | :load8_tainted(op)
      | :load32_tainted(op)
      | :then_load8(op)
      | :then_load32(op) => op.target
    else => none
  }
}

// What an op calculates, if it's not a load.
pub spec fn Op.result(self, values: Values, last: u32) -> u32? {
  match self {
    :set(op) => op.right.value(values)
    :add(op) => op.left.value(values) +% op.right.value(values)
    :sub(op) => op.left.value(values) -% op.right.value(values)
    :mul(op) => op.left.value(values) *% op.right.value(values)
    :bit_and(op) => op.left.value(values) & op.right.value(values)
    :bit_or(op) => op.left.value(values) | op.right.value(values)
    :bit_xor(op) => op.left.value(values) ^ op.right.value(values)
    :shl(op) => Shift.left.apply(op.left.value(values), op.right.value(values) % 32)
    :shr(op) => Shift.right.apply(op.left.value(values), op.right.value(values) % 32)
    :sar(op) => Shift.signed_right.apply(op.left.value(values), op.right.value(values) % 32)
    :div(op) if op.right.value(values) != 0 => op.left.value(values) / op.right.value(values)
    :rem(op) if op.right.value(values) != 0 => op.left.value(values) % op.right.value(values)
    :div_by_constant(op) if op.is_exact() => op.left.value(values) / op.divisor
    :rem_by_constant(op) if op.is_exact() => op.left.value(values) % op.divisor
    :then_add(op) => last +% op.right.value(values)
    :then_mul(op) => last *% op.right.value(values)
    :then_and(op) => last & op.right.value(values)
    :then_or(op) => last | op.right.value(values)
    :then_xor(op) => last ^ op.right.value(values)
    else => none
  }
}

// A store has the value that's stored.
pub data Access { address: u32, width: Int, stored: u32? = none }

pub spec fn Op.access(self, values: Values, last: u32) -> Access? {
  match self {
    :load8(op) | :load8_tainted(op) => Access { address: op.address.value(values), width: 1 }
    :load16(op) => Access { address: op.address.value(values), width: 2 }
    :load32(op) | :load32_tainted(op) => Access { address: op.address.value(values), width: 4 }
    :then_load8(op) => Access { address: op.address.apply(last), width: 1 }
    :then_load32(op) => Access { address: op.address.apply(last), width: 4 }
    :store8(op) | :store8_tainted(op) => op.access(values, 1)
    :store16(op) | :store16_tainted(op) => op.access(values, 2)
    :store32(op) | :store32_tainted(op) => op.access(values, 4)
    else => none
  }
}

spec fn Store.access(self, values: Values, width: words.Width) -> Access {
  Access { address: @address.value(values), width, stored: @value.value(values) }
}

// The slot of the value that some ops calculate last.
pub spec fn last_slot(code: [Op]) -> Slot? {
  op = try code.last()
  op.target() else last_slot(code[..code.size - 1])
}

spec fn last_value(code: [Op], values: Values) -> u32 {
  values[last_slot(code) else term.zero_slot]
}

// Whether the slots hold what some ops have calculated. It takes a slot to be written only once.
pub spec fn is_run(code: [Op], values: Values) -> Bool {
  op = code.last() else return values[term.zero_slot] == 0
  earlier = code[..code.size - 1]
  is_run(earlier, values)
    and if op.target() is some(slot)
        and op.result(values, last_value(earlier, values)) is some(value) {
          values[slot] == value
        }
}

// The loads and stores that some ops make, in order.
pub spec fn accesses(code: [Op], values: Values) -> [Access] {
  op = code.last() else return []
  earlier = code[..code.size - 1]
  accesses(earlier, values)
    + if op.access(values, last_value(earlier, values)) is some(access) { [access] } else { [] }
}

// Whether the ops that were added leave values and memory alone.
pub spec fn is_quiet(before: [Op], after: [Op]) -> Bool {
  last_slot(after) == last_slot(before) and every values: Values {
    is_run(after, values) == is_run(before, values)
      and accesses(after, values) == accesses(before, values)
  }
}

pub proof fn zero_slot_is_zero(code: [Op]) {
  claim every values: Values {
    if is_run(code, values) { values[term.zero_slot] == 0 }
  }
}
