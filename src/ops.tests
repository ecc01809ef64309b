import ./term

test "dividing by a constant is exact" (value: u32, divisor: u32) {
  by = each(2, 10, 1 << 31, u32.max_value(), max(divisor, 2))
  op = by_constant(0, term.constant(0), by)
  multiple = value - value % by
  for left in [value, multiple, multiple -% 1, u32.max_value()] {
    expect op.quotient(left) == left / by and op.remainder(left) == left % by
  }
}
