// Runs compiled code.

import ../labels { LabelSet, LabelStore }
import ./ops { Jump, Load, Op, Store, Sum, InWindow, slot_count, window_size, window_slot }
import ./pending { Pending }
import ./taint { Taint, clean }
import ./term { Term }
import ./words { Width }

// The engine stops for its output to be taken once it has this much.
const output_batch = 1024
const output_room = output_batch + ops.max_trace_steps

pub data Engine {
  values: [u32; slot_count] = [0; slot_count],
  taints: [Taint; slot_count] = [clean; slot_count],

  // What has been written since the output was last taken.
  written: Size = 0,
  bytes: [u8; output_room] = [0; output_room],
  sets: [LabelSet; output_room] = [labels.empty; output_room],

  next: Size = 0,      // The position of the next op.
  last: u32 = 0,       // The value that was calculated last.
  input_at: Size = 0,  // Where the window starts.
  steps: Int = 0,      // How many more the machine may take, from the start of this trace.
}

// Runs ops until it comes to one that it can't finish, and leaves that as the next. It makes no
// calls, so that its state can stay in the processor's registers.
//
// It stops at a jump if there are too few steps or input bytes for another trace, or too little
// room for its output. It has counted that jump's steps and reads by then.
pub simd fn Engine.run(
  edit self,
  code: [Op],
  input: [u8],
  edit memory: [u8],
  edit memory_taints: [Taint],
  edit deltas: [u16],
) {
  require memory_taints.size == memory.size

  var next = @next, last = @last, written = @written

  // allow(may-not-terminate): each jump uses up steps.
  while @step(
    code[next],
    edit next,
    edit last,
    edit written,
    input,
    edit memory,
    edit memory_taints,
    edit deltas,
  ) {}

  (@next, @last, @written) = (next, last, written)
}

// Runs one op, and returns false if it stops there. `next`, `last` and `written` stand in for the
// fields of the same names.
pub inline fn Engine.step(
  edit self,
  current: Op,
  edit next: Size,
  edit last: u32,
  edit written: Size,
  input: [u8],
  edit memory: [u8],
  edit memory_taints: [Taint],
  edit deltas: [u16],
) -> Bool {
  claim if current.result(old @values, old last) is some(value) and current.target() is some(slot) {
    result and last == value and @values[..] == (old @values)[..].with_item_at(slot, value)
  }

  // A load or a store reaches just its own address, and only if that's inside the memory.
  claim if current.access(old @values, old last) is some(access) {
    (start, end) = (Int(access.address), access.address + access.width)
    if end > memory.size {
      not result and memory == old memory
    } else if access.stored is some(value) {
      result and every at in 0..memory.size {
        memory[at]
          == if start <= at < end { words.byte_of(value, at - start) } else { (old memory)[at] }
      }
    } else {
      memory == old memory
        and (result or current is :load32_tainted(_))
        and if result {
          last == little_endian(memory[start..end]) and @values[current.target() else 0] == last
        }
    }
  }

  match current {
    :set(op) => last = @put(op.target, @term(op.right))
    :add(op) => last = @put(op.target, @sum(op.left) +% @term(op.right))
    :sub(op) => last = @put(op.target, @sum(op.left) -% @term(op.right))
    :mul(op) => last = @put(op.target, @sum(op.left) *% @term(op.right))
    :bit_and(op) => last = @put(op.target, @sum(op.left) & @term(op.right))
    :bit_or(op) => last = @put(op.target, @sum(op.left) | @term(op.right))
    :bit_xor(op) => last = @put(op.target, @sum(op.left) ^ @term(op.right))
    :shl(op) => last = @put(op.target, @shift(:left, op))
    :shr(op) => last = @put(op.target, @shift(:right, op))
    :sar(op) => last = @put(op.target, @shift(:signed_right, op))
    :div(op) => last = @put(op.target, @sum(op.left).checked_div(@sum(op.right)) else return false)
    :rem(op) => {
      divisor = @sum(op.right)
      if divisor == 0 { return false }
      last = @put(op.target, @sum(op.left) % divisor)
    }
    :div_by_constant(op) => last = @put(op.target, op.quotient(@term(op.left)))
    :rem_by_constant(op) => last = @put(op.target, op.remainder(@term(op.left)))
    :load8(op) => last = @load(op, @term(op.address), memory, 1) else return false
    :load16(op) => last = @load(op, @term(op.address), memory, 2) else return false
    :load32(op) => last = @load(op, @term(op.address), memory, 4) else return false
    :load8_tainted(op) => last = @load_tainted(op, memory, memory_taints, 1) else return false
    :load32_tainted(op) => last = @load_tainted(op, memory, memory_taints, 4) else return false
    :then_add(op) => last = @put(op.target, last +% @term(op.right))
    :then_mul(op) => last = @put(op.target, last *% @term(op.right))
    :then_and(op) => last = @put(op.target, last & @term(op.right))
    :then_or(op) => last = @put(op.target, last | @term(op.right))
    :then_xor(op) => last = @put(op.target, last ^ @term(op.right))
    :then_load8(op) => last = @load(op, op.address.apply(last), memory, 1) else return false
    :then_load32(op) => last = @load(op, op.address.apply(last), memory, 4) else return false
    :store8(op) => _ = @store(op, edit memory, 1) else return false
    :store16(op) => _ = @store(op, edit memory, 2) else return false
    :store32(op) => _ = @store(op, edit memory, 4) else return false
    :store8_tainted(op) => if not @store_tainted(op, edit memory, edit memory_taints, 1) {
      return false
    }
    :store16_tainted(op) => if not @store_tainted(op, edit memory, edit memory_taints, 2) {
      return false
    }
    :store32_tainted(op) => if not @store_tainted(op, edit memory, edit memory_taints, 4) {
      return false
    }
    :load_lanes(op) => {
      address = Int(@term(op.address))
      for lane in 0..op.width { @taints[op.first + lane] = memory_taints[address + lane] }
    }
    :store_lane(op) => memory_taints[@term(op.address)] = @taints[op.taint]
    :copy_taint(op) => @taints[op.target] = @taints[op.source]
    :input_taint(op) => @taints[op.target] = @taint_of(op.input)
    :union(op) => {
      union = pending.quick_union(edit deltas, @taints[op.left], @taints[op.right])
      @taints[op.target] = union else return false
    }
    :add_input(op) => {
      union = pending.quick_add(edit deltas, @taints[op.left], @taint_of(op.input))
      @taints[op.target] = union else return false
    }
    :mask(op) => {
      is_decided =
        words.decides(words.byte_of(@term(op.mask), op.lane), @taints[op.of_mask], op.deciding)
      @taints[op.target] = if is_decided { clean } else { @taints[op.kept] }
    }
    :write(op) => {
      set = @taints[op.taint].as_set() else return false
      written = @write(written, @sum(op.value), set)
    }
    :write_input(op) => written = @write(written, @sum(op.value), @set_of(op.input))
    :if_within(op) => if @sum(op.value) <= op.limit {
      next = op.to
      return true
    }
    :if_equal(op) => if @sum(op.left) == @sum(op.right) {
      next = op.to
      return true
    }
    :if_unequal(op) => if @sum(op.left) != @sum(op.right) {
      next = op.to
      return true
    }
    :if_less(op) => if @sum(op.left) < @sum(op.right) {
      next = op.to
      return true
    }
    :if_at_most(op) => if @sum(op.left) <= @sum(op.right) {
      next = op.to
      return true
    }
    :always(op) => {
      next = op.to
      return true
    }
    :write_from_table(op) => {
      last = @load(op.load, @term(op.load.address), memory, 1) else return false
      written = @write(written, last, @set_of(op.input))
      next += 1
    }
    :write_from_memory(op) => {
      last = @load_tainted(op, memory, memory_taints, 1) else return false
      if @taints[op.taint].as_set() is some(set) {
        (written, next) = (@write(written, last, set), next + 1)
      }
    }
    :load8_indexed(op) => {
      last = @load_tainted(op.load, memory, memory_taints, 1) else return false
      if @taints[op.load.taint] == clean {
        (@taints[op.target], next) = (@taints[op.index], next + 1)
      }
    }
    :write_and_test(op) => {
      value = @values[op.tested.slot]
      written = @write(written, value, @set_of(op.input))
      if value +% op.tested.offset > op.limit { next += 1 }
    }
    :count(op) => {
      start = Int(@term(op.load.address))
      last = @load_tainted(op.load, memory, memory_taints, 4) else return false
      if pending.quick_append(edit deltas, memory_taints[start], @input_at + op.end)
          is some(total) {
        memory.store_le32(start, last +% op.amount)
        for lane in 0..4 { memory_taints[start + lane] = total }
        (@taints[op.target], next) = (total, next + 2)
      }
    }
    :jump_to_read(op) => {
      if not @end_trace(op, written) or @input_at > input.size - window_size { return false }
      for at in 0..window_size { @values[window_slot + at] = input[@input_at + at] }
      next = op.to
      return true
    }
    :jump(op) => {
      if not @end_trace(op, written) { return false }
      next = op.to
      return true
    }
    :arrive(op) => {
      _ = @end_trace(op, written)
      return false
    }
    :shift_lanes(_) | :unlinked(_) => return false
  }

  next += 1
  true
}

pub inline fn Engine.term(self, term: Term) -> u32 { term.apply(@values[term.slot]) }
pub inline fn Engine.sum(self, sum: Sum) -> u32 { @values[sum.slot] +% sum.offset }

inline fn Engine.set_of(self, input: InWindow) -> LabelSet { input.range.moved_on(@input_at) }
inline fn Engine.taint_of(self, input: InWindow) -> Taint { Taint.of(@set_of(input)) }

inline fn Engine.put(edit self, target: term.Slot, value: u32) -> u32 {
  @values[target] = value
  value
}

inline fn Engine.shift(self, shift: words.Shift, op: ops.Binary) -> u32 {
  shift.apply(@sum(op.left), @term(op.right) % 32)
}

inline fn Engine.load(edit self, op: Load, address: u32, memory: [u8], width: Width) -> u32? {
  start = try words.inside(memory, address, width)
  @put(op.target, words.load(memory, start, width))
}

// This leaves bytes with different taints for `finish`.
inline fn Engine.load_tainted(
  edit self,
  op: Load,
  memory: [u8],
  taints: [Taint],
  width: Width,
) -> u32? {
  start = try words.inside(memory, @term(op.address), width)
  taint = taints[start]
  for lane in 1..width {
    if taints[start + lane] != taint { return none }
  }

  @taints[op.taint] = taint
  @put(op.target, words.load(memory, start, width))
}

inline fn Engine.store(self, op: Store, edit memory: [u8], width: Width) -> Size? {
  start = try words.inside(memory, @term(op.address), width)
  words.store(edit memory, start, width, @sum(op.value))
  start
}

inline fn Engine.store_tainted(
  self,
  op: Store,
  edit memory: [u8],
  edit taints: [Taint],
  width: Width,
) -> Bool {
  start = @store(op, edit memory, width) else return false
  taint = @taints[op.taint]
  for lane in 0..width { taints[start + lane] = taint }
  true
}

inline fn Engine.write(edit self, written: Size, value: u32, set: LabelSet) -> Size {
  (@bytes[written], @sets[written]) = (u8.wrap(value), set)
  written + 1
}

// Counts a finished trace, and returns whether there are the steps and the room for another.
inline fn Engine.end_trace(edit self, jump: Jump, written: Size) -> Bool {
  @steps -= jump.steps
  @input_at += jump.reads
  @steps >= ops.max_trace_steps and written <= output_batch
}

// Finishes the next op, and returns true, if `run` only stopped there to leave a union to it.
pub fn Engine.finish(
  edit self,
  op: Op,
  memory: [u8],
  memory_taints: [Taint],
  edit unions: Pending,
  store: LabelStore,
) -> Bool {
  match op.unfused() {
    :union(union) =>
      @taints[union.target] = unions.union(@taints[union.left], @taints[union.right], store)
    :add_input(add) =>
      @taints[add.target] = unions.union(@taints[add.left], @taint_of(add.input), store)
    :load32_tainted(load) => {
      start = words.inside(memory, @term(load.address), 4) else return false
      lanes = words.by_lane(lane => memory_taints[start + lane])
      @taints[load.taint] = words.whole(lanes, (a, b) => unions.union(a, b, store))
      @last = @put(load.target, memory.load_le32(start))
    }
    :shift_lanes(shift) => {
      word = words.by_lane(lane => @taints[shift.lanes[lane]])
      distance = @term(shift.distance) % 32
      lanes = words.shifted(shift.shift, word, distance, clean, (a, b) => unions.union(a, b, store))
      for lane, taint in lanes { @taints[shift.first + lane] = taint }
    }
    else => return false
  }

  @next += 1
  true
}
