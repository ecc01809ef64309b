// Compiles a trace, which is the likeliest path through a program from one instruction.
//
// It follows the path with terms in place of values and symbols in place of taints, and makes ops
// only for what's left. A branch that goes back is taken to be a loop, and is unrolled. Wherever
// the program may leave the path, the trace has an exit.

part calculating, exits

import ./liveness { Needs }
import ./ops {
  Binary, Chained, Comparison, Load, Op, Store, Sum, Within, clean_slot, window_size, window_slot,
}
import ./program { Instruction, Opcode, Register, named_register_count, register_count }
import ./shape { Held, Shape, no_lane }
import ./symbols { Symbol, Symbols, blank }
import ./term { Slot, Term, Values, constant }
import ./words { Shift, Width }

// A trace ends while it still has the slots for one more instruction, and then for an exit.
const value_reserve = 4 + named_register_count
const taint_reserve = 32 + 4 * named_register_count

type Word { term: Term, lanes: [Symbol; 4] = [blank; 4] }

pub type Tracer {
  pub readonly at: Size,  // The position of the next instruction.
  pub readonly steps: u8 = 0,
  pub readonly reads: u8 = 0,
  pub code: List<Op> = [],
  pub readonly exits: List<Size> = [],  // The position in `code` of each exit's branch.

  registers: [Word; register_count] = [Word { term: constant(0) }; register_count],
  is_memory_tainted: Bool,
  include_indexes: Bool,
  symbols: Symbols = Symbols.new(),

  possible: [u32; ops.slot_count] = [0; ops.slot_count],  // The bits that may be 1 in each slot.
  next_slot: Int = window_slot + window_size,
  last: Slot? = none,  // The slot of the value that the engine has calculated last.
}

// The claims below assume this. It holds until a trace's exit is started.
spec fn Tracer.knows_last(self) -> Bool { @last == ops.last_slot(@code) }

spec fn Tracer.value(self, register: Register, values: Values) -> u32 {
  @registers[register].term.value(values)
}

spec fn Tracer.operand_value(self, instruction: Instruction, values: Values) -> u32 {
  @value(instruction.source, values) +% instruction.constant
}

// Whether its ops go on from the earlier ones, with no access but these.
spec fn Tracer.adds(self, earlier: Tracer, added: [ops.Access], values: Values) -> Bool {
  ops.is_run(earlier.code, values)
    and ops.accesses(@code, values) == ops.accesses(earlier.code, values) + added
}

spec fn Tracer.keeps_registers(self, earlier: Tracer, apart_from: Int, values: Values) -> Bool {
  every register in 0..register_count {
    register == apart_from
      or @value(Register(register), values) == earlier.value(Register(register), values)
  }
}

spec fn Tracer.continues(self, earlier: Tracer) -> Bool {
  @knows_last() and every values: Values {
    if ops.is_run(@code, values) {
      @adds(earlier, [], values) and @keeps_registers(earlier, -1, values)
    }
  }
}

// The load or store that an instruction makes.
spec fn Tracer.access(self, instruction: Instruction, values: Values) -> [ops.Access] {
  address = @value(instruction.base, values) +% instruction.place
  (loaded, stored) = (instruction.opcode.loaded_width(), instruction.opcode.stored_width())
  if loaded > 0 { return [ops.Access { address, width: loaded }] }
  if stored > 0 {
    [ops.Access { address, width: stored, stored: @operand_value(instruction, values) }]
  } else {
    []
  }
}

spec fn Tracer.has_accessed(self, earlier: Tracer, instruction: Instruction) -> Bool {
  @knows_last() and every values: Values {
    if ops.is_run(@code, values) {
      @adds(earlier, earlier.access(instruction, values), values)
        and @keeps_registers(earlier, -1, values)
    }
  }
}

pub fn Tracer.new(at: Size, start: Shape, include_indexes: Bool) -> Tracer {
  claim result.knows_last()

  var tracer = Tracer { at, is_memory_tainted: start.is_memory_tainted, include_indexes }
  tracer.possible[window_slot..window_slot + window_size].fill(0xff)
  for register, held in start.registers {
    edit word = tracer.registers[register]
    word.term = if held.is_constant { constant(held.bits) } else { Term { slot: Slot(register) } }
    tracer.possible[register] = held.bits
    for lane, holder in held.layout {
      if holder == lane {
        word.lanes[lane] = tracer.symbols.of_slot(ops.lane_slot(register, lane))
      } else if holder != no_lane {
        word.lanes[lane] = word.lanes[holder]
      }
    }
  }

  tracer
}

// Follows the path to its end, or else takes the exit that has this number. It doesn't go through a
// halt, or through a return to a place that isn't known.
pub fn Tracer.follow(edit self, instructions: [Instruction], needs: [Needs], exit: Int? = none) {
  claim if (old self).knows_last() { @knows_last() }

  var lap_start = (@steps, @reads)

  // allow(may-not-terminate): each pass takes a step.
  while @has_room() {
    (from, instruction) = (@at, instructions[@at])
    match instruction.opcode {
      :halt => return
      :input if @reads == window_size => return
      :jump_back
        if (@term_of(instruction.base).as_constant() else instructions.size) >= instructions.size =>
          return
      else => {}
    }

    if @step(instruction, needs[from + 1]) is some(elsewhere) {
      if @exits.size == exit {
        @at = elsewhere
        return
      }

      @exits.push(@code.size - 1)
    }

    // If another lap of a loop wouldn't fit, end here, so that the next trace can be this one
    // again.
    if @at <= from {
      (steps, reads) = (2 * Int(@steps) - lap_start.0, 2 * Int(@reads) - lap_start.1)
      if steps > ops.max_trace_steps or reads > window_size { return }
      lap_start = (@steps, @reads)
    }
  }
}

fn Tracer.has_room(self) -> Bool {
  @steps < ops.max_trace_steps
    and @next_slot <= ops.slot_count - value_reserve
    and @symbols.spare_slots() >= taint_reserve
}

// Compiles one instruction. If that ends with a branch, it returns where the branch leads.
fn Tracer.step(edit self, instruction: Instruction, after: Needs) -> Size? {
  spec before = old self

  // However values are folded, the ops reach the program's own address, and calculate its own
  // value.
  claim if before.knows_last() {
    @knows_last() and every values: Values {
      if ops.is_run(@code, values) {
        (a, b) = (before.value(instruction.base, values), before.operand_value(instruction, values))
        @adds(before, before.access(instruction, values), values)
          and @keeps_registers(
            before,
            if instruction.has_target() { instruction.target } else { -1 },
            values,
          )
          and if instruction.opcode.calculate(a, b) is some(value) {
            @value(instruction.target, values) == value
          }
      }
    }
  }

  (target, at) = (instruction.target, u32(@at))
  (left, right) = (@registers[instruction.base], @operand(instruction))
  (@at, @steps) = (@at + 1, @steps + 1)
  match instruction.opcode {
    :move => @registers[target] = right
    :input => {
      lanes = [Symbol { reads: u16(1) << @reads }, blank, blank, blank]
      @registers[target] = Word { term: Term { slot: window_slot + @reads }, lanes }
      @reads += 1
    }
    :output => @write(right, at)
    :load8 => @registers[target] = @load(instruction, 1, true, at)
    :load16 => @registers[target] = @load(instruction, 2, true, at)
    :load32 => @registers[target] = @load(instruction, 4, after.has_bytes_of(target), at)
    :store8 => @store(instruction, 1, at)
    :store16 => @store(instruction, 2, at)
    :store32 => @store(instruction, 4, at)
    :add => @registers[target] = @arithmetic(left, right, @add(left.term, right.term))
    :sub => @registers[target] = @arithmetic(left, right, @subtract(left.term, right.term))
    :mul => @registers[target] = @arithmetic(left, right, @multiply(left.term, right.term))
    :div =>
      @registers[target] = @arithmetic(left, right, @divide(left.term, right.term, :quotient, at))
    :rem =>
      @registers[target] = @arithmetic(left, right, @divide(left.term, right.term, :remainder, at))
    :bit_and => @registers[target] = @bit_and(left, right)
    :bit_or => @registers[target] = @bit_or(left, right)
    :bit_xor => @registers[target] = @bit_xor(left, right)
    :shl => @registers[target] = @shift(:left, left, right)
    :shr => @registers[target] = @shift(:right, left, right)
    :sar => @registers[target] = @shift(:signed_right, left, right)
    :jump => @at = instruction.place
    :jump_eq => return @branch(left.term, :equal, right.term, instruction.place)
    :jump_ne => return @branch(left.term, :unequal, right.term, instruction.place)
    :jump_lt => return @branch(left.term, :less, right.term, instruction.place)
    :jump_le => return @branch(left.term, :at_most, right.term, instruction.place)
    :jump_gt => return @branch(right.term, :less, left.term, instruction.place)
    :jump_ge => return @branch(right.term, :at_most, left.term, instruction.place)
    :call => {
      @registers[target] = Word { term: constant(at + 1) }
      @at = instruction.place
    }
    :jump_back => @at = left.term.as_constant() else panic("a trace ends before any other return")
    :halt => panic("a trace ends before a halt")
  }

  none
}

pub fn Tracer.term_of(self, register: Register) -> Term { @registers[register].term }

fn Tracer.operand(self, instruction: Instruction) -> Word {
  word = @registers[instruction.source]
  Word { ..word, term: word.term.plus(instruction.constant) }
}

fn Tracer.write(edit self, word: Word, at: u32) {
  claim if (old self).knows_last() { @continues(old self) }

  value = @sum_of(word.term)
  if word.lanes[0].as_input() is some(input) {
    @code.push(:write_input(ops.WriteInput { value, input }))
  } else {
    taint = @taint_slot(word.lanes[0])
    @code.push(:write(ops.Write { taint, value, at }))
  }
}

fn Tracer.taint_slot(edit self, symbol: Symbol) -> Slot { @symbols.slot_of(symbol, edit @code) }

// Returns an instruction's address, and the sources that it adds to the bytes that are moved.
fn Tracer.address(edit self, instruction: Instruction) -> (Term, Symbol) {
  base = @registers[instruction.base]
  index = if @include_indexes {
    words.whole(base.lanes, (a, b) => @symbols.unite(a, b))
  } else {
    blank
  }

  (base.term.plus(instruction.place), index)
}

// If its bytes won't be told apart, a loaded word can have their union in every lane.
fn Tracer.load(edit self, instruction: Instruction, width: Width, by_byte: Bool, at: u32) -> Word {
  proved require instruction.opcode.loaded_width() == width and (by_byte or width == 4)
  claim if (old self).knows_last() { @has_accessed(old self, instruction) }
  claim @last is some(slot) and result.term == Term { slot }

  (address, index) = @address(instruction)
  is_chained = address.slot == @last
  load = Load { target: @new_value(u32.max_value() >> (32 - 8 * width)), address, at }
  var lanes = [blank; 4]
  if @is_memory_tainted and (width == 1 or not by_byte) {
    tainted = Load { ..load, taint: @symbols.new_slots(1) }
    @code.push(if width == 1 { :load8_tainted(tainted) } else { :load32_tainted(tainted) })
    lanes[..width].fill(@symbols.of_slot(tainted.taint))
  } else {
    @code.push(match width {
      1 => if is_chained { :then_load8(load) } else { :load8(load) }
      2 => :load16(load)
      else => if is_chained { :then_load32(load) } else { :load32(load) }
    })

    if @is_memory_tainted {
      first = @symbols.new_slots(width)
      @code.push(:load_lanes(ops.LoadLanes { first, width: u8(width), address }))
      for lane in 0..width { lanes[lane] = @symbols.of_slot(Slot(first + lane)) }
    }
  }

  for lane in 0..width { lanes[lane] = @symbols.unite(lanes[lane], index) }
  Word { term: Term { slot: load.target }, lanes }
}

fn Tracer.store(edit self, instruction: Instruction, width: Width, at: u32) {
  proved require instruction.opcode.stored_width() == width
  claim if (old self).knows_last() { @has_accessed(old self, instruction) }

  (address, index) = @address(instruction)
  word = @operand(instruction)
  var taints = [clean_slot; 4]
  for lane in 0..width {
    invariant ops.is_quiet(old @code, @code)

    taints[lane] = @taint_slot(@symbols.unite(word.lanes[lane], index))
    if taints[lane] != clean_slot { @is_memory_tainted = true }
  }

  store = Store { taint: taints[0], address, value: @sum_of(word.term), at }
  @code.push(match width {
    1 => if @is_memory_tainted { :store8_tainted(store) } else { :store8(store) }
    2 => if @is_memory_tainted { :store16_tainted(store) } else { :store16(store) }
    else => if @is_memory_tainted { :store32_tainted(store) } else { :store32(store) }
  })

  spec stored = @code
  for lane in 1..width {
    invariant ops.is_quiet(stored, @code)

    if taints[lane] == taints[0] { continue }
    @code.push(:store_lane(ops.StoreLane { taint: taints[lane], address: address.plus(u32(lane)) }))
  }
}
