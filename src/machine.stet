// Runs a program, and keeps a set of labels beside each byte that it holds.
//
// A machine starts by interpreting one instruction at a time. Once it has run for long enough to
// pay for it, it compiles the program, and only interprets what the compiled code leaves to it.

part compiled, rules

import ./compiler { Compiler, Entry }
import ./engine { Engine }
import ./liveness { Needs }
import ./ops { Op }
import ./shape { Held, Shape }
import ../labels { Count, Full, LabelSet, LabelStore, Range }
import ./pending { Pending }
import ./program { Instruction, Opcode, Program, named_register_count, register_count, spare_zero }
import ./replay { Patch, Replay, Run, Tag }
import ./routes { Route }
import ./taint { Taint, clean }
import ./trail { Trail }
import ./words { Lane, Lanes, Shift, Width, unlabeled }

// The machine runs in bursts of this many instructions, and tidies up between them.
const interpreted_burst = 1 << 10
const compiled_burst = 1 << 17

// Compiling an instruction takes about as long as interpreting this many.
const compile_price = 32

pub data Options {
  // Whether a byte that's loaded or stored also gets the sources of its address. Without this, a
  // byte that was looked up in a constant table has none.
  include_indexes: Bool = false,

  // A machine keeps every label set that it has stored, and this limits how many that is.
  // The default is as many as there are ids for.
  max_label_entries: Count = labels.max_sets,
}

pub data InputTooLarge { size: Int }

InputTooLarge is Shown {
  fn text(self) -> Text {
    "an input of {@size} bytes has offsets that don't fit in 32 bits"
  }
}

pub type Problem = out_of_bounds(u32) | division_by_zero | bad_return(u32) | too_many_label_sets

// What a program did wrong, and on which line of its text.
pub data Fault { line: Int, problem: Problem }

Fault is Shown {
  fn text(self) -> Text {
    reason = match @problem {
      :out_of_bounds(address) => "the access at address {address} goes outside the declared memory"
      :division_by_zero => "division by zero"
      :bad_return(place) => "there's no instruction number {place} to return to"
      :too_many_label_sets => "the label sets need more entries than max_label_entries allows"
    }

    "line {@line}: {reason}"
  }
}

// Why a patch was refused. If several of these apply, it's the first.
pub type PatchError = negative_address | past_memory | halted | faulted

PatchError is Shown {
  fn text(self) -> Text {
    match self {
      :negative_address => "the patch's address is negative"
      :past_memory => "the patch would end past the declared memory"
      :halted => "a machine that has halted can't be patched"
      :faulted => "a machine that has faulted can't be patched"
    }
  }
}

pub type Machine {
  program: Program,
  input: List<u8> = [],
  input_at: Size = 0,
  next: Size = 0,  // The position of the next instruction.
  values: [u32; register_count] = [0; register_count],
  lanes: [Lanes; register_count] = [unlabeled; register_count],
  memory: List<u8>,
  memory_labels: List<Taint>,
  pub readonly output: List<u8> = [],
  trail: Trail = Trail.new(),
  store: LabelStore,
  pending: Pending,
  max_notes: Int,
  is_memory_tainted: Bool = false,  // If it's false, no byte of memory has labels.
  compiled: Box<Compiled>? = none,
  compile_price: Int = compile_price,
  steps_taken: Int = 0,  // It's exact until the machine halts or faults.
  is_started: Bool = false,
  patches: List<Patch> = [],  // A replay has to make them again.
  fault: Fault? = none,
  include_indexes: Bool,
}

// Each input byte is labeled with its offset. The registers start at zero, with no labels.
pub fn Machine.new(
  take program: Program,
  take input: List<u8>,
  options: Options = Options {},
) -> Machine fails InputTooLarge {
  claim if succeeds and spare_zero(old program.code) { result.is_sound() }

  var machine = Machine.for_input(program, input.size, options)
  machine.input = input
  machine
}

fn Machine.for_input(take program: Program, size: Size, options: Options) -> Machine
    fails InputTooLarge {
  claim if succeeds and spare_zero(old program.code) { result.is_sound() }

  label_count = Count.of(size) else fail InputTooLarge { size }
  memory = program.starting_memory()
  memory_labels = List.filled(memory.size, clean)
  store = LabelStore.new(label_count, options.max_label_entries)

  // Settling visits all the memory, and a total of all the input takes a note for every 500 bytes.
  max_notes = (1 << 14) + memory.size + size / 256
  Machine {
    program,
    memory,
    memory_labels,
    store,
    pending: Pending.new(),
    max_notes,
    include_indexes: options.include_indexes,
  }
}

// Returns a machine that has halted. It keeps the input that it read, so that it can be replayed.
pub fn run(take program: Program, input: [u8], options: Options) -> Machine
    fails InputTooLarge | Fault {
  var machine = Machine.for_input(program, input.size, options)

  // allow(may-not-terminate): the caller's program decides that.
  while not machine.run_on(input, Int.max_value()) {}
  machine.input = copy input[..machine.input_at]
  machine
}

// Runs until the program halts, which may be never. `run_for` has a limit.
pub fn Machine.run(edit self) fails Fault {
  claim @has_written(old self)

  // allow(may-not-terminate): the caller's program decides that.
  while not @run_for(Int.max_value()) {}
}

// Runs at most this many instructions, and returns whether the program has halted. If it hasn't,
// another call carries on from there. An instruction that faults changes no register, memory or
// output, so what was written before it can still be traced.
pub fn Machine.run_for(edit self, steps: Int) -> Bool fails Fault {
  claim @has_written(old self)

  input = @input.take()
  is_halted = @run_on(input, steps) catch fault {
    @input = input
    fail fault
  }

  @input = input
  is_halted
}

fn Machine.run_on(edit self, input: [u8], steps: Int) -> Bool fails Fault {
  claim @has_written(old self)

  // Compiled code doesn't bring the registers up to date when it faults, so it can't be run again.
  if @fault is some(fault) and steps > 0 { fail fault }
  @is_started = true
  @run_in_bursts(input, steps) catch e {
    problem: Problem = match e {
      Problem(mistake) => mistake
      Full(_) => :too_many_label_sets
    }

    fault = Fault { line: @program.lines[@next], problem }
    @fault = fault
    fail fault
  }

  if @is_halted() { (@compiled, @pending) = (none, Pending.new()) }
  @is_halted()
}

fn Machine.is_halted(self) -> Bool { @program.code[@next].opcode == :halt }

fn Machine.run_in_bursts(edit self, input: [u8], steps: Int) fails Problem | Full {
  claim @has_written(old self)

  var left = steps
  while left > 0 and not @is_halted() {
    invariant @has_written(old self)

    if @is_crowded() { @settle_all() }
    var ran = 0
    if left >= ops.max_trace_steps and @can_afford(@compiled?.compiler.work else 0, 0) {
      var compiled = @compiled.take()
        else Box.of(Compiled { compiler: Compiler.new(@program.code, @include_indexes) })
      ran = @run_compiled(edit compiled.value, input, min(left, compiled_burst))
      @compiled = compiled
    }

    if ran == 0 {
      ran = min(left, interpreted_burst)
      @interpret(input, ran)
    }

    (left, @steps_taken) = (left - ran, @steps_taken + ran)
  }
}

// Whether the program has run for long enough to pay for the compiler's work so far, and for its
// start. So compiling never takes much longer than interpreting would have.
fn Machine.can_afford(self, work: Int, steps_since: Int) -> Bool {
  (work + @program.code.size + 256) * @compile_price <= @steps_taken + steps_since
}

// Whether the pending unions take more memory than this input and this program call for.
fn Machine.is_crowded(self) -> Bool {
  @pending.note_count() > @max_notes
    or @pending.deltas.size > min(512 * @max_notes, pending.max_deltas)
}

// Stores the pending unions that the registers and memory still have, and forgets the others.
fn Machine.settle_all(edit self) fails Full {
  spec before = old self

  claim @has_written(before)
  claim if before.is_sound() and succeeds {
    @is_sound() and @keeps_registers(before, -1) and @keeps_memory(before, 0, 0)
  }

  @pending.store_crossings(@lanes, @memory_labels, edit @store)
  for done, edit lanes in @lanes {
    invariant if before.is_sound() {
      @lanes[program.zero] == unlabeled and @keeps_notes(before) and every register in 0..done {
        before.are_stored(before.lanes[register], @lanes[register], @store)
      }
    }

    spec store = @store
    @pending.settle_each(edit lanes, edit @store)
    proof labels.extending_keeps_sets(store, @store)
  }

  spec store = @store
  @pending.settle_each(edit @memory_labels, edit @store)
  proof labels.extending_keeps_sets(store, @store)
  proof labels.extending_keeps_sets(before.store, @store)
  @pending.clear()
}

// Runs this many instructions, or fewer if it halts.
fn Machine.interpret(edit self, input: [u8], steps: Int) fails Problem | Full {
  claim @has_written(old self)
  claim if (old self).is_sound() {
    if succeeds { @is_sound() } else { @knows_output() }
  }

  var at = @next
  for _ in 0..steps {
    at = @step(at, input) else return
    @next = at
  }
}

// Runs the instruction at this position, and returns that of the next one, unless it's a halt.
inline fn Machine.step(edit self, at: Size, input: [u8]) -> Size? fails Problem | Full {
  spec before = old self
  spec ran = before.program.code.get(at) else Instruction { opcode: :halt }
  spec is_right = before.is_sound() and succeeds

  claim @has_written(before)
  claim if is_right { @has_run(before, ran) }
  claim @input_at
    == before.input_at + if ran.opcode == :input and before.input_at < input.size { 1 } else { 0 }

  // Only a write can fill the store. Any other instruction faults just when it should.
  claim if ran.opcode != :output { fails == before.should_fault(ran) }

  // An instruction that faults changes nothing.
  claim if fails {
    @trail.sets() == before.trail.sets()
      and @values == before.values
      and @lanes == before.lanes
      and @output == before.output
      and @memory == before.memory
      and @memory_labels == before.memory_labels
  }

  instruction = @program.code[at]
  target = instruction.target
  source = instruction.source
  left = @values[instruction.base]
  value = @values[source] +% instruction.constant
  match instruction.opcode {
    :move => @set(target, value, @lanes[source])
    :input => if input.get(@input_at) is some(byte) {
      @set(target, byte, [Taint.of_input(1, u32(@input_at + 1)), clean, clean, clean])
      @input_at += 1
    } else {
      return instruction.place
    }
    :output => @write(instruction, value)
    :load8 => @load(instruction, 1)
    :load16 => @load(instruction, 2)
    :load32 => @load(instruction, 4)
    :store8 => @save(instruction, value, 1)
    :store16 => @save(instruction, value, 2)
    :store32 => @save(instruction, value, 4)
    :add => @arithmetic(instruction, left +% value)
    :sub => @arithmetic(instruction, left -% value)
    :mul => @arithmetic(instruction, left *% value)
    :div | :rem if value == 0 => fail Problem.division_by_zero
    :div => @arithmetic(instruction, left / value)
    :rem => @arithmetic(instruction, left % value)
    :bit_and => @combine_masked(instruction, left & value, value, 0)
    :bit_or => @combine_masked(instruction, left | value, value, 0xff)
    :bit_xor => @combine(instruction, left ^ value)
    :shl => @shift(instruction, :left, value)
    :shr => @shift(instruction, :right, value)
    :sar => @shift(instruction, :signed_right, value)
    :jump => return instruction.place
    :jump_eq => if left == value { return instruction.place }
    :jump_ne => if left != value { return instruction.place }
    :jump_lt => if left < value { return instruction.place }
    :jump_le => if left <= value { return instruction.place }
    :jump_gt => if left > value { return instruction.place }
    :jump_ge => if left >= value { return instruction.place }
    :call => {
      @set(target, u32(at + 1), unlabeled)
      return instruction.place
    }
    :jump_back => {
      if left >= @program.code.size { fail Problem.bad_return(left) }
      return left
    }
    :halt => return none
  }

  at + 1
}

inline fn Machine.set(edit self, register: program.Register, value: u32, lanes: Lanes) {
  @values[register] = value

  // Lanes were usually just written one at a time, and reading them as one vector would stall.
  edit kept = @lanes[register]
  (kept[0], kept[1], kept[2], kept[3]) = (lanes[0], lanes[1], lanes[2], lanes[3])
}

inline fn Machine.write(edit self, instruction: Instruction, value: u32) fails Full {
  proved require instruction.opcode == :output
  claim @has_written(old self)
  claim if fails {
    @output == old @output and @trail.sets() == (old self).trail.sets()
  } else if (old self).can_run(instruction) {
    @has_run(old self, instruction)
  }

  @trail.push(@pending.settle(@lanes[instruction.source][0], edit @store))
  @output.push(u8.wrap(value))
  proof labels.extending_keeps_sets(old @store, @store)
}

inline fn Machine.arithmetic(edit self, instruction: Instruction, value: u32) {
  proved require instruction.opcode is :add | :sub | :mul | :div | :rem
  claim if (old self).can_run(instruction) { @has_run(old self, instruction) }

  lanes = @sum_lanes(@lanes[instruction.base], @lanes[instruction.source])
  @set(instruction.target, value, lanes)
}

inline fn Machine.sum_lanes(edit self, left: Lanes, right: Lanes) -> Lanes {
  claim if (old self).can_unite(left, right) {
    @keeps_notes(old self) and @knows_all(result) and every lane in 0..4 {
      every label: Int {
        @has(result[lane], label)
          == ((old self).any_has(left, label) or (old self).any_has(right, label))
      }
    }
  }

  words.arithmetic(left, right, (a, b) => {
    union = @pending.union(a, b, @store)
    prove if (old self).can_unite(left, right) {
      @keeps_notes(old self) and @pending.is_union(a, b, union, @store)
    }

    union
  })
}

inline fn Machine.bytewise(edit self, left: Lanes, right: Lanes) -> Lanes {
  claim if (old self).can_unite(left, right) {
    @keeps_notes(old self) and @knows_all(result) and every lane in 0..4 {
      every label: Int {
        @has(result[lane], label)
          == ((old self).has(left[lane], label) or (old self).has(right[lane], label))
      }
    }
  }

  words.bytewise(left, right, (a, b) => @pending.union(a, b, @store))
}

inline fn Machine.combine(edit self, instruction: Instruction, value: u32) {
  proved require instruction.opcode == :bit_xor
  claim if (old self).can_run(instruction) { @has_run(old self, instruction) }

  lanes = @bytewise(@lanes[instruction.base], @lanes[instruction.source])
  @set(instruction.target, value, lanes)
}

// This is for an `and` or an `or`, where either operand may be the mask.
inline fn Machine.combine_masked(
  edit self,
  instruction: Instruction,
  value: u32,
  right: u32,
  deciding: u8,
) {
  proved require deciding_byte(instruction.opcode) == deciding and right == @value_of(instruction)
  claim if (old self).can_run(instruction) { @has_run(old self, instruction) }

  left_lanes = @lanes[instruction.base]
  right_lanes = @lanes[instruction.source]
  lanes = @bytewise(
    words.masked(left_lanes, right, right_lanes, deciding),
    words.masked(right_lanes, @values[instruction.base], left_lanes, deciding),
  )
  @set(instruction.target, value, lanes)
}

// Only the low five bits of the distance count, so only its low byte is a source.
inline fn Machine.shift(edit self, instruction: Instruction, shift: Shift, right: u32) {
  proved require shift_of(instruction.opcode) == shift and right == @value_of(instruction)
  claim if (old self).can_run(instruction) { @has_run(old self, instruction) }

  distance = right % 32
  of_distance = @lanes[instruction.source][0]
  var lanes = @shifted_lanes(shift, @lanes[instruction.base], distance)
  if of_distance != clean { lanes = @bytewise(lanes, [of_distance; 4]) }
  @set(instruction.target, shift.apply(@values[instruction.base], distance), lanes)
}

inline fn Machine.shifted_lanes(
  edit self,
  shift: Shift,
  lanes: Lanes,
  distance: words.Distance,
) -> Lanes {
  claim if (old self).can_unite(lanes, lanes) {
    @keeps_notes(old self) and @knows_all(result) and every lane in 0..4 {
      every label: Int {
        @has(result[lane], label) == (old self).shifted_has(shift, lanes, distance, lane, label)
      }
    }
  }

  prove @knows(clean) and every label: Int { not @has(clean, label) }
  words.shifted(shift, lanes, distance, clean, (a, b) => {
    prove if (old self).can_unite(lanes, lanes) { (old self).knows(a) and (old self).knows(b) }
    union = @pending.union(a, b, @store)
    prove if (old self).can_unite(lanes, lanes) {
      @keeps_notes(old self) and @knows(union) and every label: Int {
        @has(union, label) == ((old self).has(a, label) or (old self).has(b, label))
      }
    }

    union
  })
}

inline fn Machine.load(edit self, instruction: Instruction, width: Width) fails Problem {
  proved require instruction.opcode.loaded_width() == width
  claim fails == (old self).should_fault(instruction)
  claim if fails {
    identical(self, old self)
  } else if (old self).can_run(instruction) {
    @has_run(old self, instruction)
  }

  address = @address(instruction, width)
  value = words.load(@memory, address, width)
  var lanes = unlabeled
  for lane in 0..width { lanes[lane] = @memory_labels[address + lane] }
  @set(instruction.target, value, @with_index(lanes, instruction, width))
}

inline fn Machine.save(edit self, instruction: Instruction, value: u32, width: Width)
    fails Problem {
  proved require instruction.opcode.stored_width() == width
  claim fails == (old self).should_fault(instruction)
  claim if fails {
    identical(self, old self)
  } else if (old self).can_run(instruction) {
    @has_run(old self, instruction)
  }

  address = @address(instruction, width)
  lanes = @with_index(@lanes[instruction.source], instruction, width)
  words.store(edit @memory, address, width, value)
  for lane in 0..width {
    invariant @memory_labels.size == old @memory_labels.size
      and every other in 0..@memory_labels.size {
        @memory_labels[other]
          == if address <= other < address + lane {
            lanes[other - address]
          } else {
            (old @memory_labels)[other]
          }
      }

    if lanes[lane] != clean { @is_memory_tainted = true }
    @memory_labels[address + lane] = lanes[lane]
  }
}

// Adds the sources of an instruction's address to the bytes that it moves, if they were asked for.
inline fn Machine.with_index(
  edit self,
  lanes: Lanes,
  instruction: Instruction,
  width: Width,
) -> Lanes {
  claim if (old self).can_unite(lanes, old @lanes[instruction.base]) {
    @keeps_notes(old self) and @knows_all(result) and every lane in 0..4 {
      every label: Int {
        @has(result[lane], label)
          == ((old self).has(lanes[lane], label)
            or (lane < width and (old self).index_has(instruction, label)))
      }
    }
  }

  if not @include_indexes { return lanes }
  of_index = words.whole(@lanes[instruction.base], (a, b) => @pending.union(a, b, @store))
  var indexed = lanes
  for lane in 0..width {
    invariant if (old self).can_unite(lanes, old @lanes[instruction.base]) {
      @keeps_notes(old self)
        and @knows_all(indexed)
        and @knows(of_index)
        and (every label: Int {
          @has(of_index, label) == (old self).index_has(instruction, label)
        })
        and every other in 0..4 {
          every label: Int {
            @has(indexed[other], label)
              == ((old self).has(lanes[other], label)
                or (other < lane and (old self).index_has(instruction, label)))
          }
        }
    }

    indexed[lane] = @pending.union(lanes[lane], of_index, @store)
  }

  indexed
}

inline fn Machine.address(self, instruction: Instruction, width: Width) -> Size fails Problem {
  claim fails == (@address_of(instruction) + width > @memory.size)
  claim if succeeds {
    result == @address_of(instruction) and result + width <= @memory.size
  }

  address = @values[instruction.base] +% instruction.place
  words.inside(@memory, address, width) else fail Problem.out_of_bounds(address)
}

// Puts bytes in the memory of a machine that's paused or hasn't started, from this address on. They
// are constants, so they have no sources. It takes no step, and changes nothing if it's refused.
pub fn Machine.patch(edit self, address: Int, bytes: [u8]) fails PatchError {
  spec before = old self
  spec end = address + bytes.size

  claim if address < 0 {
    fails :negative_address
  } else if end > before.memory.size {
    fails :past_memory
  } else if before.is_started and before.is_halted() {
    fails :halted
  } else if before.fault is not none {
    fails :faulted
  } else {
    succeeds
  }

  claim if fails or bytes.is_empty() { identical(self, before) }
  claim @has_written(before)
  claim if succeeds { @has_patched(before, address, bytes) }
  claim if before.is_sound() { @is_sound() }

  if address < 0 { fail :negative_address }
  if address > @memory.size - bytes.size { fail :past_memory }
  if @is_started and @is_halted() { fail :halted }
  if @fault is not none { fail :faulted }
  if bytes.is_empty() { return }

  // Compiled code assumes nothing about the values in memory, so it can be kept.
  @memory[address..address + bytes.size].copy_from(bytes)
  @memory_labels[address..address + bytes.size].fill(clean)
  @patches.push(Patch { after_steps: @steps_taken, address, bytes })
}

// Returns the offsets of the input bytes that fed a byte of the output, in order.
pub inline fn Machine.sources(self, at: Int) -> List<Range> {
  require 0 <= at < @output.size
  claim if @knows_output() { @store.is_listing(@trail.sets()[at], result) }

  if @trail.short_range(at) is some(range) { [range] } else { @store.ranges(@trail.get(at)) }
}

// Visits what `sources` would return. It makes no list, so it's quicker for a pass over all the
// output.
pub inline fn Machine.each_source(self, at: Int, visit: fn(Range)) {
  require 0 <= at < @output.size

  if @trail.short_range(at) is some(range) {
    visit(range)
  } else {
    @store.each_range(@trail.get(at), visit)
  }
}

// Returns the sources of several output bytes together, such as the digits of one number. It edits
// the machine only to remember parts of its answer, which makes later ones quicker.
pub fn Machine.sources_between(edit self, start: Int, end: Int) -> List<Range> {
  require 0 <= start <= end <= @output.size

  // It takes no entry, and the run is left as it was.
  claim @has_written(old self) and @store.has_only_listed((old self).store)
  claim identical(self, Machine { ..old self, store: @store })
  claim labels.are_in_order(result) and every label: Int {
    labels.ranges_have(result, label) == any at in start..end { (old self).output_has(at, label) }
  }

  @store.ranges_of_all(List.filled_by(end - start, at => @trail.get(start + at)))
}

// Returns the output bytes that have a source from start up to end, as ranges that are in order and
// don't touch. It runs the program again, as far as the last byte that was written.
pub fn Machine.reach(self, start: Int, end: Int) -> List<Range> {
  require 0 <= start <= end

  routes.reach(@as_run(), Range { start, end }, @output.size)
}

// Returns how an input byte got to an output byte, or none if it isn't one of that byte's sources.
// It lists at most `each_end` steps from each end, and runs the program again several times.
pub fn Machine.route(self, offset: Int, at: Int, each_end: Int = 50) -> Route? {
  require 0 <= offset, 0 <= at < @output.size, 0 <= each_end

  if offset >= @input.size { return none }
  routes.route(@as_run(), offset, at, each_end)
}

fn Machine.as_run(self) -> Run {
  Run { program: @program, input: @input, include_indexes: @include_indexes, patches: @patches }
}

// Returns the stored set itself, without listing it. Two of this machine's output bytes have the
// same one exactly when they have the same sources.
pub fn Machine.label_set(self, at: Int) -> LabelSet {
  require 0 <= at < @output.size
  claim @trail.sets().get(at) == result

  @trail.get(at)
}

// How many label sets are stored. A set with no gaps needs no entry.
pub fn Machine.label_entry_count(self) -> Size { @store.entry_count() }
