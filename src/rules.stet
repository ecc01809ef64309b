// The rules for labels, which the interpreter is proved to follow. None of this is ever run.

part of machine

spec fn Machine.has(self, taint: Taint, label: Int) -> Bool { @pending.has(taint, label, @store) }

spec fn Machine.any_has(self, lanes: Lanes, label: Int) -> Bool {
  @has(lanes[0], label) or @has(lanes[1], label) or @has(lanes[2], label) or @has(lanes[3], label)
}

spec fn Machine.memory_has(self, address: Int, label: Int) -> Bool {
  0 <= address < @memory_labels.size and @has(@memory_labels[address], label)
}

spec fn Machine.output_has(self, at: Int, label: Int) -> Bool {
  0 <= at < @trail.sets().size and @store.has(@trail.sets()[at], label)
}

spec fn Machine.index_has(self, instruction: Instruction, label: Int) -> Bool {
  @include_indexes and @any_has(@lanes[instruction.base], label)
}

spec fn Machine.address_of(self, instruction: Instruction) -> Int {
  @values[instruction.base] +% instruction.place
}

spec fn Machine.value_of(self, instruction: Instruction) -> u32 {
  @values[instruction.source] +% instruction.constant
}

spec fn shift_of(opcode: Opcode) -> Shift? {
  match opcode {
    :shl => Shift.left
    :shr => Shift.right
    :sar => Shift.signed_right
    else => none
  }
}

spec fn deciding_byte(opcode: Opcode) -> u8? {
  match opcode {
    :bit_and => 0
    :bit_or => 0xff
    else => none
  }
}

spec fn Machine.should_fault(self, instruction: Instruction) -> Bool {
  width = instruction.opcode.loaded_width() + instruction.opcode.stored_width()
  match instruction.opcode {
    :div | :rem => @value_of(instruction) == 0
    :jump_back => @values[instruction.base] >= @program.code.size
    else => width > 0 and @address_of(instruction) + width > @memory.size
  }
}

// Whether a byte of an instruction's target gets a label. This is the table in README.md.
spec fn Machine.result_has(self, instruction: Instruction, lane: Lane, label: Int) -> Bool {
  (opcode, left, right) = (instruction.opcode, @lanes[instruction.base], @lanes[instruction.source])
  if shift_of(opcode) is some(shift) {
    return @has(right[0], label)
      or @shifted_has(shift, left, @value_of(instruction) % 32, lane, label)
  }

  match opcode {
    :input => lane == 0 and label == @input_at
    :move => @has(right[lane], label)
    :load8 | :load16 | :load32 => lane < opcode.loaded_width()
      and (@memory_has(@address_of(instruction) + lane, label) or @index_has(instruction, label))
    :add | :sub | :mul | :div | :rem => @any_has(left, label) or @any_has(right, label)
    :bit_and | :bit_or | :bit_xor => (@has(left[lane], label) or @has(right[lane], label))
      and not (left[lane] == clean
        and deciding_byte(opcode) == words.byte_of(@values[instruction.base], lane))
      and not (right[lane] == clean
        and deciding_byte(opcode) == words.byte_of(@value_of(instruction), lane))
    else => false
  }
}

spec fn Machine.shifted_has(
  self,
  shift: Shift,
  lanes: Lanes,
  distance: Int,
  lane: Lane,
  label: Int,
) -> Bool {
  (shift.origin(lane, distance / 8) is some(near) and @has(lanes[near], label))
    or (distance % 8 != 0
      and shift.origin(lane, distance / 8 + 1) is some(far)
      and @has(lanes[far], label))
}

// Whether every byte has the labels that the rules give it, after one instruction.
spec fn Machine.has_run(self, before: Machine, instruction: Instruction) -> Bool {
  is_set =
    instruction.has_target() and (instruction.opcode != :input or @input_at != before.input_at)
  (address, width) = (before.address_of(instruction), instruction.opcode.stored_width())
  (source, written) = (before.lanes[instruction.source], before.output.size)
  @is_sound()
    and @keeps_registers(before, if is_set { instruction.target } else { -1 })
    and (if is_set {
      every lane in 0..4 {
        every label: Int {
          @has(@lanes[instruction.target][lane], label)
            == before.result_has(instruction, lane, label)
        }
      }
    })
    and @keeps_memory(before, address, address + width)
    and (every lane in 0..width {
      every label: Int {
        @memory_has(address + lane, label)
          == (before.has(source[lane], label) or before.index_has(instruction, label))
      }
    })
    and if instruction.opcode == :output {
      @output.size == written + 1
        and every label: Int { @output_has(written, label) == before.has(source[0], label) }
    } else {
      @output.size == written
    }
}

spec fn Machine.keeps_registers(self, before: Machine, apart_from: Int) -> Bool {
  every register in 0..register_count {
    register == apart_from or every lane in 0..4 {
      every label: Int {
        @has(@lanes[register][lane], label) == before.has(before.lanes[register][lane], label)
      }
    }
  }
}

// Whether the memory has the labels that it had, apart from start up to end.
spec fn Machine.keeps_memory(self, before: Machine, start: Int, end: Int) -> Bool {
  every address in 0..@memory_labels.size {
    start <= address < end or every label: Int {
      @memory_has(address, label) == before.memory_has(address, label)
    }
  }
}

// Whether these bytes are in memory with no labels, and all that the program can see is otherwise
// as it was.
spec fn Machine.has_patched(self, before: Machine, start: Int, bytes: [u8]) -> Bool {
  end = start + bytes.size
  identical(self, Machine {
    ..before,
    memory: @memory,
    memory_labels: @memory_labels,
    patches: @patches,
  })
    and @memory.size == before.memory.size
    and (every address in 0..@memory.size {
      @memory[address]
        == if start <= address < end { bytes[address - start] } else { before.memory[address] }
    })
    and @keeps_memory(before, start, end)
    and every address in start..end {
      every label: Int { not @memory_has(address, label) }
    }
}

// Whether it still has all that it had written, with the same sets.
spec fn Machine.has_written(self, earlier: Machine) -> Bool {
  earlier.output.is_prefix_of(@output)
    and earlier.trail.sets().is_prefix_of(@trail.sets())
    and @store.extends(earlier.store)
}

spec fn Machine.knows(self, taint: Taint) -> Bool { @pending.knows(taint, @store) }

spec fn Machine.knows_all(self, lanes: Lanes) -> Bool {
  every lane in 0..4 { @knows(lanes[lane]) }
}

// What the interpreter's claims assume. A new machine has it, and the interpreter keeps it, but
// it's only tested that compiled code does.
spec fn Machine.is_sound(self) -> Bool {
  @pending.is_sound(@store)
    and spare_zero(@program.code)
    and @lanes[program.zero] == unlabeled
    and (every register in 0..register_count { @knows_all(@lanes[register]) })
    and (every address in 0..@memory_labels.size { @knows(@memory_labels[address]) })
    and @knows_output()
}

// Whether each output byte has one of the store's sets. This is all that tracing needs, so it still
// holds once a machine has faulted, or has halted and dropped its notes.
spec fn Machine.knows_output(self) -> Bool {
  @trail.sets().size == @output.size
    and every at in 0..@output.size { @store.knows(@trail.sets()[at]) }
}

spec fn Machine.can_run(self, instruction: Instruction) -> Bool {
  @is_sound() and instruction.spares_zero()
}

spec fn Machine.can_unite(self, left: Lanes, right: Lanes) -> Bool {
  @pending.is_sound(@store) and @knows_all(left) and @knows_all(right)
}

spec fn Machine.keeps_notes(self, before: Machine) -> Bool {
  @pending.is_sound(@store) and @pending.keeps(@store, before.pending, before.store)
}

spec fn Machine.are_stored(self, lanes: Lanes, settled: Lanes, store: LabelStore) -> Bool {
  every lane in 0..4 {
    @pending.comes_to(lanes[lane], @store, settled[lane].set(), store)
  }
}

// The rules in SPEC.md follow from those above.

pub proof fn a_copy_has_the_sources_of_its_original(
  before: Machine,
  after: Machine,
  ran: Instruction,
  lane: Lane,
  label: Int,
) {
  spec address = before.address_of(ran) + lane
  spec is_in_target = after.has(after.lanes[ran.target][lane], label)
  spec was_in_source = before.has(before.lanes[ran.source][lane], label)

  require after.has_run(before, ran)

  claim if ran.opcode == :move { is_in_target == was_in_source }
  claim if ran.opcode == :output and lane == 0 {
    after.output_has(before.output.size, label) == was_in_source
  }

  claim if not before.include_indexes and lane < ran.opcode.loaded_width() {
    is_in_target == before.memory_has(address, label)
  }

  claim if not before.include_indexes and lane < ran.opcode.stored_width() {
    after.memory_has(address, label) == was_in_source
  }
}

pub proof fn a_sum_has_the_sources_of_both_operands(
  before: Machine,
  after: Machine,
  ran: Instruction,
  lane: Lane,
  label: Int,
) {
  require after.has_run(before, ran), ran.opcode == :add
  claim after.has(after.lanes[ran.target][lane], label) == any from in 0..4 {
    before.has(before.lanes[ran.base][from], label)
      or before.has(before.lanes[ran.source][from], label)
  }
}

// An operand is a constant when its register is the one that's always 0.
pub proof fn a_constant_clears_all_labels(
  before: Machine,
  after: Machine,
  ran: Instruction,
  lane: Lane,
  label: Int,
) {
  require before.is_sound(), after.has_run(before, ran), ran.source == program.zero
  claim if ran.opcode == :move { not after.has(after.lanes[ran.target][lane], label) }
  claim if ran.opcode == :output { not after.output_has(before.output.size, label) }
  claim if lane < ran.opcode.stored_width()
      and (ran.base == program.zero or not before.include_indexes) {
    not after.memory_has(before.address_of(ran) + lane, label)
  }
}

pub proof fn equal_sources_share_one_set(machine: Machine, a: Size, b: Size) {
  require machine.knows_output(), a < machine.output.size, b < machine.output.size
  claim (machine.trail.sets()[a] == machine.trail.sets()[b])
    == every label: Int { machine.output_has(a, label) == machine.output_has(b, label) }

  labels.equal_sets_are_one(machine.store, machine.trail.sets()[a], machine.trail.sets()[b])
}

// Whatever a machine does later, even if it faults or its store fills, a byte keeps its sources.
pub proof fn sources_never_change(earlier: Machine, later: Machine, at: Size, label: Int) {
  require later.has_written(earlier), earlier.knows_output(), at < earlier.output.size
  claim later.output_has(at, label) == earlier.output_has(at, label)
}

// Whether a byte's tag says if it has labels, and if one of them is among these offsets.
spec fn Machine.is_tagged(self, taint: Taint, tag: Tag, offsets: Range) -> Bool {
  tag.is_labeled() == (taint != clean)
    and tag.is_labeled() == (any label: Int { @has(taint, label) })
    and tag.is_followed() == any label in offsets.start..offsets.end { @has(taint, label) }
}

// Whether a replay has come to the same point as this machine, with the right tags.
spec fn Machine.is_mirrored(self, again: Replay) -> Bool {
  (again.values, again.input_at, again.run.include_indexes)
      == (@values, @input_at, @include_indexes)
    and again.memory_tags.size == @memory_labels.size == @memory.size
    and (every register in 0..register_count {
      every lane in 0..4 {
        @is_tagged(@lanes[register][lane], again.tags[register][lane], again.offsets)
      }
    })
    and every address in 0..@memory_labels.size {
      @is_tagged(@memory_labels[address], again.memory_tags[address], again.offsets)
    }
}

// Whether the rules give a label to a byte that an instruction sets, stores or writes.
spec fn Machine.hands_on(self, instruction: Instruction, lane: Lane, label: Int) -> Bool {
  is_in_source = @has(@lanes[instruction.source][lane], label)
  match instruction.opcode {
    :output => lane == 0 and is_in_source
    :store8 | :store16 | :store32 =>
      lane < instruction.opcode.stored_width() and (is_in_source or @index_has(instruction, label))
    else => @result_has(instruction, lane, label)
  }
}

// A replay follows a label into just the bytes that the rules give it to.
pub proof fn a_replay_follows_the_rules(
  machine: Machine,
  again: Replay,
  ran: Instruction,
  payloads: replay.Payloads,
  lane: Lane,
) {
  require machine.is_mirrored(again), not machine.should_fault(ran)

  claim again.incoming(ran, payloads)[lane].is_followed()
      == any label in again.offsets.start..again.offsets.end {
        machine.hands_on(ran, lane, label)
      } by {
    cases ran.opcode
  }

  claim again.incoming(ran, payloads)[lane].is_labeled()
      == any label: Int { machine.hands_on(ran, lane, label) } by {
    cases ran.opcode
  }

  address = machine.address_of(ran) + lane
  prove if ran.opcode == :input and lane == 0 { machine.hands_on(ran, lane, machine.input_at) }
  prove if address < machine.memory_labels.size {
    machine.is_tagged(machine.memory_labels[address], again.memory_tags[address], again.offsets)
  }

  prove every from in 0..4 {
    machine.is_tagged(machine.lanes[ran.base][from], again.tags[ran.base][from], again.offsets)
      and machine.is_tagged(
        machine.lanes[ran.source][from],
        again.tags[ran.source][from],
        again.offsets,
      )
  }
}
