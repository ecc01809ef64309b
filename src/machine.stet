// Runs a program, and keeps a set of labels beside each byte that it holds.

import ../labels { LabelSet, LabelStore, Range, empty }
import ./program { Instruction, Program }
import ./words { Lanes, unlabeled }

const register_count = program.zero + 1

pub data InputTooLarge { size: Int }

InputTooLarge is Shown {
  fn text(self) -> Text {
    "an input of {@size} bytes has offsets that don't fit in 32 bits"
  }
}

pub type Machine {
  program: Program,
  input: List<u8>,
  input_at: Size = 0,
  next: Size = 0,  // The position of the next instruction.
  values: [u32; register_count] = [0; register_count],
  lanes: [Lanes; register_count] = [unlabeled; register_count],
  pub readonly output: List<u8> = [],
  output_labels: List<LabelSet> = [],
  store: LabelStore,
}

// Each input byte is labeled with its offset. The registers start at zero, with no labels.
pub fn Machine.new(take program: Program, take input: List<u8>) -> Machine fails InputTooLarge {
  label_count = labels.Count.of(input.size) else fail InputTooLarge { size: input.size }
  Machine { program, input, store: LabelStore.new(label_count) }
}

// Runs until the program halts, which may be never. `run_for` has a limit.
pub fn Machine.run(edit self) {
  // allow(may-not-terminate): the caller's program decides that.
  while not @run_for(Int.max_value()) {}
}

// Runs at most this many instructions, and returns whether the program has halted. If it hasn't,
// another call carries on from there.
pub fn Machine.run_for(edit self, steps: Int) -> Bool {
  var at = @next
  for _ in 0..steps {
    instruction = @program.code[at]
    target = instruction.target
    source = instruction.source
    value = @values[source] +% instruction.constant
    at += 1
    match instruction.opcode {
      :move => @set(target, value, @lanes[source])
      :input => if @input.get(@input_at) is some(byte) {
        @set(target, byte, [@store.single(@input_at), empty, empty, empty])
        @input_at += 1
      } else {
        at = instruction.place
      }
      :output => {
        @output.push(u8.wrap(value))
        @output_labels.push(@lanes[source][0])
      }
      :jump => at = instruction.place
      :halt => return true
    }

    @next = at
  }

  @program.code[at].opcode == :halt
}

inline fn Machine.set(edit self, register: program.Register, value: u32, lanes: Lanes) {
  @values[register] = value
  @lanes[register] = lanes
}

// Returns the offsets of the input bytes that fed a byte of the output, in order.
pub fn Machine.sources(self, at: Int) -> List<Range> {
  require 0 <= at < @output.size

  @store.ranges(@output_labels[at])
}
