import random { Rng }
import ../labels { LabelSet, LabelStore }
import ./assembler { assemble }
import ./engine { Engine }
import ./liveness
import ./ops { InWindow, Sum }
import ./pending { Pending }
import ./shape { Held, Shape }
import ./taint { Taint, clean }
import ./term { Slot, Term }
import ./tracer { Tracer }

// Names the first op of a program, where r1 starts with any value and one taint.
fn first_op(text: Str, is_memory_tainted: Bool) -> Text {
  instructions = assemble("read r0, end  {text}  end:").code
  var start = Shape { is_memory_tainted }
  start.registers[1] = Held { is_constant: false, bits: 0xff, layout: [0; 4] }
  var tracer = Tracer.new(0, start, true)
  tracer.follow(instructions, liveness.needs_of(instructions))
  fuse(edit tracer.code)
  "{tracer.code[0]}".cut('(').0
}

test first_op {
  "load8 r0, [r0]  write r0", false                            => "write_from_table"
  "load8 r0, [r0]  add r0, r0, 1  write r0", false             => "load8"
  "load8 r0, [3]  write r0", true                              => "write_from_memory"
  "load8 r0, [r1]  write r0", true                             => "load8_indexed"
  "write r0  jump_eq r0, 7, end", false                        => "write_and_test"
  "write r0  jump_eq r1, 7, end", false                        => "write_input"
  "load32 r2, [r0]  add r2, r2, 1  store32 [r0], r2", true     => "count"
  "load32 r2, [r0]  add r2, r2, 1  store32 [r0 + 4], r2", true => "load32_tainted"
}

// Two or three ops that may be joined, with so few slots that each condition both holds and fails.
fn random_ops(edit rng: Rng) -> List<Op> {
  taints = List.filled_by(4, _ => Slot(70 + rng.below(2)))
  addresses = List.filled_by(2, _ => Term { slot: 1, offset: u32(rng.below(4) / 3 * 4) })
  load = ops.Load { target: 50, taint: taints[0], address: addresses[0], at: 0 }
  value = Sum { slot: Slot(50 + rng.below(4) / 3), offset: u32(rng.below(4) / 3) }
  input = InWindow { range: LabelSet.of_range(i32(1 + rng.below(4) / 3), 3) }
  write_input: Op = :write_input(ops.WriteInput { value, input })
  match rng.below(8) {
    0 => [if rng.chance(0.5) { :load8(load) } else { :then_load8(load) }, write_input]
    1 => [:load8_tainted(load), :write(ops.Write { taint: taints[1], value, at: 0 })]
    2 => [:load8_tainted(load), :union(ops.Union { target: 72, left: taints[1], right: taints[2] })]
    3 => {
      tested = Sum { slot: Slot(50 + rng.below(2)), offset: u32(rng.below(3)) }
      [write_input, :if_within(ops.Within { value: tested, limit: u32(rng.below(4)), to: 3 })]
    }
    else => [
      :load32_tainted(load),
      :add_input(ops.AddInput { target: taints[1], left: taints[2], input }),
      :store32_tainted(ops.Store { taint: taints[3], address: addresses[1], value, at: 0 }),
    ]
  }
}

fn no_sets() -> LabelStore { LabelStore.new(0) }

data State { engine: Engine, memory: List<u8>, taints: List<Taint>, unions: Pending }

// Its taints are clean, ranges, and totals whose notes have room for more.
fn random_state(edit rng: Rng) -> State {
  var unions = Pending.new(), choices: List<Taint> = [clean, Taint.of_input(1, 1)]
  for first in [u32(3), 4] {
    var total = clean
    for half in 0..3 {
      total = unions.union(total, Taint.of_input(1, first + u32(2 * half)), no_sets())
    }

    choices.push(total)
  }

  var engine = Engine { input_at: [5, 9, 0x8004, 0x8005, 0x8006][rng.below(5)] }
  for slot in [50, 51] { engine.values[slot] = u32(rng.below(4)) }
  for slot in 70..73 { engine.taints[slot] = choices[rng.below(4)] }
  engine.values[1] = u32([0, 0, 2, 4, 8][rng.below(5)])
  engine.last = engine.values[1]
  taints = List.filled(4, choices[rng.below(4)]) + List.filled(4, choices[rng.below(4)])
  State { engine, memory: rng.bytes(8), taints, unions }
}

fn State.after(self, code: [Op]) -> State {
  var state = self
  loop {
    state.engine.run(code, [], edit state.memory, edit state.taints, edit state.unions.deltas)
    op = code[state.engine.next]
    is_finished = state.engine.finish(op, state.memory, state.taints, edit state.unions, no_sets())
    if not is_finished { return state }
  }
}

test "joining ops doesn't change what they do" (seed: u32) {
  var rng = random.new(seed)
  for _ in 0..50 {
    code = random_ops(edit rng) + [:unlinked(0), :unlinked(1)]
    var joined = copy code
    fuse(edit joined)
    state = random_state(edit rng)
    expect state.after(joined) == state.after(code)
  }
}
