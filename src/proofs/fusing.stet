// Proves that a joined op does what the ops that it stands for do. None of this is ever run.

part of fusing

// All that an op may change.
pub data Running {
  engine: Engine,
  next: Size,
  last: u32,
  written: Size,
  memory: List<u8>,
  taints: List<Taint>,
  deltas: List<u16>,
}

fn Running.step(edit self, op: Op) -> Bool {
  @engine.step(
    op,
    edit @next,
    edit @last,
    edit @written,
    [],
    edit @memory,
    edit @taints,
    edit @deltas,
  )
}

// What joining takes for granted of the tracer and the notes, which is only tested.
spec fn Running.suits(self, first: Op) -> Bool {
  match first {
    :then_load8(load) => @last == @engine.values[load.address.slot]
    :load32_tainted(load) => load.address.slot != load.target and pending.starts_with_walls(@deltas)
    else => true
  }
}

// Runs a joined op, and then as many of the plain ones as that has moved past.
pub fn joining_changes_nothing(code: [Op], start: Running) -> Bool {
  claim if code.size > 0 and start.suits(code[0]) { result }

  joined = fused(code) else return true
  var fast = copy start, slow = copy start
  if fast.step(joined) != slow.step(code[0]) { return false }
  if fast.next > start.next + 1 and not slow.step(code[1]) { return false }
  if fast.next > start.next + 2 and not slow.step(code[2]) { return false }
  fast == slow
}
