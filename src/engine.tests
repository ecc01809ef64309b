import ./ops { AddInput, Chained, Write, clean_slot }

fn Engine.run_on(edit self, code: [Op], input: [u8], edit unions: Pending) {
  var memory: List<u8> = [7, 8], taints = List.filled(2, clean)
  @run(code, input, edit memory, edit taints, edit unions.deltas)
}

// The taint of the window's first byte.
const first_byte = InWindow { range: LabelSet.of_range(1, 1) }

test "a loop stops when its steps, its input or its room for output run low" {
  code: List<Op> = [
    :jump_to_read(Jump { entry: 0, steps: 0, reads: 0, to: 1 }),
    :set(Chained { target: 50, right: Term { slot: window_slot, offset: 1 } }),
    :write_input(ops.WriteInput { value: Sum { slot: 50 }, input: first_byte }),
    :jump_to_read(Jump { entry: 0, steps: 4, reads: 1, to: 1 }),
  ]

  (steps, size, passes) = each((136, 99, 3), (999, 20, 5), (9999, 9999, output_batch + 1))
  var engine = Engine { steps }, unions = Pending.new()
  engine.run_on(code, List.filled_by(size, at => u8.wrap(at)), edit unions)
  expect (engine.next, engine.written, engine.input_at) == (3, passes, passes)
  expect engine.bytes[2] == 3 and engine.sets[2] == LabelSet.of_range(1, 3)
}

test "it stops at a union that needs a note, at a write of one, and outside the memory" {
  code: List<Op> = [
    :add_input(AddInput { target: 70, left: 0, input: first_byte }),
    :write(Write { taint: 70, value: Sum { slot: 0 }, at: 0 }),
    :load8(Load { target: 50, address: term.constant(1), at: 0 }),
    :load16(Load { target: 50, address: term.constant(1), at: 0 }),
  ]

  var engine = Engine { input_at: 5 }, unions = Pending.new()
  engine.taints[0] = Taint.of_input(1, 1)
  engine.run_on(code, [], edit unions)
  expect engine.next == 0 and engine.finish(code[0], [], [], edit unions, LabelStore.new(0))
  engine.run_on(code, [], edit unions)
  expect engine.next == 1 and engine.written == 0
  engine.taints[70] = engine.taints[clean_slot]
  engine.run_on(code, [], edit unions)
  expect (engine.next, engine.written, engine.last) == (3, 1, 8)
  expect not engine.finish(code[3], [], [], edit unions, LabelStore.new(0))
}
