// Runs a machine by compiled code, which is several times as fast as interpreting it.

part of machine

type Compiled { compiler: Compiler, engine: Engine = Engine {} }

// Runs at most this many instructions, and returns how many it ran. It stops early wherever the
// interpreter has to take over, such as near the end of the input, and so may run none.
fn Machine.run_compiled(edit self, edit compiled: Compiled, input: [u8], steps: Int) -> Int
    fails Problem | Full {
  claim @has_written(old self)

  edit compiler = compiled.compiler
  edit engine = compiled.engine
  entry = compiler.entry_for(@next, @shape(compiler.needs[@next]))
  engine.values[..named_register_count].copy_from(@values[..named_register_count])
  for register in 0..named_register_count {
    first = Int(ops.lane_slot(register, 0))
    engine.taints[first..first + 4].copy_from(@lanes[register])
  }

  (engine.next, engine.input_at, engine.steps) = (compiler.entries[entry].door, @input_at, steps)

  // allow(may-not-terminate): each trace uses up steps.
  loop {
    invariant @has_written(old self)

    engine.run(compiler.code, input, edit @memory, edit @memory_labels, edit @pending.deltas)
    op = compiler.code[engine.next]
    if engine.finish(op, @memory, @memory_labels, edit @pending, @store) { continue }

    @take_output(edit engine)
    match op {
      :jump(jump) | :jump_to_read(jump) | :arrive(jump) => {
        if op is :arrive(_) and @may_compile(compiler, jump.entry, steps - engine.steps) {
          compiler.open(engine.next, jump, @program.code)
        } else if op is :arrive(_)
            or engine.steps < ops.max_trace_steps
            or (op is :jump_to_read(_) and engine.input_at > input.size - ops.window_size) {
          @leave(engine, compiler.entries[jump.entry])
          return steps - engine.steps
        }

        engine.next = compiler.entries[jump.entry].door
      }
      :unlinked(exit) => engine.next = compiler.link(exit, engine, @program.code) catch lost {
        @next = lost.at
        fail Problem.bad_return(lost.place)
      }
      :write(write) => {
        @next = write.at
        set = @pending.settle(engine.taints[write.taint], edit @store)
        @output.push(u8.wrap(engine.sum(write.value)))
        @trail.push(set)
        engine.next += 1
      }
      else => {
        (at, problem) = fault_of(op.unfused(), engine)
        @next = at
        fail problem
      }
    }
  }
}

fn Machine.may_compile(self, compiler: Compiler, entry: u32, steps_since: Int) -> Bool {
  is_halt = @program.code[compiler.entries[entry].at].opcode == :halt
  not is_halt and @can_afford(compiler.work, steps_since)
}

// Returns the instruction that an op couldn't run for, and why.
fn fault_of(op: Op, engine: Engine) -> (Size, Problem) {
  match op {
    :div(division) | :rem(division) => (division.at, :division_by_zero)
    :load8(load)
      | :load16(load)
      | :load32(load)
      | :load8_tainted(load)
      | :load32_tainted(load)
      | :then_load8(load)
      | :then_load32(load) => (load.at, :out_of_bounds(engine.term(load.address)))
    :store8(store)
      | :store16(store)
      | :store32(store)
      | :store8_tainted(store)
      | :store16_tainted(store)
      | :store32_tainted(store) => (store.at, :out_of_bounds(engine.term(store.address)))
    else => panic("the engine can finish any other op")
  }
}

fn Machine.take_output(edit self, edit engine: Engine) {
  @output.extend(engine.bytes[..engine.written])
  @trail.extend(engine.sets[..engine.written])
  engine.written = 0
}

// Everything is known of the state that the machine is in now.
fn Machine.shape(self, needs: Needs) -> Shape {
  var known = Shape { is_memory_tainted: @is_memory_tainted }
  for register in 0..named_register_count {
    if not needs.has(program.Register(register)) { continue }
    known.registers[register] = Held {
      bits: @values[register],
      layout: shape.layout_of(@lanes[register], clean),
    }
  }

  known
}

// Takes back the state of an engine that has stopped at an entry.
fn Machine.leave(edit self, engine: Engine, entry: Entry) {
  (@next, @input_at, @is_memory_tainted) =
    (entry.at, engine.input_at, entry.shape.is_memory_tainted)
  for register, held in entry.shape.registers {
    @values[register] = if held.is_constant { held.bits } else { engine.values[register] }
    for lane, holder in held.layout {
      @lanes[register][lane] = if holder == shape.no_lane {
        clean
      } else {
        engine.taints[ops.lane_slot(register, holder)]
      }
    }
  }
}
