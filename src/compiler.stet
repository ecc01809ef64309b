// Keeps a program's traces, and links them together as the program turns out to need them.
//
// An entry is an instruction, and a shape that the state has there. An exit goes to its
// instruction's latest entry if that assumes nothing that the exit doesn't know. Otherwise there's
// a new one that assumes only what both do. So a loop's entry soon settles on what's true of every
// lap.

import ./engine { Engine }
import ./fusing
import ./liveness { Needs }
import ./ops { Jump, Op }
import ./program { Instruction }
import ./shape { Shape }
import ./term { Term }
import ./tracer { Tracer }

// Starting a trace or a link takes about as long as tracing this many instructions.
const setup_work = 32

// A return tests for this many places in turn, which takes about as long as looking one up.
const max_tested_places = 8

pub data Entry {
  at: Size,
  shape: Shape,
  door: Size,  // The position of a jump to it that counts no steps.
  is_reading: Bool = false,
  first_op: u32? = none,  // None until its trace has been compiled.
}

// The branch is the op that leads to it. The number says which of its trace's exits it is, and is
// none for a return that ends the trace.
type Exit { entry: u32, number: Int?, branch: Size, tested_places: Int = 0 }

// Where a return's other places are: the term that has its place, and the first op for each.
type Places { place: Term, starts: Map<u32, Size> = Map() }

pub type Compiler {
  pub readonly code: List<Op> = [],
  pub readonly entries: List<Entry> = [],
  pub readonly needs: List<Needs>,
  pub readonly work: Int = 0,  // About how many instructions it has traced.
  latest: Map<Size, u32> = Map(),
  exits: List<Exit> = [],
  other_places: Map<u32, Places> = Map(),  // By exit.
  include_indexes: Bool,
}

pub fn Compiler.new(instructions: [Instruction], include_indexes: Bool) -> Compiler {
  Compiler { needs: liveness.needs_of(instructions), include_indexes }
}

// Returns an entry that can be used for a state of this shape.
pub fn Compiler.entry_for(edit self, at: Size, known: Shape) -> u32 {
  var joined = known
  if @latest.get(at) is some(entry) {
    joined = known.join(@entries[entry].shape)
    if joined == @entries[entry].shape { return entry }
  }

  entry = u32(@entries.size)
  @entries.push(Entry { at, shape: joined, door: @code.size })
  @code.push(:arrive(Jump { entry, steps: 0, reads: 0 }))
  @latest[at] = entry
  entry
}

// Makes the `arrive` at this position go straight on from now on, and compiles its trace if need
// be.
pub fn Compiler.open(edit self, position: Size, jump: Jump, instructions: [Instruction]) {
  if @entries[jump.entry].first_op is none { @compile(jump.entry, instructions) }
  @code[position] = @jump_op(jump)
}

fn Compiler.jump_op(self, jump: Jump) -> Op {
  to = @entries[jump.entry].first_op else return :arrive(jump)
  if @entries[jump.entry].is_reading {
    :jump_to_read(Jump { ..jump, to })
  } else {
    :jump(Jump { ..jump, to })
  }
}

fn Compiler.trace(edit self, entry: u32, exit: Int?, instructions: [Instruction]) -> Tracer {
  var tracer = Tracer.new(@entries[entry].at, @entries[entry].shape, @include_indexes)
  tracer.follow(instructions, @needs, exit)
  @work += setup_work + tracer.steps
  tracer
}

fn Compiler.compile(edit self, entry: u32, instructions: [Instruction]) {
  var tracer = @trace(entry, none, instructions)
  var exits = List.filled_by(tracer.exits.size, number => Exit {
    entry,
    number,
    branch: tracer.exits[number],
  })

  // A return's place isn't known until it runs, so it's an exit that's always taken.
  if instructions[tracer.at].opcode == :jump_back and tracer.steps < ops.max_trace_steps {
    exits.push(Exit { entry, number: none, branch: tracer.code.size })
    tracer.code.push(:always(ops.Always {}))
  } else {
    @end_with_jump(edit tracer)
  }

  (@entries[entry].first_op, @entries[entry].is_reading) = (u32(@code.size), tracer.reads > 0)
  @add_code(tracer.code, exits)
}

fn Compiler.end_with_jump(edit self, edit tracer: Tracer) {
  entry = @entry_for(tracer.at, tracer.shape(@needs[tracer.at]))
  tracer.hand_over(@entries[entry].shape)
  tracer.code.push(@jump_op(Jump { entry, steps: tracer.steps, reads: tracer.reads }))
}

// Most exits are never taken, so each is just a placeholder at first.
fn Compiler.add_code(edit self, code: [Op], exits: [Exit]) {
  start = @code.size
  @code.extend(code)
  fusing.fuse(edit @code[start..])
  for exit in exits {
    @code[start + exit.branch].lead_to(u32(@code.size))
    @code.push(:unlinked(u32(@exits.size)))
    @exits.push(Exit { ..exit, branch: start + exit.branch })
  }
}

// A return that leads outside the code.
pub data Lost { at: Size, place: u32 }

// Compiles an exit that the engine has just taken, and returns the position of its first op. A
// return is compiled for the place that it leads to now, with another exit for any other. After a
// few of those, the exit is left unlinked, and its places are looked up here.
pub fn Compiler.link(edit self, id: u32, engine: Engine, instructions: [Instruction]) -> Size
    fails Lost {
  if @other_places.get(id) is some(others)
      and others.starts.get(engine.term(others.place)) is some(start) {
    return start
  }

  exit = @exits[id]
  var tracer = @trace(exit.entry, exit.number, instructions)
  tracer.start_exit()
  if exit.number is not none {
    start = @add_exit(edit tracer, exit)
    @code[exit.branch].lead_to(u32(start))
    return start
  }

  link = instructions[tracer.at].base
  of_place = tracer.term_of(link)
  place = engine.term(of_place)
  if place >= instructions.size { fail Lost { at: tracer.at, place } }
  tracer.return_to(link, place)
  start = @add_exit(edit tracer, exit)
  if exit.tested_places < max_tested_places {
    @code[exit.branch].lead_to(u32(start))
  } else {
    @other_places.get_or_insert(id, Places { place: of_place }).starts[place] = start
  }

  start
}

// Adds the ops of an exit that a tracer has taken, and returns the position of the first.
fn Compiler.add_exit(edit self, edit tracer: Tracer, exit: Exit) -> Size {
  exits = tracer.exits.map(branch => Exit { ..exit, branch, tested_places: exit.tested_places + 1 })
  @end_with_jump(edit tracer)
  start = @code.size
  @add_code(tracer.code, exits)
  start
}
