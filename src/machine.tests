import random { Rng }
import ./assembler { assemble }
import ./testing/generators { random_code, random_input, random_loop, random_patch, random_program }
import ./testing/offsets { offsets_in, ranges_of }
import ./testing/outcomes { run_both }
import ./testing/plain_machine { PlainMachine }

const real_programs = embed "../test/programs/"

// Values for a machine's `compile_price`, beside the usual one. At the first it compiles as soon as
// it starts, at the second after a few hundred steps, and at the third not in any test.
const compile_always = 0
const compile_early = 1
const compile_never = 1 << 40

// These let tests/costs.tests see, on a small input, what a machine does on a large one.
pub fn compile_at_once(edit machine: Machine) { machine.compile_price = compile_always }
pub fn limit_notes(edit machine: Machine, max_notes: Int) { machine.max_notes = max_notes }

// Runs both machines, pausing them at the same random places, and expects them to agree at each.
fn expect_as_plain(text: Str, input: List<u8>, steps: Int, edit rng: Rng) {
  include_indexes = rng.chance(0.7)
  var fast = Machine.new(assemble(text), input, Options { include_indexes })
  if rng.chance(0.3) { fast.max_notes = rng.below(5) }
  fast.compile_price = if rng.chance(0.6) {
    compile_always
  } else {
    [compile_early, compile_price][rng.below(2)]
  }

  var slow = PlainMachine.new(assemble(text), input, include_indexes), left = steps
  while left > 0 {
    count = rng.below(min(left, if rng.chance(0.5) { 10 } else { 1000 }) + 1)
    left -= count
    _ = run_both(edit fast, edit slow, count)
    expect fast.output.size == slow.output.size
  }

  expect_plain_output(fast, slow)
}

// Expects each byte that a machine has written to be the plain one's, with the same sources, and
// equal sources to have one set.
fn expect_plain_output(fast: Machine, slow: PlainMachine) {
  var sets = Map<List<Range>, LabelSet>()
  for at, byte in fast.output {
    sources = slow.sources(at)
    expect byte == slow.output[at].value and fast.sources(at) == sources
    var visited = List<Range>()
    fast.each_source(at, range => visited.push(range))
    expect visited == sources
    expect sets.get_or_insert(sources, fast.label_set(at)) == fast.label_set(at)
  }

  ids = sets.values()
  for at, id in ids { expect not ids[..at].has(id) }
}

test "programs with loops, calls and faults run as on the plain machine" (seed: u32) {
  var rng = random.new(seed)
  text = random_program(edit rng)
  expect_as_plain(text, random_input(edit rng, rng.below(100)), 600, edit rng)
}

test "loops that write every byte at the end run as on the plain machine" (seed: u32) {
  var rng = random.new(seed)
  for _ in 0..4 {
    text = random_loop(edit rng)
    expect_compiled_as_plain(text, random_input(edit rng, 33 + rng.below(30)))
    expect_as_plain(text, random_input(edit rng, 60), 1500, edit rng)
  }
}

test "patched programs run as on the plain machine, interpreted or compiled" (seed: u32) {
  var rng = random.new(seed)
  code = random_code(edit rng)
  (input, include_indexes) = (random_input(edit rng, 40 + rng.below(100)), rng.chance(0.7))
  var fast = Machine.new(code, input, Options { include_indexes })
  var slow = PlainMachine.new(code, input, include_indexes), taken = 0
  fast.compile_price = [compile_always, compile_always, compile_price][rng.below(3)]
  if rng.chance(0.3) { fast.max_notes = rng.below(5) }
  for _ in 0..10 {
    for _ in 0..rng.below(3) {
      (address, bytes) = random_patch(edit rng, code.memory_size())
      fast.patch(address, bytes)
      slow.patch(address, bytes)
      expect fast.patch(code.memory_size() - bytes.size, bytes + [1]) fails :past_memory
    }

    // A replay makes each patch after this many steps.
    expect fast.steps_taken == taken
    count = rng.below(if rng.chance(0.3) { 10 } else { 400 })
    taken += count
    match run_both(edit fast, edit slow, count) {
      :paused => continue
      :halted => expect fast.patch(0, [1]) fails :halted
      :faulted(_) => expect fast.patch(0, [1]) fails :faulted
    }

    break
  }

  expect fast.output.size == slow.output.size
  expect_plain_output(fast, slow)
}

test "real programs run as on the plain machine" {
  (_, text) = real_programs[each(0..real_programs.size)]
  var rng = random.new(1)
  lines = List.filled_by(
    each(0, 1, 20),
    n => "{Char(u8('a' + n % 3))},bolt {n},{rng.below(1 << (n % 14))}\n",
  )
  expect_as_plain(text.utf8_lossy(), copy lines.join("").bytes, 20_000, edit rng)
  expect_compiled_as_plain(text.utf8_lossy(), copy lines.join("").bytes)
}

// Expects one long run of compiled code to end as the plain machine's does.
fn expect_compiled_as_plain(text: Str, input: List<u8>) {
  var fast = Machine.new(assemble(text), input, Options { include_indexes: true })
  var slow = PlainMachine.new(assemble(text), input, true)
  fast.compile_price = compile_always
  for _ in 0..2 { _ = run_both(edit fast, edit slow, 3000) }
  expect fast.output == slow.output.map(byte => u8(byte.value))
  for at in 0..fast.output.size { expect fast.sources(at) == slow.sources(at) }
}

// A run that has a limit on its notes, and is paused so that it often finds itself over that.
data CrowdedRun {
  code: Program,
  input: List<u8>,
  max_notes: Int,
  compile_price: Int,
  pauses: List<Int>,  // How many steps it takes before each.
}

// Returns the machine as it was left, whether or not it faulted.
fn CrowdedRun.with_limit(self, max_label_entries: Count) -> Machine {
  options = Options { include_indexes: true, max_label_entries }
  var machine = Machine.new(@code, @input, options)
  (machine.max_notes, machine.compile_price) = (@max_notes, @compile_price)
  for steps in @pauses {
    _ = machine.run_for(steps) catch _ { break }
  }

  machine
}

// Lets the store fill at some of its entries, or at each if there are few. Returns how often it did
// so while the notes were being stored, and not at a write.
fn CrowdedRun.expect_traceable_when_full(self) -> Int {
  // Each line that the plain machine comes to, with how much it has written by then.
  var slow = PlainMachine.new(@code, @input, true), visits = Set<(Int, Int)>()
  for _ in 0..@pauses.sum() {
    visits.add((@code.lines[slow.next], slow.output.size))
    if (slow.run_for(1) catch _ { true }) { break }
  }

  unlimited = @with_limit(labels.max_sets)
  needed = unlimited.label_entry_count()
  just_enough = @with_limit(Count(needed))
  expect just_enough.fault == unlimited.fault and just_enough.output.size == slow.output.size
  expect_plain_output(just_enough, slow)

  var while_storing = 0
  for limit in List.filled_by(min(needed, 20), at => at * needed / min(needed, 20)) {
    var full = @with_limit(Count(limit))
    (fault, written) = (full.fault else panic("it needed more entries"), full.output.size)
    expect fault.problem == :too_many_label_sets and visits.has((fault.line, written))
    expect full.run_for(1000) fails Fault { line: fault.line, problem: :too_many_label_sets }
    expect full.output.size == written and full.label_entry_count() == limit
    if @code.code[full.next].opcode != :output { while_storing += 1 }

    all = slow.output[..written].flat_map(byte => byte.sources.keys())
    expect full.sources_between(0, written) == ranges_of(Set.of(all))
    expect_plain_output(full, slow)
  }

  while_storing
}

test "what a random program wrote before the store filled can still be traced" (seed: u32) {
  var rng = random.new(seed)
  crowded = CrowdedRun {
    code: assemble(random_program(edit rng)),
    input: random_input(edit rng, rng.below(100)),
    max_notes: [0, 0, 3, 1000][rng.below(4)],
    compile_price: [compile_always, compile_price][rng.below(2)],
    pauses: List.filled_by(6, _ => rng.below([10, 300][rng.below(2)])),
  }

  _ = crowded.expect_traceable_when_full()
}

test "the store may fill while totals of many leaves are being stored" {
  totals = """
    space totals 16
    next: read r0, end
          and r1, r0, 12
          load32 r2, [totals + r1]
          add r2, r2, r0
          store32 [totals + r1], r2
          jump_gt r0, 9, next
          load32 r3, [totals + 4]
          add r3, r3, r2
          write r3
          jump next
    end:
    """

  var rng = random.new(1)
  crowded = CrowdedRun {
    code: assemble(totals),
    input: rng.bytes(600),
    max_notes: 0,
    compile_price: each(compile_always, compile_never),
    pauses: List.filled(10, 400),
  }

  expect 0 < crowded.expect_traceable_when_full() < 20
}

// Asks every kind of question about some of the output.
fn Machine.ask_at_random(edit self, edit rng: Rng) {
  start = rng.below(@output.size + 1)
  end = start + rng.below(@output.size - start + 1)
  var together = List<Range>()
  for at in start..end { together.append(@sources(at)) }
  expect @sources_between(start, end) == ranges_of(offsets_in(together))
  if start == end { return }
  @each_source(start, _ => {})
  _ = (@label_set(start), @reach(0, rng.below(9)), @route(rng.below(9), start))
}

// Expects a caller to see no difference between two machines.
fn expect_alike(asked: Machine, unasked: Machine) {
  expect asked.output == unasked.output
  expect asked.label_entry_count() == unasked.label_entry_count()
  for at in 0..asked.output.size {
    expect asked.label_set(at) == unasked.label_set(at) and asked.sources(at) == unasked.sources(at)
  }
}

test "asking changes nothing, and running on doesn't change a route" (seed: u32) {
  var rng = random.new(seed), answers = List<(Int, Int, Route?)>()
  options = Options {
    include_indexes: each(false, true),
    max_label_entries: Count(rng.below(1 << rng.below(9))),
  }

  var asked = Machine.new(random_code(edit rng), random_input(edit rng, rng.below(300)), options)
  asked.compile_price = [compile_always, compile_price][rng.below(2)]
  var unasked = copy asked
  for _ in 0..8 {
    _ = run_both(edit asked, edit unasked, rng.below([10, 500][rng.below(2)]))
    for (offset, at, answer) in answers { expect asked.route(offset, at) == answer }
    asked.ask_at_random(edit rng)
    if not asked.output.is_empty() {
      at = rng.below(asked.output.size)
      offset = asked.sources(at).first()?.start else 0
      answers.push((offset, at, asked.route(offset, at)))
      _ = asked.reach(0, offset + 1)
    }

    expect_alike(asked, unasked)
  }
}

test "unions that are never written don't pile up" {
  churner = """
    space cells 400
    fill:  read r0, pairs   store8 [cells + r1], r0   add r1, r1, 1   jump fill
    pairs: add r2, r2, 1   rem r3, r2, 397   rem r4, r2, 389
           load8 r3, [cells + r3]   load8 r4, [cells + r4]   add r5, r3, r4   jump pairs
    """

  var machine = Machine.new(assemble(churner), List.filled(400, 1))
  (price, burst) = each((compile_always, compiled_burst), (compile_never, interpreted_burst))
  (machine.max_notes, machine.compile_price) = (100, price)
  expect not machine.run_for(3 * compiled_burst)

  // A lap of seven instructions makes one note, and only r5 has a set to store after each burst.
  expect machine.pending.note_count() <= burst / 7 + 101
  expect machine.label_entry_count() <= 3 * compiled_burst / burst + 1
}

test "the notes' deltas don't pile up, even in few notes" {
  var machine = Machine.new(assemble("halt"), [])
  machine.max_notes = 10
  machine.pending.deltas.grow_to(512 * 10 + each(0, 1), 0)
  expect machine.is_crowded() == (machine.pending.deltas.size > 512 * 10)
}
