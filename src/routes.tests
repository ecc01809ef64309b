import random { Rng }
import ../labels
import ./assembler { assemble }
import ./machine { Machine, Options }
import ./program { Program }
import ./replay { Patch }
import ./testing/generators { random_code, random_input, random_patch }
import ./testing/offsets { ranges_of }
import ./testing/route_model { RouteModel }

fn has_source_in(machine: Machine, at: Int, start: Int, end: Int) -> Bool {
  machine.sources(at).any(range => max(range.start, start) < min(range.end, end))
}

// Some of these run long enough to be compiled, and some fault or fill their store.
test "a range reaches just the bytes that have a source in it" (seed: u32) {
  var rng = random.new(seed)
  input = random_input(edit rng, rng.below(if rng.chance(0.2) { 2000 } else { 100 }))
  var options = Options { include_indexes: rng.chance(0.7) }
  if rng.chance(0.2) { options.max_label_entries = rng.below(5) }
  var machine = Machine.new(random_code(edit rng), input, options)
  for _ in 0..3 {
    _ = machine.run_for(rng.below(10 * input.size + 1)) catch _ { false }
    start = rng.below(input.size + 2)
    end = start + rng.below(if rng.chance(0.7) { 3 } else { 50 })
    var expected = Set<Int>()
    for at in 0..machine.output.size {
      if has_source_in(machine, at, start, end) { expected.add(at) }
    }

    expect machine.reach(start, end) == ranges_of(expected)
  }
}

// Takes this many steps, with that many patches on the way. Returns those that weren't refused.
fn run_patched(
  edit machine: Machine,
  memory_size: Size,
  steps: Int,
  count: Size,
  edit rng: Rng,
) -> List<Patch> {
  var patches = List<Patch>(), taken = 0
  for after_steps in List.filled_by(count, _ => rng.below(steps + 1)).sorted() {
    _ = machine.run_for(after_steps - taken) catch _ { false }
    taken = after_steps
    (address, bytes) = random_patch(edit rng, memory_size)
    machine.patch(address, bytes) catch :halted | :faulted { break }
    patches.push(Patch { after_steps, address, bytes })
  }

  _ = machine.run_for(steps - taken) catch _ { false }
  patches
}

// The runs between patches are long enough to be compiled, and a replay has to stop at each pause.
test "after patches, a range still reaches just the bytes that have a source in it" (seed: u32) {
  var rng = random.new(seed)
  (code, input) = (random_code(edit rng), random_input(edit rng, 3000))
  var machine = Machine.new(code, input, Options { include_indexes: rng.chance(0.7) })
  _ = run_patched(edit machine, code.memory_size(), 25_000, 1 + rng.below(60), edit rng)

  var labeled = Set<Int>()
  for at in 0..machine.output.size {
    if machine.label_set(at) != labels.empty { labeled.add(at) }
  }

  expect machine.reach(0, input.size) == ranges_of(labeled)

  start = rng.below(input.size)
  end = start + rng.below(input.size)
  reached = machine.reach(start, end)

  // Listing every byte's sources could take quadratic time, so this takes about 100.
  for at in 0..machine.output.size by machine.output.size / 100 + 1 {
    expect reached.any(range => range.start <= at < range.end)
      == has_source_in(machine, at, start, end)
  }
}

// Asks about sources of a few bytes, and about other offsets, and expects the model's answers.
fn expect_routes_as_modeled(
  code: Program,
  input: List<u8>,
  steps: Int,
  edit rng: Rng,
  patch_count: Size = 0,
) {
  include_indexes = rng.chance(0.7)
  var machine = Machine.new(code, input, Options { include_indexes })
  patches = run_patched(edit machine, code.memory_size(), steps, patch_count, edit rng)
  if machine.output.is_empty() { return }

  model = RouteModel.of(code, input, include_indexes, steps, patches)
  for _ in 0..8 {
    at = rng.below(machine.output.size)
    sources = machine.sources(at)
    offset = if rng.chance(0.8) and rng.choice(sources) is some(range) {
      range.start + rng.below(range.end - range.start)
    } else {
      rng.below(input.size + 1)
    }

    found = machine.route(offset, at, Int.max_value())
    expect (found is not none) == has_source_in(machine, at, offset, offset + 1)
    expect found?.length == model.shortest(offset, at)
    whole = found else continue
    expect whole.lines == model.lines_between(offset, at)
    expect whole.steps.size == whole.length and model.has_route(offset, at, whole.steps)

    // Listing fewer steps shows the ends of the same route.
    each_end = rng.below(whole.length / 2 + 2)
    var ends = copy whole
    if 2 * each_end < whole.length { ends.steps.remove_range(each_end, whole.length - each_end) }
    expect machine.route(offset, at, each_end) == ends

    // These runs are too short to fill the log, so the other way has to be asked for.
    asked = Ends { run: Run { program: code, input, include_indexes, patches }, offset, at }
    (length, last, _) = asked.measure() else panic("there is a route")
    listed = Listed.of(length, each_end + 1)
    expect asked.marks_by_log(listed, last) == asked.marks_by_halves(listed, last)
  }
}

test "routes are those of a model that keeps every step" (seed: u32) {
  var rng = random.new(seed)
  code = random_code(edit rng)
  expect_routes_as_modeled(code, random_input(edit rng, 20 + rng.below(40)), 600, edit rng)
}

test "a patched run's routes are those of the model" (seed: u32) {
  var rng = random.new(seed)
  (code, input) = (random_code(edit rng), random_input(edit rng, 20 + rng.below(40)))
  expect_routes_as_modeled(code, input, 600, edit rng, patch_count: 1 + rng.below(100))
}

test "a route's lines are found when the label passes more than 64" (seed: u32) {
  var rng = random.new(seed), text = "read r0, end  move r1, r0\n"
  for _ in 0..50 + rng.below(150) {
    (target, left, right) = (rng.below(4), rng.below(4), rng.below(4))
    text.add("add r{target}, r{left}, r{right}{if rng.chance(0.9) { "\n" } else { " " }}")
  }

  expect_routes_as_modeled(assemble("{text} write r0  write r1  end:"), [1], 600, edit rng)
}

test "a route is found when a great many others start out from the same byte" {
  code = assemble("""
    read r0, end
    next: add r1, r0, r2   mul r1, r1, 3   add r2, r2, 1   jump_lt r2, 20000, next
    xor r1, r1, 1   write r1
    end:
    """)

  asked = Ends {
    run: Run { program: code, input: [5], include_indexes: false, patches: [] },
    offset: 0,
    at: 0,
  }

  (length, last, _) = try asked.measure()
  expect asked.marks_by_log(Listed.of(length, 50), last) is none

  found = try machine.run(code, [5], Options {}).route(0, 0)
  expect found.steps.map(step => step.number) == [1, 79_998, 79_999, 80_002, 80_003]
}
