// Times the programs in programs/, each with a caller that lists the sources of every output byte.
// It checks their output and sources against ones that are worked out without the package. Then
// it times a reach and a route, and checks those against the sources.
//
// Its arguments are the input's size in KiB, which is 16 MiB if it's left out, and optionally one
// program's name. With a name nothing is checked or asked, so that the peak memory is the run's
// own.
import codec
import provenance { Machine, Options, Range }
import random
import ../src/testing/offsets { add_offsets }

type Kib = Int where 1 <= it < 1 << 22
type Load = converter | base64 | crc32 | histogram

const converter: [u8] = embed "programs/converter.asm"
const base64: [u8] = embed "programs/base64.asm"
const crc32: [u8] = embed "programs/crc32.asm"
const histogram: [u8] = embed "programs/histogram.asm"

const parts: List<Text> = [
  "shelf board", "hinge", "door frame", "table leg", "drawer runner", "back panel", "worktop",
  "curtain rail",
]

fn Load.code(self) -> Text {
  match self {
    :converter => converter.utf8_lossy()
    :base64 => base64.utf8_lossy()
    :crc32 => crc32.utf8_lossy()
    :histogram => histogram.utf8_lossy()
  }
}

fn Load.input(self, size: Size) -> List<u8> {
  var rng = random.new(1)
  if self != :converter { return rng.bytes(size) }

  var lines = List<u8>()
  loop {
    letter = Char(u8('a' + rng.below(26)))
    number = rng.below(10.pow(1 + rng.below(4)))
    line = "{letter},{parts[rng.below(parts.size)]},{number}\n"
    if lines.size + line.size > size { return lines }
    lines.extend(line)
  }
}

// The output, and a checksum of each byte's position and sources.
data Answer { output: List<u8> = [], checksum: Int = 0 }

fn mixed(at: Int, range: Range) -> Int { (range.start ^ at) *% range.end }

fn list_sources(machine: Machine) -> Int {
  var checksum = 0
  for at in 0..machine.output.size {
    for range in machine.sources(at) { checksum +%= mixed(at, range) }
  }

  checksum
}

fn visit_sources(machine: Machine) -> Int {
  var checksum = 0
  for at in 0..machine.output.size {
    machine.each_source(at, range => { checksum +%= mixed(at, range) })
  }

  checksum
}

fn Answer.add(edit self, bytes: [u8], sources: [Range]) {
  for byte in bytes {
    for range in sources { @checksum +%= mixed(@output.size, range) }
    @output.push(byte)
  }
}

fn Answer.add_number(edit self, number: u32, sources: [Range]) {
  @add("{number}", sources)
  @add("\n", [])
}

fn expected_conversion(input: [u8]) -> Answer {
  var answer = Answer {}, totals = [u32(0); 26], of_totals = List.filled(26, List<Range>())
  var of_sum = List<Range>(), start = 0
  while start < input.size {
    end = start + input[start..].find_or_end('\n')
    digits = start + 1 + (input[start..end].find_last(',') else panic("a line has two commas"))
    for at in start..digits { answer.add([input[at]], [Range { start: at, end: at + 1 }]) }

    inches = input[digits..end].to_int() else panic("a line ends with a number")
    millimeters = u32((inches * 254 + 5) / 10)
    answer.add_number(millimeters, [Range { start: digits, end }])

    sources = [Range { start, end: start + 1 }, Range { start: digits, end }]
    totals[input[start] - 'a'] +%= millimeters
    of_totals[input[start] - 'a'].extend(sources)
    of_sum.extend(sources)
    start = end + 1
  }

  var sum: u32 = 0
  for letter, total in totals {
    answer.add_number(total, of_totals[letter])
    sum +%= total
  }

  answer.add_number(sum, of_sum)
  answer
}

// A digit has the one or two bytes that its six bits lie in.
fn expected_base64(input: [u8]) -> Answer {
  var answer = Answer {}
  for at, digit in codec.base64(input).bytes {
    bytes = Range { start: at * 6 / 8, end: min((at * 6 + 5) / 8 + 1, input.size) }
    if digit == '=' { answer.add([digit], []) } else { answer.add([digit], [bytes]) }
  }

  answer
}

fn crc_of(input: [u8]) -> u32 {
  var crc = u32.max_value()
  for byte in input {
    crc ^= byte
    for _ in 0..8 { crc = (crc >> 1) ^ ((crc & 1) * 0xedb8_8320) }
  }

  ~crc
}

fn Load.expected(self, input: [u8]) -> Answer {
  word = match self {
    :converter => return expected_conversion(input)
    :base64 => return expected_base64(input)
    :crc32 => crc_of(input)
    :histogram => u32(input.size)
  }

  var answer = Answer {}
  answer.add(word.le_bytes(), [Range { start: 0, end: input.size }])
  answer
}

fn milliseconds(time: Duration) -> Text { (time.float_seconds() * 1e3).to_fixed(1).pad_start(8) }

// Returns false if the answer was checked, and was wrong.
fn Load.measure(self, size: Size, is_checked: Bool) -> Bool {
  input = @input(size)
  start = Clock.monotonic()
  machine = provenance.run(provenance.assemble(@code()), input, Options { include_indexes: true })
  halted = Clock.monotonic()
  checksum = list_sources(machine)
  listed = Clock.monotonic()
  is_same = visit_sources(machine) == checksum
  visited = Clock.monotonic()

  is_wrong =
    not is_same or (is_checked and @expected(input) != Answer { output: machine.output, checksum })
  times = "{milliseconds(halted - start)} ms to run {milliseconds(listed - halted)} ms to list"
  instead = "(or {milliseconds(visited - listed)} to visit)"
  Console.print("{@name.pad_end(10)} {times} {instead}{if is_wrong { "  WRONG" } else { "" }}")
  not is_wrong
}

// Asks about the last byte that has sources, and the first of those, which is far from it.
// Returns false if an answer is wrong or late.
fn Load.ask(self, size: Size) -> Bool {
  input = @input(size)
  machine = provenance.run(provenance.assemble(@code()), input, Options { include_indexes: true })
  var at = machine.output.size - 1
  while machine.sources(at).is_empty() { at -= 1 }
  offset = machine.sources(at)[0].start

  start = Clock.monotonic()
  reached = machine.reach(offset, offset + 1)
  between = Clock.monotonic()
  found = machine.route(offset, at)
  (reach_time, route_time) = (between - start, Clock.monotonic() - between)

  is_right = reached == reached_by_sources(machine, offset)
    and found is some(route)
    and route.steps.size == min(route.length, 100)
    and route.steps.first()?.result == u32(input[offset])
    and route.steps.last()?.result == u32(machine.output[at])
  verdict = if not is_right {
    "  WRONG"
  } else if max(reach_time, route_time) >= 1m {
    "  LATE"
  } else {
    ""
  }

  times = "{milliseconds(reach_time)} ms to reach {milliseconds(route_time)} ms for a route"
  Console.print("{@name.pad_end(10)} {times} of {found?.length else 0} steps{verdict}")
  verdict.is_empty()
}

fn reached_by_sources(machine: Machine, offset: Int) -> List<Range> {
  var reached = List<Range>()
  for at in 0..machine.output.size {
    if machine.sources(at).any(range => range.start <= offset < range.end) {
      add_offsets(edit reached, at, at + 1)
    }
  }

  reached
}

fn main() -> u8 {
  args = Env.args()
  asked = if args.first() is some(arg) { arg.to_int() } else { some(16 * 1024) }
  kib = Kib.of(asked else 0) else {
    Log.line("give the input's size in KiB, from 1 to 4194303")
    return 2
  }

  if args.get(1) is some(name) {
    load = Load.all.first_where(each_load => name == each_load.name) else {
      Log.line("the programs are converter, base64, crc32 and histogram")
      return 2
    }

    _ = load.measure(kib * 1024, false)
    return 0
  }

  // Questions take far longer than runs, so by default they get less. slow/ gives them all 16 MiB.
  question_size = if args.is_empty() { 2 << 20 } else { kib * 1024 }
  runs = Load.all.map(load => load.measure(kib * 1024, true))
  questions = Load.all.map(load => load.ask(question_size))
  if runs.has(false) or questions.has(false) { 1 } else { 0 }
}
