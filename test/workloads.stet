// Times the machine on programs that stress it in different ways, and checks each one's sources.
// Its argument is the input's size in KiB, which is 1024 if it's left out.
import provenance { Options, Range }
import random

type Kib = Int where 1 <= it < 1 << 22

const with_indexes = Options { include_indexes: true }

const checksum = "next: read r0, end  mul r1, r1, 31  add r1, r1, r0  jump next  end: write r1"

const table_checksum = """
  space table 1024
  next: read r0, end   xor r0, r0, r1   and r0, r0, 255   shl r0, r0, 2
        load32 r0, [table + r0]   shr r1, r1, 8   xor r1, r1, r0   jump next
  end:  write r1
  """

const histogram = """
  space counts 1024
  next: read r0, sum   shl r0, r0, 2
        load32 r1, [counts + r0]   add r1, r1, 1   store32 [counts + r0], r1   jump next
  sum:  load32 r1, [counts + r2]   add r3, r3, r1   add r2, r2, 4   jump_lt r2, 1024, sum
        write r3
  """

const even_total = "next: read r0, end  add r1, r1, r0  read r0, end  jump next  end: write r1"

const two_totals = """
  next: read r0, end   add r1, r1, r0   read r0, end
        read r0, end   add r2, r2, r0   read r0, end
        add r3, r1, r2   jump next
  end:  write r3
  """

const hex_dump = """
  data digits "0123456789abcdef"
  next: read r0, end
        shr r1, r0, 4    load8 r1, [digits + r1]   write r1
        and r1, r0, 15   load8 r1, [digits + r1]   write r1
        jump next
  end:
  """

const running_total = "next: read r0, end  add r1, r1, r0  write r1  read r0, end  jump next  end:"

// Hashes only the even bytes, and mixes them so that nearly every instruction is a new union.
const mixer = """
  next: read r0, end   xor r1, r1, r0
        shl r3, r1, 5   shr r4, r2, 3   xor r3, r3, r4   xor r2, r2, r3
        shl r3, r2, 13  shr r4, r1, 19  xor r3, r3, r4   xor r1, r1, r3
        read r0, end   jump next
  end:  add r1, r1, r2   write r1
  """

// Its returns go to places that were loaded from memory, and its shift is by an input byte.
const nested_calls = """
  space link 4
  next:  read r0, end   call r15, outer   jump next
  outer: store32 [link], r15   call r15, inner   call r15, inner   load32 r15, [link]   return r15
  inner: shr r1, r0, r0   write r1   return r15
  end:
  """

const copier = "next: read r0, end  write r0  jump next  end:"

fn backward_even_total(size: Int) -> Text {
  """
    space all {size}
    next: read r0, sum   store8 [all + r2], r0   add r2, r2, 1   jump next
    sum:  sub r2, r2, 2   load8 r0, [all + r2]   add r1, r1, r0   jump_ne r2, 0, sum
          write r1
    """
}

fn xor_of_halves(size: Int) -> Text {
  """
    space half {size / 2}
    fill: read r0, end   store8 [half + r2], r0   add r2, r2, 1   jump_lt r2, {size / 2}, fill
    next: read r0, end   load8 r1, [half + r3]   xor r0, r0, r1   write r0   add r3, r3, 1   jump next
    end:
    """
}

// A caller may run a program on many tiny inputs, or one instruction at a time.
fn measure_small_runs(input: [u8]) {
  program = provenance.assemble(hex_dump)
  for size in [4, 256, 4096] {
    start = Clock.monotonic()
    for chunk in input.chunks(size) { _ = provenance.run(program, chunk, with_indexes) }
    report("hex dumps of {size}", start, input, "")
  }

  start = Clock.monotonic()
  var machine = provenance.Machine.new(program, copy input, with_indexes)
  while not machine.run_for(1) {}
  report("hex dump by steps", start, input, "")
}

fn report(name: Str, start: MonotonicTime, input: [u8], remark: Str) {
  seconds = (Clock.monotonic() - start).float_seconds()
  per_byte = (seconds * 1e9 / F64(input.size)).to_fixed(1).pad_start(7)
  Console.print("{name.pad_end(20)} {per_byte} ns a byte {remark}")
}

// Returns whether the last output byte had the expected sources.
fn measure(name: Str, code: Str, input: [u8], expected: [Range]) -> Bool {
  program = provenance.assemble(code)
  start = Clock.monotonic()
  machine = provenance.run(program, input, with_indexes)
  report(name, start, input, "{machine.label_entry_count().with_commas().pad_start(12)} entries")
  is_right = machine.sources(machine.output.size - 1) == expected
  if not is_right { Console.print("WRONG SOURCES") }
  is_right
}

fn main() -> u8 {
  asked = if Env.args().first() is some(arg) { arg.to_int() } else { some(1024) }
  kib = Kib.of(asked else 0) else {
    Log.line("give the input's size in KiB, from 1 to 4194303")
    return 2
  }

  size = kib * 1024
  var rng = random.new(1)
  input = List.filled_by(size, _ => u8(rng.below(256)))
  last = [Range { start: size - 1, end: size }]
  all = [Range { start: 0, end: size }]
  even = List.filled_by(size / 2, half => Range { start: 2 * half, end: 2 * half + 1 })
  results = [
    measure("copy", copier, input, last),
    measure("hex dump", hex_dump, input, last),
    measure("checksum", checksum, input, all),
    measure("table checksum", table_checksum, input, all),
    measure("even bytes' total", even_total, input, even),
    measure("the same, backward", backward_even_total(size), input, even),
    measure("two totals", two_totals, input, even),
    measure("histogram", histogram, input, all),
    measure("running total", running_total, input, even),
    measure("mixer", mixer, input, even),
    measure("nested calls", nested_calls, input, last),
    measure(
      "xor of halves",
      xor_of_halves(size),
      input,
      [Range { start: size / 2 - 1, end: size / 2 }] + last,
    ),
  ]

  measure_small_runs(input)

  if results.has(false) { 1 } else { 0 }
}
