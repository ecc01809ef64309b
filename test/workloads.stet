// Times the machine on programs that stress it in different ways, and checks each one's sources.
// Its argument is the input's size in KiB, which is 1024 if it's left out.
import provenance { Options, Range }
import random

type Kib = Int where 1 <= it < 1 << 22

const checksum = "next: read r0, end  mul r1, r1, 31  add r1, r1, r0  jump next  end: write r1"

const table_checksum = """
  space table 1024
  next: read r0, end   xor r0, r0, r1   and r0, r0, 255   shl r0, r0, 2
        load32 r0, [table + r0]   shr r1, r1, 8   xor r1, r1, r0   jump next
  end:  write r1
  """

const histogram = """
  space counts 1024
  next: read r0, sum   shl r0, r0, 2
        load32 r1, [counts + r0]   add r1, r1, 1   store32 [counts + r0], r1   jump next
  sum:  load32 r1, [counts + r2]   add r3, r3, r1   add r2, r2, 4   jump_lt r2, 1024, sum
        write r3
  """

const even_total = "next: read r0, end  add r1, r1, r0  read r0, end  jump next  end: write r1"

const two_totals = """
  next: read r0, end   add r1, r1, r0   read r0, end
        read r0, end   add r2, r2, r0   read r0, end
        add r3, r1, r2   jump next
  end:  write r3
  """

const hex_dump = """
  data digits "0123456789abcdef"
  next: read r0, end
        shr r1, r0, 4    load8 r1, [digits + r1]   write r1
        and r1, r0, 15   load8 r1, [digits + r1]   write r1
        jump next
  end:
  """

const copier = "next: read r0, end  write r0  jump next  end:"

fn backward_even_total(size: Int) -> Text {
  """
    space all {size}
    next: read r0, sum   store8 [all + r2], r0   add r2, r2, 1   jump next
    sum:  sub r2, r2, 2   load8 r0, [all + r2]   add r1, r1, r0   jump_ne r2, 0, sum
          write r1
    """
}

// Returns whether the last output byte had the expected sources.
fn measure(name: Str, code: Str, input: [u8], expected: [Range]) -> Bool {
  program = provenance.assemble(code)
  start = Clock.monotonic()
  machine = provenance.run(program, input, Options { include_indexes: true })
  seconds = (Clock.monotonic() - start).float_seconds()

  per_byte = (seconds * 1e9 / F64(input.size)).to_fixed(1).pad_start(7)
  entries = machine.label_entry_count().with_commas().pad_start(12)
  is_right = machine.sources(machine.output.size - 1) == expected
  verdict = if is_right { "" } else { "  WRONG SOURCES" }
  Console.print("{name.pad_end(20)} {per_byte} ns a byte {entries} entries{verdict}")
  is_right
}

fn main() -> u8 {
  asked = if Env.args().first() is some(arg) { arg.to_int() } else { some(1024) }
  kib = Kib.of(asked else 0) else {
    Log.line("give the input's size in KiB, from 1 to 4194303")
    return 2
  }

  size = kib * 1024
  var rng = random.new(1)
  input = List.filled_by(size, _ => u8(rng.below(256)))
  last = [Range { start: size - 1, end: size }]
  all = [Range { start: 0, end: size }]
  even = List.filled_by(size / 2, half => Range { start: 2 * half, end: 2 * half + 1 })
  results = [
    measure("copy", copier, input, last),
    measure("hex dump", hex_dump, input, last),
    measure("checksum", checksum, input, all),
    measure("table checksum", table_checksum, input, all),
    measure("even bytes' total", even_total, input, even),
    measure("the same, backward", backward_even_total(size), input, even),
    measure("two totals", two_totals, input, even),
    measure("histogram", histogram, input, all),
  ]

  if results.has(false) { 1 } else { 0 }
}
