# provenance

This Stet package tells you which input bytes fed each byte of a program's output. When a converter
prints one wrong number, you can ask where that number came from, and by which instructions.

The program is written in the assembly language of a small invented machine, which is
[described below](#the-machine). The package runs it, labels each input byte with its offset, and
carries the labels along as the bytes are copied and calculated with. This is known as taint
tracking. The labels that end up on an output byte are called its sources.

## Tracing a wrong byte
In your own project, run `stet add DIR me/provenance`, where DIR is this folder.

The program below should add up the digits before each comma. For `12,31,` it should write `34`, but
its second byte is wrong. Save this as main.stet, and run it with `stet run main.stet`.

```stet
import me/provenance

const digit_sums = """
  next: read r0, end
        jump_eq r0, ',', show
        sub r0, r0, '0'
        add r1, r1, r0
        jump next
  show: add r2, r1, '0'
        write r2
        jump next
  end:
  """

fn main() {
  machine = provenance.run(provenance.assemble(digit_sums), "12,31,")
  Console.print("It wrote {machine.output.utf8_lossy()}.")
  Console.print("Output byte 1 came from input bytes {machine.sources(1)}.")
  if machine.route(0, 1) is some(route) { Console.print("Input byte 0 got there by:\n{route}") }
  Console.print("Input byte 0 reached output bytes {machine.reach(0, 1)}.")
}
```
```text
It wrote 37.
Output byte 1 came from input bytes [0..2, 3..5].
Input byte 0 got there by:
step 1, line 1: read r0, end = 49
step 3, line 3: sub r0, r0, '0' = 1
step 4, line 4: add r1, r1, r0 = 1
step 9, line 4: add r1, r1, r0 = 3
step 19, line 4: add r1, r1, r0 = 6
step 24, line 4: add r1, r1, r0 = 7
step 28, line 6: add r2, r1, '0' = 55
step 29, line 7: write r2 = 55
Input byte 0 reached output bytes [0..2].
```

1. **Ask for the wrong byte's sources.** Offsets count from 0, and a range's end isn't included. So
   `3..5` is the `31`, as expected, but `0..2` is the `12`, which has no business there.
2. **Ask for the route from a source that shouldn't be there.** At step 19, the 3 is added to what
   was left in r1 from the first number. The program needs a `move r1, 0` after its `write`.
3. **Ask for that source's reach,** to see which other output bytes it got into.

Two things can hide a source. A byte that was looked up in a constant table has no sources, unless
you pass `Options { include_indexes: true }`, which adds those of the table's index. And labels
follow data, and not decisions, so a constant that's written after a comparison has no sources.

For a larger example, `stet run demo/main.stet` finds the bug in a converter of inches.

## Calls
| Call | What it does |
|-|-|
| `assemble(text)` | Returns a Program, or fails with a ParseError that has the line and column. |
| `run(program, input, options)` | Runs the program until it halts, and returns the Machine. |
| `Machine.new(program, input, options)` | Makes a machine that hasn't started. Use it to trace a program that faults or never halts. |
| `machine.run()`, `machine.run_for(steps)` | Run that machine. `run_for` returns whether it has halted, and can be called again. |
| `machine.output` | Holds the bytes that it has written. |
| `machine.sources(at)` | Returns the ranges of input offsets that fed one output byte. |
| `machine.each_source(at, visit)` | Calls `visit` with each of those ranges. It makes no list, so it's about three times as fast. |
| `machine.sources_between(start, end)` | Returns the sources of several bytes together, such as one number's digits. |
| `machine.label_set(at)` | Returns an id that's equal for two of this machine's bytes exactly when their sources are. To compare two machines, use `sources`. |
| `machine.route(offset, at, each_end)` | Returns a Route from an input byte to an output byte, or none if it isn't one of that byte's sources. |
| `machine.reach(start, end)` | Returns the output bytes that have a source in that range of the input, as ranges that are in order and don't touch. |
| `machine.patch(address, bytes)` | Puts bytes in the memory of a machine that's paused or hasn't started, or fails with a PatchError. |
| `machine.label_entry_count()` | Returns how many sets of labels the machine has stored, which are called entries. |

You can ask about a machine that has halted, paused or faulted, and asking changes nothing. A
negative offset or count, a backward range and an output position that hasn't been written all
panic. Offsets have 32 bits, so an input of 4 GiB or more is refused with InputTooLarge.

A program that goes outside its memory, divides by zero or returns to nowhere fails with a Fault,
which has its line. The instruction that faults changes nothing. If you set `max_label_entries` in
the options, a run that needs more entries than that faults too, and may do so on any line.

## Routes
A route follows a label from the `read` of an input byte to the `write` of an output byte, by the
fewest steps. A long one prints as its two ends, with a line such as `... 998 left out` between.

| Of a Route | What it is |
|-|-|
| `length` | How many steps it has. |
| `steps` | The first and last `each_end` of them, which is 50 unless you say. `left_out()` counts the rest. |
| `lines` | Every line that's on any route between the two bytes, in order, since a bug may be on a longer one. |

| Of a Step | What it is |
|-|-|
| `number` | Its place in the run, where the first instruction is 1 and jumps count. |
| `line`, `instruction` | Where it is, and how it was written, without its label or comment. |
| `result` | The register's whole new value, the number stored, or the byte written. |
| `address`, `is_index` | A load's or a store's address, and whether the label came in as an index. They print as `at address 7 (index)`. |

## Patches
A patch lets you try other values in memory partway through a run. Here the table's last entry is
wrong, and is mended after the first digit has been written.

```stet
import me/provenance

const lookup = """
  data digits "0123456780"
  next: read r0, end  sub r0, r0, '0'  load8 r1, [digits + r0]  write r1  jump next
  end:
  """

fn main() {
  var machine = provenance.Machine.new(provenance.assemble(lookup), copy "99".bytes)
  _ = machine.run_for(5)
  machine.patch(9, "9")
  machine.run()
  Console.print(machine.output.utf8_lossy())
}
```
```text
09
```

Addresses count from 0, through the declarations in order. A patch takes no step, and belongs to
that one machine. **Its bytes are constants, so they have no sources,** even if they overwrite the
same values. Output that's already written keeps its sources. A route or a reach is about the run as
it happened, patches included.

A patch that's refused changes nothing. Its PatchError is `:negative_address`, `:past_memory`,
`:halted` or `:faulted`, whichever is the first to apply.

## The machine
The machine has 32-bit registers r0 to r15, which start at 0, and the memory that the program
declares. Numbers are unsigned and little-endian, and arithmetic wraps. Each byte of a register or
of memory has its own labels.

Below, `d` and `a` are registers, and `v` is a register or a constant. A constant is `12`, `-1`,
`0xff`, `'a'`, or the name of some data or space that's declared above. An address is a sum of
constants and at most one register, such as `[digits + r1 - 48]`. `name:` labels the next
instruction, and `;` starts a comment. A line ends with LF, CR LF or a bare CR, and a quote has to
be closed before then. The escapes are `\n \r \t \0 \\ \' \"` and `\xff`.

| Write | To | The result's sources |
|-|-|-|
| `data name "text", 7` | Declare memory that starts with these bytes | None |
| `space name 64` | Declare memory that starts as zeros | None |
| `read d, label` | Read the next input byte, or jump if there are no more | That byte |
| `write v` | Output the low byte of v | That byte's |
| `move d, v` | Copy | Each byte's original's. A constant has none |
| `load8 d, [address]` | Copy from memory, and fill the rest of d with zeros. Also `load16` and `load32` | The same, and optionally the address's |
| `store8 [address], v` | Copy to memory. Also `store16` and `store32` | The same |
| `add d, a, v` | Calculate. Also `sub`, `mul`, `div` and `rem` | Each byte has all of both operands' |
| `and d, a, v` | Combine bits. Also `or` and `xor` | The same byte's of both operands, or none where a constant mask decides it |
| `shl d, a, v` | Shift by v modulo 32. Also `shr`, and `sar`, which keeps the sign | Those of the bytes that its bits came from, and of v's low byte |
| `jump label` | Jump | |
| `jump_eq a, v, label` | Jump if a = v. Also `jump_ne`, `jump_lt`, `jump_le`, `jump_gt` and `jump_ge` | |
| `call d, label`, `return d` | Jump with the way back in d, and go back | None |
| `halt` | Stop, as reaching the end of the code also does | |

## What it costs
Most programs are cheap to trace. A Base64 encoder, a CRC, a histogram and a converter of a million
lines each take under 0.3 s and 200 MB on 16 MiB of input. SHA-256 takes 1.6 s on 4 MiB. All the
times here are from one core of one computer, so take them as rough.

**Sources with gaps are what cost time and memory.** Sources that are one range, of under 2 GiB,
need no entry. Any other set of them is stored when a byte that has it is written, whether or not
you ask about that byte, and is kept until the machine is dropped. These are the costly programs
that are known.

| Program | What it takes |
|-|-|
| Two alternating running sums that are all written, as in stereo sound | 550 MB for each MiB of input |
| A counting sort, with indexes included | 8 to 25 s and 1 GB for each MiB |
| Writing the sum of two of a histogram's counters for each byte, with indexes included | 25 s and 3 GB for each MiB |
| A hash that skips some of its input | 0.1 to 2 s for each MiB if it's small, and 15 s for SHA-256. With over 32 bytes of state, 60 MB to 7 GB for each MiB |
| A hash with many rounds whose blocks are over 192 bytes | 7 s for each MiB, for SHA-256 with blocks of 512 |
| A table's expected counts, if its grand total isn't in each of them | 0.3 s and 90 MB for 300 by 300 digits. With the grand total, 2,000 by 2,000 take just 3 s and 180 MB |
| Undoing a filter on a picture of 1,920 by 400 pixels | 15 s and 2.2 GB, whether it writes every byte or just the last |
| The same, but writing every tenth row | Three times as long, and twice the memory |
| One byte of a picture that's 20 to 35 pixels wide | Up to twice as long as all of its bytes |

**Declared memory can cost 50 bytes or more for each byte, even if it's never used.** The byte and
its labels take 9. But the more a program declares, the more working memory the machine allows
itself before it tidies up. A small hash of every other byte of 64 MiB takes 450 MB, and it takes
3.6 GB if it also declares 64 MiB that it doesn't use. That's about 2.6 GB more than the 9 explain.

**A reach or a route runs the program again,** and takes 17 bytes for each declared byte while it
does. On the four cheap programs above, a reach takes 1 to 2 s, and a route 3 to 8 s. A route takes
one more run for each 64 lines that the label passes, so **a route through thousands of lines can
take minutes.** Through a hash of 2,200 lines, on 4 MiB, a route takes 105 s and a reach 2 s.

A machine keeps a copy of its input, 2 to 10 bytes for each output byte's labels, 40 to 600 for each
entry, and about 55 for each small patch. A patch's time depends only on its own size.
`sources_between` takes no entry, but remembers parts of its answers, and no limit counts those.

### A program that you don't trust
**Nothing in this package limits time or memory.** `run_for` limits the steps, `max_label_entries`
limits the entries, and `program.memory_size()` tells you what's declared. But one step can be very
slow, and can take memory without adding an entry. One short program, on 1 MiB of input,
takes 11 to 14 s and 270 MB for 5,000,000 steps, and never reaches its limit of 50,000 entries.

To limit both, do the run and your questions inside Stet's `tasks.isolated`, with limits such as
`tasks.Limits { cpu: :total(2s), memory: 200 << 20 }`. It fails if the work goes over either.

### In an emulator of your own
You can import `me/provenance/labels`, and use its LabelStore without the machine. **That costs far
more than a machine does, since it stores every subtotal,** and a machine skips most of them. Adding
up the even labels below 16,777,216 with `union` takes 4 to 7 s and 5 GB. A machine adds up those
bytes in 0.2 s and 250 MB.

Use a set only with the store that it came from. **Given another store's set, a store may return
wrong labels with no warning,** or panic, and sets from two stores may be `==` though they differ.

## What's proved and what's only tested
A machine interprets a program at first, and switches to a faster, compiled form after about 10,000
instructions. The rules for labels are proved of the interpreter alone. So **for most real inputs, a
run's sources are tested, and not proved.**

The proofs hold for every input, but they don't say that a call ends, or that it never panics.

**These are proved of a LabelStore,** for sets that came from it:
- A union has exactly the labels of its operands. It's refused only when the store is full, and the
  sets that were there stay as they were.
- No set is stored twice, and two sets are equal exactly when their labels are.
- `ranges` lists exactly a set's labels, in order, as ranges that don't touch.

**These are proved of each instruction that's interpreted:**
- A copy has exactly the sources of its original, a sum has those of both operands, and a constant
  clears all labels. With indexes included, a load or a store adds its address's sources, even to a
  constant.
- Every other instruction gives the sources that the machine's table says, and none changes the
  labels of a byte that it doesn't write.
- A shift misses no source, since a byte of its result depends only on the distance, and on the
  bytes whose labels it gets.
- An instruction other than `write` faults exactly when it goes outside the memory, divides by zero
  or returns to nowhere. One that faults changes no register, memory or output.

**These are proved of a machine:**
- `sources` and `sources_between` list exactly the labels that were written, and two bytes have the
  same `label_set` exactly when they have the same sources.
- `sources_between` takes no entry, and changes nothing but its own record of earlier answers.
- Running on, interpreted or compiled, never changes a byte that has been written or its sources,
  even if the program faults or the store fills.
- A patch is refused exactly when its address is negative, it would end past the memory, or the
  machine has halted or faulted, and the error says which. A refused or empty patch changes nothing.
- Any other patch puts its bytes in memory with no labels. The rest of the memory, the registers,
  the output and its sources, and the machine's place in the run stay as they were.

The proofs about an instruction's or a machine's labels assume that the machine's own records are
consistent. That's proved of a new machine, and after each patch and each interpreted instruction.
It's only tested of compiled code, and of the switching between the two.

**These are only tested,** by examples, and by random programs that also run on slow, plain models:
- The assembler turns your text into the right instructions, and gives the right errors.
- The interpreter calculates the right values and jumps to the right places, and `each_source`
  visits the right ranges.
- A fault has the right line and reason, a run stops at `max_label_entries`, and a machine records
  that it has halted or faulted.
- Compiled code gives the same output, sources and faults as the interpreter. Only pieces of it are
  proved, which are its arithmetic, its addresses and some of its shortcuts, and those proofs rest
  on assumptions that are only tested.
- A route and a reach are right. It's proved that one step of the run that they repeat follows the
  rules for labels and does its arithmetic right, if that run has been right so far, but no more.
- A program loads the values that were patched, and routes and reach see each patch at the right
  step.

Tests also hold hashes, tables, pictures, a sort, long routes and many patches to limits on their
cost. The figures under "What it costs" were measured by hand.

To work on the package itself, start with [DEVELOPING.md](DEVELOPING.md).
