# provenance

A Stet package that tells which input bytes fed each byte of a program's output. It runs the program
on a small invented machine, labels each input byte with its offset, and carries the labels through
registers and memory. This is known as taint tracking.

Add it with `stet add DIR me/provenance`, where DIR is this folder. Then:

```stet
import me/provenance

const adder = """
  read r0, done
  read r1, done
  read r2, done
  write r1        ; A copy.
  add r0, r0, r2
  write r0        ; A sum.
  write '!'       ; A constant.
  done:
  """

fn main() {
  machine = provenance.run(provenance.assemble(adder), [10, 20, 30])
  for at, byte in machine.output { Console.print("{byte} came from {machine.sources(at)}") }
}
```
```text
20 came from [1..2]
40 came from [0..1, 2..3]
33 came from []
```

A range's end isn't included. demo/ has a converter with a bug, and finds it. Run it with
`stet run demo/main.stet`:

```text
2083 came from input bytes [9..10, 16..17]:
  M8 bolt,2
   ^      ^

Input byte 9 got to its first digit like this:
step 93, line 9: read r0, done = 56
step 98, line 16: sub r0, r0, '0' = 8
step 101, line 19: add r1, r1, r0 = 8
```

It goes on to the `write`, and ends with the output bytes that byte 9 reached.

## Calls
| Call | What it does |
|-|-|
| `assemble(text)` | Returns a Program, or fails with a ParseError that has the line and column. |
| `run(program, input, options)` | Runs it until it halts, and returns the Machine. |
| `Machine.new(program, input, options)` | Makes a machine that hasn't started. Use it to look at the output of a program that faults or never halts. |
| `machine.run()`, `machine.run_for(steps)` | Run it. `run_for` returns whether it has halted, and can be called again. |
| `machine.patch(address, bytes)` | Puts bytes in the memory of a machine that's paused or hasn't started, or fails with a PatchError. |
| `machine.output` | The bytes that it has written. |
| `machine.sources(at)` | The ranges of input offsets that fed one output byte. |
| `machine.each_source(at, visit)` | Calls `visit` with each of those ranges. It makes no list, so it's two or three times as fast. |
| `machine.sources_between(start, end)` | The same for several bytes, such as one number's digits. It takes no entry in the store, and never fails. |
| `machine.label_set(at)` | An id that's equal for two of this machine's bytes exactly when their sources are. To compare two machines, use `sources`. |
| `machine.reach(start, end)` | The output bytes that have a source in that range of the input, as ranges that are in order and don't touch. |
| `machine.route(offset, at, each_end)` | A Route from an input byte to an output byte, or none if it isn't one of that byte's sources. |

`Options { include_indexes: true }` also lists the bytes that were used as table indexes. Without
it, a byte that was looked up in a constant table has no sources.

A program that goes outside its memory, divides by zero or returns to nowhere fails with a Fault,
which has its line. Offsets have 32 bits, so an input has to be under 4 GiB. Time and memory have no
other limits unless you set them. For a program that you don't trust, look at
`program.memory_size()` first, set `max_label_entries` in the options, and use `run_for`.

To track labels in an emulator of your own, import `me/provenance/labels`, and use its LabelStore.

## Routes
A route follows a label from the `read` of an input byte to the `write` of an output byte, by the
fewest steps. Like a reach, it can be asked of a machine that has halted, paused or faulted, and
asking changes nothing. A negative offset or count, a backward range and an output position that
hasn't been written all panic.

For a program that adds up 1,000 ones:

```stet
if machine.route(0, 0, each_end: 2) is some(route) { Console.print("{route}") }
```
```text
step 1, line 1: read r0, end = 1
step 2, line 2: add r1, r1, r0 = 1
... 998 left out
step 2999, line 2: add r1, r1, r0 = 1000
step 3002, line 4: write r1 = 232
```

| Of a Route | What it is |
|-|-|
| `length` | How many steps it has. |
| `steps` | The first and last `each_end` of them, which is 50 unless you say. `left_out()` counts the rest. |
| `lines` | Every line that's on any route between the two bytes, in order, since a bug may be on a longer one. |

| Of a Step | What it is |
|-|-|
| `number` | Its place in the run, where the first instruction is 1 and jumps count. |
| `line`, `instruction` | Where it is, and how it was written, without its label or comment. |
| `result` | The register's whole new value, the number stored, or the byte written. |
| `address`, `is_index` | A load's or a store's address, and whether the label came in as an index. They print as `at address 7 (index)`. |

## Patches
A patch tries other values in memory partway through a run. Here the table's last entry is wrong:

```stet
lookup = provenance.assemble("""
  data digits "0123456780"
  next: read r0, end  sub r0, r0, '0'  load8 r1, [digits + r0]  write r1  jump next
  end:
  """)

var machine = provenance.Machine.new(lookup, copy "99".bytes)
_ = machine.run_for(5)
machine.patch(9, "9") catch refusal { Console.print("{refusal}") }
machine.run()
Console.print(machine.output.utf8_lossy())  // 09
```

Addresses count from 0, through the declarations in order. A patch takes no step, and belongs to
that one machine. **Its bytes are constants, so they have no sources,** whatever they overwrote.
Output that's already written keeps its own. A route or a reach is about the run as it happened,
patches included.

A patch that's refused changes nothing. Its PatchError is `:negative_address`, `:past_memory`,
`:halted` or `:faulted`, whichever is the first to apply.

## The machine
It has 32-bit registers r0 to r15, which start at 0, and the memory that the program declares.
Numbers are unsigned and little-endian, and arithmetic wraps. Each byte of a register or of memory
has its own labels.

Below, `d` and `a` are registers, and `v` is a register or a constant. A constant is `12`, `-1`,
`0xff`, `'a'`, or the name of some data or space that's declared above. An address is a sum of
constants and at most one register, such as `[digits + r1 - 48]`. `name:` labels the next
instruction, and `;` starts a comment. A line ends with LF, CR LF or a bare CR, and a quote has to
be closed before then. The escapes are `\n \r \t \0 \\ \' \"` and `\xff`.

| Write | To | The result's sources |
|-|-|-|
| `data name "text", 7` | Declare memory that starts with these bytes | None |
| `space name 64` | Declare memory that starts as zeros | None |
| `read d, label` | Read the next input byte, or jump if there are no more | That byte |
| `write v` | Output the low byte of v | That byte's |
| `move d, v` | Copy | Each byte's original's. A constant has none |
| `load8 d, [address]` | Copy from memory, and fill the rest of d with zeros. Also `load16` and `load32` | The same, and optionally the address's |
| `store8 [address], v` | Copy to memory. Also `store16` and `store32` | The same |
| `add d, a, v` | Calculate. Also `sub`, `mul`, `div` and `rem` | Each byte has all of both operands' |
| `and d, a, v` | Combine bits. Also `or` and `xor` | The same byte's of both operands, or none where a constant mask decides it |
| `shl d, a, v` | Shift by v modulo 32. Also `shr`, and `sar`, which keeps the sign | Those of the bytes that its bits came from, and of v's low byte |
| `jump label` | Jump | |
| `jump_eq a, v, label` | Jump if a = v. Also `jump_ne`, `jump_lt`, `jump_le`, `jump_gt` and `jump_ge` | |
| `call d, label`, `return d` | Jump with the way back in d, and go back | None |
| `halt` | Stop, as reaching the end of the code also does | |

**Labels follow data, and not decisions.** If a program compares a byte and then writes a constant,
that constant has no sources.

## Speed
test/four_programs.stet runs four programs on 16 MiB of input, with indexes included, and then asks
for the sources of every output byte. These are its results on one core. The peak includes the
input, and the copy of it that `run` keeps for questions, which takes about 10 ms to make.

| Program | ms to run | ms for `sources` | or for `each_source` | Peak MB |
|-|-:|-:|-:|-:|
| Converter of a million lines, with 26 totals | 250 | 200 | 95 | 170 |
| Base64 | 95 | 110 | 35 | 104 |
| CRC-32 | 80 | 0 | 0 | 33 |
| Histogram, and its sum | 140 | 0 | 0 | 57 |

test/workloads.stet times other loads, in ns for each input byte. Simple loops take 3 to 10. Sets
with gaps are what's slow. A small hash that skips some bytes takes 200 to 2,000, and making a new
set for every output byte takes 50 to 200 if it just adds a label to the last one.

The programs in test/histories/ have values that share long histories. These are on random input,
without indexes, and test/histories.stet times some of them on less.

| Program | Seconds | Peak MB |
|-|-:|-:|
| SHA-256 of 4 MiB | 1.6 | 15 |
| A cut-down SHA-256 of 16 MiB | 1.7 | 35 |
| Expected counts of a table of 2,000 by 2,000 digits | 3 | 180 |
| Every byte of a filtered picture of 1,920 by 400 RGB pixels | 15 | 2,200 |
| Just its last byte | 16 | 2,200 |

Others of those kinds cost about as much, but **these stay costly:**
- **A hash with many rounds that skips bytes, or whose blocks are over 192 bytes.** SHA-256 takes
  400 ns for each input byte, but 14,000 if it skips line ends, and 6,500 with blocks of 512.
- **A table whose counts have no grand total in them,** since each cell then has its own set. With
  300 by 300 digits, that's 3,000 ns and 1,000 bytes for each.
- **Some rows of a picture.** Writing every tenth row takes three times as long as writing them all,
  and twice the memory.
- **One byte of a picture that's about 20 to 35 pixels wide,** which takes up to twice as long as
  all of them, though a third of the memory.

**If every output byte has its own large set of scattered sources, that costs far more.** With
indexes included, a counting sort takes 15 to 25 s and 1 GB for each MiB of input. Writing the sum
of two of a histogram's counters for each byte takes 25 s and 3 GB.

- **A set with no gaps takes no memory,** since its id is its range. Any other is stored once, as a
  tree whose leaves list ranges and whose branches are shared with other sets. Nothing that's stored
  is freed until the machine is dropped. (labels.stet)
- **A union with gaps is only noted** until a byte that has it is written. A total then takes two
  bytes for each label, and its subtotals are never stored. If too many notes pile up, the machine
  stores the sets that it still holds, and drops the rest. The exception is a history that more than
  32 stored sets share, whose subtotals are stored too, oldest first. So a hash with more than 32
  bytes of state may take from 60 to 6,500 bytes of memory for each input byte, if it skips some.
  (src/pending.stet, src/crossings.stet)
- **A union whose gaps close is a range again at once,** if they were all within 192 bytes of its
  end. So a hash's state has no history from one block to the next. (src/ragged.stet)
- **A large total that's in many written unions is stored,** and is compared just once with each of
  the other sets in them.
- **A program is interpreted at first, and compiled once it has run long enough to pay for that.**
  The compiler follows the likeliest paths, and works out most of their unions beforehand. It makes
  operations for a second, faster interpreter, and no machine code. (src/tracer.stet,
  src/engine.stet)

An output byte's labels take 2 bytes, or 10 if they aren't a short range near its neighbors'. Each
byte of the program's memory takes 9, and a stored set from 40 to 600. `sources_between` remembers
the parts of its answers where large sets filled each other's gaps, which no limit counts.

**A reach or a route runs the program again,** as far as the output that it's about, and takes 17
bytes for each byte of the program's memory while it does. On the four programs, a reach takes 1 to
2 s and a route 3 to 8 s. Listing all 46 million steps of CRC-32's takes 13 s. slow/questions.sh
times a reach and a route of each.

A reach is one replay, and a route is usually three. It takes another for each further 64 lines that
the label passes. If very many other routes start from the same byte, it takes one more for each
doubling of the steps listed, so that its memory stays small. (src/replay.stet, src/routes.stet)

**A patch's time depends on its own size,** and not on the run's or the memory's. Patching a byte
and running four steps takes under 100 ns (test/many_patches.stet). The machine keeps every patch,
so that a question can make it again, which takes about 55 bytes for a small one.

## What's proved and what's tested
The rules for labels are proved of the interpreter, but a program is compiled after about 10,000
instructions. So **for most real inputs, a run's sources are tested, and not proved.**

The proofs hold for every input, but don't say that a call ends, or that it never panics. They start
from an assembled program, so it's only tested that your text becomes the right instructions.

**The label store is proved** (labels.stet):
- A union has exactly the labels of its operands, whether it's remembered or new. It's refused only
  when the store is full, and the sets that were there stay as they were.
- No set is stored twice, and two of a store's sets are equal exactly when their labels are.
- `ranges` lists exactly a set's labels, in order, as ranges that don't touch.

That's for sets which came from the same store. **Given another store's set, it may return wrong
labels with no warning,** or panic.

**The interpreter is proved, an instruction at a time** (src/rules.stet):
- A copy has exactly the sources of its original, a sum has those of both operands, and a constant
  clears all labels. With indexes included, a load or a store adds its address's sources, even to a
  constant.
- Every other instruction follows the table above, and none changes the labels of a byte that it
  doesn't write.
- Putting a union off, finding that its gaps have closed, working it out later and packing the
  output's sets change no byte's labels.
- `sources` and `sources_between` list exactly those labels, and two bytes have the same `label_set`
  exactly when they have the same sources.
- `sources_between` takes no entry, and changes nothing but its own record of earlier answers.
- An instruction other than `write` faults exactly when it goes outside the memory, divides by zero
  or returns to nowhere. One that faults changes no register, memory or output.
- A shift misses no source: a byte of its result depends only on the distance, and on the bytes
  whose labels it gets.

**A run can also fault on any line when it reaches `max_label_entries`.** That's only tested. So are
a fault's line and reason, the values that the interpreter calculates, where it jumps, and
`each_source`.

The proofs about labels assume that the machine's records of them are consistent. That's proved of a
new machine, and after each patch and each interpreted instruction. It's only tested of compiled
code, and of the loop in `run` and `run_for` that switches between the two.

**A patch is proved** (src/machine.stet):
- It's refused exactly when its address is negative, it would end past the memory, or the machine
  has halted or faulted, and the error says which. A refused or empty patch changes nothing.
- Otherwise the memory has its bytes, with no labels. The rest of the memory, the registers, the
  output and its sources, and the machine's place in the run stay as they were.

It's only tested that a run records its halt or its fault, that the program loads the patched
values, and that routes and reach see each patch at the right step.

**Parts of compiled code are proved:**
- Running on, interpreted or compiled, never changes a byte that has been written or its sources,
  even if the program faults or the store fills.
- A move, arithmetic, a bit operator or a shift calculates the right value. A load or a store uses
  the right address, and touches nothing if that's outside the memory. This assumes that a compiled
  path never overwrites one of its own results. (src/meaning.stet)
- Joining several operations into one doesn't change what they do. This assumes three facts, which
  src/proofs/fusing.stet lists.
- The shortcuts for adding labels to a total give the exact union.

Those assumptions are only tested. So is the rest of compiled code: which labels each byte gets,
what it reads and writes, where it jumps, its faults, and what one path hands on to the next.

**Routes and reach are mostly tested.** They run the program again, and two things are proved of
each step of that replay, if it has been right so far:
- It works out that the labels it follows go to just the bytes that the rules give them to.
  (src/rules.stet)
- It calculates the right value for a move, arithmetic, a bit operator or a shift.

It's only tested that the replay then keeps those, and so stays right. So are a route's length,
steps and lines, and a reach's ranges. Neither question can change a machine, since they only read
it.

**The tests:**
- Random programs without branches give the same output and sources as a slow model, with and
  without indexes. Changing all the input but an output byte's sources doesn't change that byte.
- Random programs with loops, calls and faults, and the four above, give the same output, sources
  and faults as a plain machine, whether they're interpreted or compiled, and wherever they're
  paused.
- On inputs of up to about 200,000 bytes, random programs give the same answers compiled as
  interpreted, and counters whose labels lie far apart have the sources that are worked out without
  the package. So do the four programs on 16 MiB, by a checksum.
- With too low a `max_label_entries`, random programs stop on a line that they did reach, and what
  they wrote has the plain machine's sources. That's so whether the store fills at a `write` or
  while the notes are being stored.
- A random program that's asked every kind of question at its pauses carries on as one that isn't.
- A CRC and random hashes that skip line ends store few sets. A counting sort, subtotals that are
  settled in any order, and returns with up to 2,000 places stay within a count of steps. So do
  random hashes with a schedule, tables of expected counts, and one byte of random pictures.
- For random programs that have halted, paused, faulted or filled their store, a range reaches just
  the bytes that have a source in it.
- Their routes exist exactly for a byte's sources, and have the length and lines of a slow model
  that keeps every step. Each step ran as shown, and handed the label to the next. Listing fewer
  steps, or running on, gives the same route.
- With random patches at their pauses, random programs still have the plain machine's output,
  sources and faults, the model's routes, and a reach that agrees with their sources.
- A route of 16 million steps takes under 1 MiB, and one among 65,536 other long ones under 8 MiB.
- Random compiled operations do the same joined as apart.
- The label store agrees with plain sets, and stores none twice, for random sets and for every pair
  of subsets of eight labels. A union that was noted comes to the same set as one that wasn't.
- The assembler is tested by examples, including its rule that `xor d, a, a` is a constant.
  Random programs come to the same code and lines, or the same error, with any mix of line ends.
