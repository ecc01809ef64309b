# Reviews

## 2027-01-07, at 2535776
I found no wrong answer, lost data or panic. Two kinds of ordinary program take minutes where
seconds would do.

### Bugs
**1. SHA-256 takes 102 s on 4 MiB, though each output byte's sources are one range.** The program
was the textbook loop, with its 64-word schedule in memory and its eight words in registers, on
random bytes, with or without indexes. It skips no input. The digest and the sources are right, but
that's 24,000 ns for each input byte, where README.md gives 200 to 2,000 for a hash that does skip.

It should take seconds. A reach, which runs it all again, takes 6 s. With
`add r7, r7, r0  mul r2, r7, 0  add r0, r0, r2` after its `read`, it gives the same digest and
sources in 1.9 s. This cut-down version takes 40 s on 16 MiB of random bytes, and 1.2 s with those
three instructions:

```text
space w 256
next: move r1, 0
fill: read r0, end  store8 [r1], r0  add r1, r1, 1  jump_lt r1, 64, fill
grow: load32 r2, [r1 - 60]  load32 r3, [r1 - 8]  add r2, r2, r3  load32 r3, [r1 - 64]
  add r2, r2, r3  store32 [r1], r2  add r1, r1, 4  jump_lt r1, 256, grow
move r1, 0
round: load32 r2, [r1]  add r2, r2, r15  add r2, r2, r12  add r3, r8, r9
  move r15, r14  move r14, r13  move r13, r12  add r12, r11, r2  move r11, r10
  move r10, r9  move r9, r8  add r8, r2, r3  add r1, r1, 4  jump_lt r1, 256, round
jump next
end: write r8
```

**2. Tracing one byte of a picture takes 104 s and 6.8 GB, and tracing them all takes 18 s.** This
undoes PNG's Average filter on rows of 1,920 RGB pixels, and writes just the last byte. The input
was 400 rows, or 2,304,000 random bytes, without indexes.

```text
space row 5763
next: read r0, end  load8 r2, [r1]  load8 r3, [r1 + 3]  add r2, r2, r3  shr r2, r2, 1
  add r2, r2, r0  store8 [r1 + 3], r2  add r1, r1, 1  jump_lt r1, 5760, next
  move r1, 0  jump next
end: write r2
```

It should cost no more than it does with `write r2` after the `store8`, which takes 18 s and 2.2 GB
and answers for every byte. It stored 27.6 million sets, against 20.2 million. README.md warns of
700 bytes for each input byte where many sets share a history, but this is 3,000, and it gives no
warning of the time.

### Known gaps, for the owner to decide
- **A patch erases sources, even if it changes no value.** Run
  `space a 1  read r0, e  store8 [a], r0  load8 r1, [a]  write r1  e:` on `a` for 2 steps, and patch
  address 0 with `a`. It writes `a` with no sources, and there's no route. That follows SPEC.md, but
  the ticket says that "everything else stays as it was". It's NOTES.md's open question.
- **A route through a long program takes minutes,** since it needs a replay for every 64 lines.
  Through an unrolled hash of 2,248 lines, on 4 MiB, a route took 148 s and a reach 4 s.
- **A store takes another store's set without warning.** Make {1, 3} in one new store and {50, 70}
  in another. They're `==`, and the second store lists the first set as `[50..51, 70..71]`.
- **Running sums that are all written fill the memory.** Two alternating ones, as in stereo sound,
  take 600 MB for each MiB of input.

### What I tried
All of it went through a separate program that imports the package.
- 3,400 random programs against a new model in Python, with all 16 registers, up to 400 blocks,
  computed returns, faults, pauses and good and bad patches. Output, sources, refusals, reach, and
  1,000 routes' lengths and lines all agreed.
- 3,000 more, compiled against interpreted, with patches, on up to 150,000 bytes. They agreed.
- About 30 realistic programs at 64 KiB, 256 KiB and 1 MiB, for time and memory: ciphers, filters,
  counters, LZ and move-to-front.
- An input of 4 GiB less a byte, which is traced rightly, and one of 4 GiB, which is refused.
- About 50 odd program texts, the extremes of Int as addresses, steps and counts, a patch after the
  store has filled, and a patch to one of two copies of a machine.

## 2027-01-07, at 1715634
This one looked where the first didn't. I found no wrong answer, lost data or panic, and one more
ordinary program that's far too slow. The code hasn't changed, so the two bugs above are still open.

### Bugs
**1. A table's expected counts take 88 s and 2 GB on 8 MB, though every output byte has the same
sources.** This is the first step of a chi-squared test: for each cell, it writes its row's total
times its column's, over the grand total. The input was a CSV of 2,000 lines, each of 2,000 random
digits with commas between, without indexes. 1,000 by 1,000 takes 21 s.

```text
space rows 8000  space columns 8000
next: read r0, sums  sub r0, r0, '0'  add r3, r3, r0
  load32 r4, [rows + r1]  add r4, r4, r0  store32 [rows + r1], r4
  load32 r4, [columns + r2]  add r4, r4, r0  store32 [columns + r2], r4
  read r0, sums  add r2, r2, 4  jump_eq r0, ',', next
  move r2, 0  add r1, r1, 4  jump next
sums: move r1, 0
row: move r2, 0
cell: load32 r4, [rows + r1]  load32 r5, [columns + r2]  mul r4, r4, r5  div r4, r4, r3  write r4
  add r2, r2, 4  jump_lt r2, 8000, cell  add r1, r1, 4  jump_lt r1, 8000, row
```

It should take seconds. README.md warns of such a cost only where each output byte has its own large
set, and here there's just one, which is all the digits. With `write r3` in place of `write r4`, the
sources are the same, and it takes 0.3 s and 150 MB. A reach, which runs it all again, takes 0.6 s.

### Known gaps, for the owner to decide
- **README.md's advice for a program that you don't trust leaves time and memory very loose.** This
  one declares 64 bytes. On 1 MiB of random bytes, with `max_label_entries` at 50,000,
  `run_for(5_000_000)` takes 77 s and 530 MB. Its first 4,200,000 steps take 0.5 s. After that the
  count of entries stays at 32,703, so the limit never stops it, but the memory goes on growing.

  ```text
  space t 64
  next: read r0, sum  load8 r2, [r1]  add r2, r2, r0  store8 [r1], r2
    add r1, r1, 1  and r1, r1, 63  read r0, sum  jump next
  sum: load8 r2, [r4]  write r2  add r3, r3, r2  add r4, r4, 1  jump_lt r4, 64, sum
    write r3
  pick: move r5, r3  move r4, 0
  more: mul r6, r6, 69069  add r6, r6, 1  shr r1, r6, 26  load8 r2, [r1]  add r5, r5, r2
    add r4, r4, 1  jump_lt r4, 4, more
    write r5  jump pick
  ```
- **A declared byte can cost about 50 bytes, even if it's never used.** README.md and `memory_size`
  say 9, and only NOTES.md says that the notes grow with it. On 64 MiB of input, the `mixer` of
  test/workloads.stet takes 410 MB. With `space pad 67108864` put before it, it takes 3.6 GB.
- **Asking `sources_between` can make a paused machine fault for good.** Run
  `read r0, e  read r1, e  read r2, e  read r3, e  write r0  write r2  add r1, r1, r3  write r1  e:`
  for 6 steps, with `max_label_entries` at 1. Run on, it writes its third byte and halts. But after
  `sources_between(0, 2)`, which takes the one entry, it faults at that `write`.
- **A LabelStore in your own emulator costs far more than README.md's Speed suggests,** since it
  stores every subtotal. Adding up the even labels below 16,777,216 with `union` takes 7 s and 5 GB.
  The machine does that in 0.2 s and 260 MB.
- **If a program's lines end in a bare CR, its first comment swallows the rest, with no error.**
  `"; copy\rnext: read r0, end\rwrite r0\rjump next\rend:"` assembles, and writes nothing. Without
  comments it runs, but every fault and step is on line 1.

### What I tried
All of it went through separate programs that import the package.
- 2,000 random looping programs against a new model in Python, paused every 1 to 1,000 steps or not
  at all, and 242 of them stopped by a full store. `sources`, `each_source` and 13,800 answers of
  `sources_between` agreed. So did 794 routes in every step's number, text, result, address and
  index mark, and they were the same with fewer steps listed.
- 600 LabelStores by themselves against lists of ranges, with labels up to the largest, ranges of
  about 2^31 labels, and use after Full. Their ranges and `==` agreed.
- CRC-32, Adler-32 and a checksum just under and over 2 GiB, where a range outgrows its id. Their
  sources are right, and they're no slower.
- A dozen more realistic programs, with `sources_between` over all their output, and over every
  four bytes for most: column sums, integral images, FIR, white balance and matrix products.
- Programs of a million lines, or of a million instructions on one line, 12 MB of `data`, and state
  machines of 20,000 states. Each assembled and ran in about a second.
- I read the compiler for slots running out, stale registers and wrong liveness, and saw no slip.
