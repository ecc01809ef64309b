# Reviews

## 2027-01-07, at 2535776
I found no wrong answer, lost data or panic. Two kinds of ordinary program take minutes where
seconds would do.

### Bugs
**1. SHA-256 takes 102 s on 4 MiB, though each output byte's sources are one range.** The program
was the textbook loop, with its 64-word schedule in memory and its eight words in registers, on
random bytes, with or without indexes. It skips no input. The digest and the sources are right, but
that's 24,000 ns for each input byte, where README.md gives 200 to 2,000 for a hash that does skip.

It should take seconds. A reach, which runs it all again, takes 6 s. With
`add r7, r7, r0  mul r2, r7, 0  add r0, r0, r2` after its `read`, it gives the same digest and
sources in 1.9 s. This cut-down version takes 40 s on 16 MiB of random bytes, and 1.2 s with those
three instructions:

```text
space w 256
next: move r1, 0
fill: read r0, end  store8 [r1], r0  add r1, r1, 1  jump_lt r1, 64, fill
grow: load32 r2, [r1 - 60]  load32 r3, [r1 - 8]  add r2, r2, r3  load32 r3, [r1 - 64]
  add r2, r2, r3  store32 [r1], r2  add r1, r1, 4  jump_lt r1, 256, grow
move r1, 0
round: load32 r2, [r1]  add r2, r2, r15  add r2, r2, r12  add r3, r8, r9
  move r15, r14  move r14, r13  move r13, r12  add r12, r11, r2  move r11, r10
  move r10, r9  move r9, r8  add r8, r2, r3  add r1, r1, 4  jump_lt r1, 256, round
jump next
end: write r8
```

**2. Tracing one byte of a picture takes 104 s and 6.8 GB, and tracing them all takes 18 s.** This
undoes PNG's Average filter on rows of 1,920 RGB pixels, and writes just the last byte. The input
was 400 rows, or 2,304,000 random bytes, without indexes.

```text
space row 5763
next: read r0, end  load8 r2, [r1]  load8 r3, [r1 + 3]  add r2, r2, r3  shr r2, r2, 1
  add r2, r2, r0  store8 [r1 + 3], r2  add r1, r1, 1  jump_lt r1, 5760, next
  move r1, 0  jump next
end: write r2
```

It should cost no more than it does with `write r2` after the `store8`, which takes 18 s and 2.2 GB
and answers for every byte. It stored 27.6 million sets, against 20.2 million. README.md warns of
700 bytes for each input byte where many sets share a history, but this is 3,000, and it gives no
warning of the time.

### Known gaps, for the owner to decide
- **A patch erases sources, even if it changes no value.** Run
  `space a 1  read r0, e  store8 [a], r0  load8 r1, [a]  write r1  e:` on `a` for 2 steps, and patch
  address 0 with `a`. It writes `a` with no sources, and there's no route. That follows SPEC.md, but
  the ticket says that "everything else stays as it was". It's NOTES.md's open question.
- **A route through a long program takes minutes,** since it needs a replay for every 64 lines.
  Through an unrolled hash of 2,248 lines, on 4 MiB, a route took 148 s and a reach 4 s.
- **A store takes another store's set without warning.** Make {1, 3} in one new store and {50, 70}
  in another. They're `==`, and the second store lists the first set as `[50..51, 70..71]`.
- **Running sums that are all written fill the memory.** Two alternating ones, as in stereo sound,
  take 600 MB for each MiB of input.

### What I tried
All of it went through a separate program that imports the package.
- 3,400 random programs against a new model in Python, with all 16 registers, up to 400 blocks,
  computed returns, faults, pauses and good and bad patches. Output, sources, refusals, reach, and
  1,000 routes' lengths and lines all agreed.
- 3,000 more, compiled against interpreted, with patches, on up to 150,000 bytes. They agreed.
- About 30 realistic programs at 64 KiB, 256 KiB and 1 MiB, for time and memory: ciphers, filters,
  counters, LZ and move-to-front.
- An input of 4 GiB less a byte, which is traced rightly, and one of 4 GiB, which is refused.
- About 50 odd program texts, the extremes of Int as addresses, steps and counts, a patch after the
  store has filled, and a patch to one of two copies of a machine.
