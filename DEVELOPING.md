# Working on the package

README.md says what the package does, and what's proved and tested. NOTES.md has the rules that a
change must keep. This page says where things are.

## The code
Callers import provenance.stet and labels.stet. Each file begins by saying what it's for.

| Job | Start with | Then |
|-|-|-|
| Assembling | src/assembler.stet | program |
| Interpreting, and the public calls | src/machine.stet | words, taint, trail |
| Storing each set once | labels.stet | src/labels/, spans, pair_map |
| Putting off unions that have gaps | src/pending.stet, which says when a subtotal is stored | src/pending/, ragged |
| Compiling the likeliest paths | src/compiler.stet | tracer, calculating, exits, term, symbols, shape, liveness, fusing |
| Running what was compiled, which isn't machine code | src/compiled.stet | ops, engine |
| Routes and reach | src/routes.stet | replay |
| What the claims mean | src/rules.stet, src/meaning.stet | proofs/, src/proofs/ |

The code uses these terms:
- A **set** is a LabelSet, which is a range or the id of a stored **entry**.
- A **taint** is what a running machine keeps beside a byte. It's a set, or a union that's put off.
- A **note** records a union that's put off, and its 16-bit **deltas** say how that union grew.
- To **settle** a union is to work it out and store it. To **list** one is to turn it into ranges.
- A **word** is the machine's 32 bits, and a **lane** is one of its four bytes.
- A **tag** is what a replay keeps beside a byte, and a **payload** is what the tag carries.

## The tests
| Where | What's there | Run by |
|-|-|-|
| x.tests, beside x.stet | Tests of that module, which can see its private fields | `stet test` |
| tests/ | Tests that run whole programs as a caller would, with a file for each subject. Those of cost are in costs.tests | `stet test` |
| src/testing/ | The slow models, generators and helpers that tests share | |
| test/ | Scripts that are built and run for real, on large inputs and a real clock, and the assembly programs that they use | `stet test --scripts` |
| slow/ | A script that's too slow for the gate | Hand |

The names test/ and tests/ are Stet's own. The slow models and the spec functions share no code with
what they check, even where they look like it, so that one slip can't change both.

## Timings
Build a script with `stet build` before you time it.
- test/four_programs.stet times the four programs in test/programs/, and questions about them.
  slow/questions.sh asks those questions on 16 MiB.
- test/workloads.stet times small loops, in ns for each input byte. README.md's figure for declared
  memory is its `mixer` on 64 MiB, with `space pad 67108864` put before it.
- test/histories.stet times the hashes, table and picture in test/histories/, whose values are
  calculated from long chains of earlier ones.
- test/long_routes.stet and test/many_patches.stet limit a route's memory and a patch's time.

This is the program that README.md warns of, which is slow without reaching a limit on its entries.
Its first 4,200,000 steps on 1 MiB of random bytes take 0.1 s, and the next 800,000 take 11 s.

```text
space t 64
next: read r0, sum  load8 r2, [r1]  add r2, r2, r0  store8 [r1], r2
      add r1, r1, 1  and r1, r1, 63  read r0, sum  jump next
sum:  load8 r2, [r4]  write r2  add r3, r3, r2  add r4, r4, 1  jump_lt r4, 64, sum
      write r3
pick: move r5, r3  move r4, 0
more: mul r6, r6, 69069  add r6, r6, 1  shr r1, r6, 26  load8 r2, [r1]  add r5, r5, r2
      add r4, r4, 1  jump_lt r4, 12, more
      write r5  jump pick
```
