# Notes

## Open questions about the spec
None.

## Rules that must always hold
1. A copied byte has exactly the sources of its original, however wide the copy was.
2. A sum has the sources of both its operands, and no others.
3. A byte that's overwritten with a constant keeps none of its old sources.
4. No source is missed: if an output byte was calculated from an input byte, it lists that byte.
5. A byte that was used as a table index is listed if I ask for indexes, and not otherwise.
6. Equal label sets share one stored entry. That's about the sets that are stored, which include
   every output byte's. Two unions that are still put off may have the same labels.
7. Speed costs no exactness: however a union is remembered, put off or worked out, every byte has
   just the sources that the rules give it.
8. If my program goes outside its memory, divides by zero or returns to nowhere, I'm told on which
   line, and can still trace what it wrote before that.
9. An input byte has a route to an output byte, and reaches it, exactly when it's among that byte's
   sources.
10. Every step of a route really ran, with the result shown, and handed the label to the next.
11. Asking for sources, a route or a reach changes nothing. It takes no entry, is never refused for
    want of one, and a paused machine carries on as it would have.
12. After a patch, the program finds those values in its memory, until it or another patch
    overwrites them.
13. A patch never changes a byte that has already been written to the output, or that byte's
    sources.
14. A patch that's refused changes nothing, not even the bytes that would have fitted.
15. A program means the same, and has the same line numbers, whichever of the three line ends it
    uses.

## Other rules
- `xor d, a, a` and `sub d, a, a` count as the constant 0, so they clear d's labels.
- A mask's byte counts as constant if it has no labels, even when it's in a register.
- An index labels only the bytes that are moved, and not the zeros above a narrow load.
- A `read` at the end of the input leaves its register as it was.
- A load, a store or a patch may cross from one declaration into the next, and needn't be aligned.
- An instruction that faults does so again if it's rerun.
- `run_for` doesn't count the final `halt` as a step.
- `label_entry_count` and `max_label_entries` count the subtotals that are stored on the way, even
  if what's written has no gaps. They don't count unions that are put off or remembered.
- The memory for unions that are put off stays in proportion to the input and the declared memory,
  plus what about 130,000 instructions can add.
- Input that hasn't been read, or is past the end, reaches nothing and has no route.
- Of several routes that tie, it's always the same one that's shown, however many steps are listed
  and however far the machine has run on.
- A step isn't marked as an index if the label also came in as data, by a route that's as short.
- A step shows its instruction with the spacing that it was written with. If it was spread over
  several lines, each break and its comment become one space, and its line is the first of them.
- On the four programs in test/programs/, with 16 MiB, a reach or a route takes under a minute.
- A route's memory may grow with the program, its declared memory and the steps listed, but not with
  the length of the run or the route.
- A patch of no bytes is refused for the same reasons as any other.
- A machine has halted once `run_for` has said so. So a new one can be patched even if its program
  has nothing to run, and so can one that's paused just before an instruction that would fault.
