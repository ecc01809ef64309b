# Notes

## Open questions about the spec
None.

## Rules that must always hold
1. A copied byte has exactly the sources of its original, however wide the copy was.
2. A sum has the sources of both its operands, and no others.
3. A byte that's overwritten with a constant keeps none of its old sources.
4. No source is missed: if an output byte was calculated from an input byte, it lists that byte.
5. A byte that was used as a table index is listed if I ask for indexes, and not otherwise.
6. Equal label sets share one stored entry, and a remembered union is the same as a fresh one.
7. If my program goes outside its memory, divides by zero or returns to nowhere, I'm told on which
   line, and can still trace what it wrote before that.
8. An input byte has a route to an output byte, and reaches it, exactly when it's among that byte's
   sources.
9. Every step of a route really ran, with the result shown, and handed the label to the next.
10. Asking for a route or a reach changes nothing: it stores no label set, never fails for want of
    room for one, and a paused machine carries on as it would have.
11. After a patch, the program finds those values in its memory, until it or another patch
    overwrites them.
12. A patch never changes a byte that has already been written to the output, or that byte's
    sources.
13. A patch that's refused changes nothing, not even the bytes that would have fitted.
14. Asking for sources, of one byte or of several, changes nothing, and a paused machine carries on
    as it would have. It takes no entry, and is never refused for want of one.
15. A program means the same, and has the same line numbers, whichever of the three line ends it
    uses.
16. Speed costs no exactness: however a union is put off or worked out, every byte has just the
    sources that the rules give it.

## Other rules
- Each byte of a sum has the sources of both operands. So a sum's low byte lists the operands' high
  bytes, which can't change it.
- An index that chooses where to store is a table index. With indexes included, `seen[i] = 1` drops
  the byte's old labels, and gives it those of `i`.
- A byte that only steers a branch doesn't feed the output.
- "Equal label sets always share one stored entry" is about the sets that are stored, which include
  every output byte's. A union with gaps waits as a note until it's written, and two
  notes may have the same labels.
- A set doesn't know which store it came from. So two stores' sets, or two machines', can be `==`
  with different labels, and one store may take the other's set for one of its own, with no warning.
- Every output byte's set is stored when it's written, so that `sources` can't fail, even though
  large scattered sets then take 1 to 3 GB for each MiB of input.
- `xor d, a, a` and `sub d, a, a` count as the constant 0, so they clear d's labels.
- A mask's byte counts as constant if it has no labels, even when it's in a register.
- An index labels only the bytes that are moved, and not the zeros above a narrow load.
- A `read` at the end of the input leaves its register as it was.
- Data and space are laid out from address 0, in the order they're declared. An access may cross
  from one into the next, and needn't be aligned.
- An instruction that faults changes no register, memory or output, and faults again if it's rerun.
- `label_entry_count` and `max_label_entries` count only stored sets. A set with no gaps takes no
  entry, and nor does a union that's still a note, so the limit is usually reached at a `write`. It
  can also be reached at any other line, when the machine stores what its notes hold. Subtotals that
  are stored on the way count too, even if what's written has no gaps, and so does a large total
  that's stored because several writes had it. Remembered unions and answers don't.
- The notes' memory has no option, but stays in proportion to the input and the declared memory,
  plus what about 130,000 instructions can add.
- A hash with a schedule takes seconds for a few megabytes if its sources are one range, and so do a
  table's expected counts. One byte of a picture costs about as much as all of them. README.md lists
  the exceptions.
- `run_for` doesn't count the final `halt` as a step.
- A reach and a route are about what has been written so far, whether the machine has halted, paused
  or faulted. Input that hasn't been read, or is past the end, reaches nothing and has no route.
- A route has the fewest steps. Of several that tie it's always the same one, however many steps are
  listed and however far the machine has run on.
- A step isn't marked as an index if the label also came in as data, by a route that's as short.
- A step shows its instruction with the spacing that it was written with. If it was spread over
  several lines, each break and its comment become one space, and its line is the first of them.
- An output position that hasn't been written, a negative offset or count, and a backward range are
  a caller's mistakes, and panic, as `sources` does.
- A run that's never asked for a route or a reach pays only for keeping its input and its
  instructions' text. On the four timed programs, with 16 MiB, a question takes under a minute.
- A route's memory may grow with the program, its declared memory and the steps listed, but not with
  the length of the run or the route.
- A patched byte has no sources, even if its value is the same as before.
- A patch takes no step, and belongs to one machine. It may cross from one declaration into the
  next, and where patches overlap, the later one wins.
- A patch is refused, with an error that can be caught, if its address is negative, if it would end
  past the declared memory, or if the machine has halted or faulted. If several apply, the error is
  the first of those. A patch of no bytes does nothing, but is refused for the same reasons.
- A machine has halted once `run_for` has said so. So a new one can be patched even if its program
  has nothing to run, and so can one that's paused just before an instruction that would fault.
- A reach and a route are about the run as it happened, with each patch at the pause where it was
  made. A patch is never a step of a route.
- A patch takes no longer because the run has been long or the memory is large, and a run that's
  never patched is as fast and as small as if there were no patches.
