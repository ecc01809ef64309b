# Notes

## Open questions about the spec
- **Does each byte of a sum have the sources of both operands, or only the sum as a whole?** We take
  it that each byte does. So a sum's low byte lists the operands' high bytes, which can't change it.
- **Is an index that chooses where to store a "table index"?** We take it that it is. With indexes
  included, `seen[i] = 1` drops the byte's old labels, and gives it those of `i`.
- **Does a byte that only steers a branch feed the output?** We take it that it doesn't, since the
  spec names only copies, sums and indexes.
- **Does a union have to be stored as soon as it's made?** We take it that "equal label sets always
  share one stored entry" is about the sets that are stored, which include every one that a caller
  can see. A union with gaps waits as a note until it's written, and two notes may have the same
  labels.
- **Does a set have to know which store it came from?** We take it that it doesn't, since a store's
  id wouldn't fit in a set's 8 bytes. So two stores' sets, or two machines', can be `==` with
  different labels, and one store may take the other's set for one of its own, with no warning.
- **Does every output byte need its set stored when it's written?** We take it that it does, so that
  `sources` can't fail. Where each has a large scattered set, that takes 1 to 3 GB for each MiB of
  input. Storing only those that a caller asks for would be far cheaper for a few questions.

## Rules that must always hold
1. A copied byte has exactly the sources of its original, however wide the copy was.
2. A sum has the sources of both its operands, and no others.
3. A byte that's overwritten with a constant keeps none of its old sources.
4. No source is missed: if an output byte was calculated from an input byte, it lists that byte.
5. A byte that was used as a table index is listed if I ask for indexes, and not otherwise.
6. Equal label sets share one stored entry, and a remembered union is the same as a fresh one.
7. If my program goes outside its memory, divides by zero or returns to nowhere, I'm told on which
   line, and can still trace what it wrote before that.

## Other rules
- `xor d, a, a` and `sub d, a, a` count as the constant 0, so they clear d's labels.
- A mask's byte counts as constant if it has no labels, even when it's in a register.
- An index labels only the bytes that are moved, and not the zeros above a narrow load.
- A `read` at the end of the input leaves its register as it was.
- Data and space are laid out from address 0, in the order they're declared. An access may cross
  from one into the next, and needn't be aligned.
- An instruction that faults changes no register, memory or output, and faults again if it's rerun.
- `label_entry_count` and `max_label_entries` count only stored sets. A set with no gaps takes no
  entry, and nor does a union that's still a note, so the limit is usually reached at a `write`. It
  can also be reached at any other line, when the machine stores what its notes hold. Subtotals that
  are stored on the way count too, even if what's written has no gaps. Remembered unions don't.
- `sources_between` stores the union that it lists, so it may fail with Full. `sources` never does.
- The notes' memory has no option, but stays in proportion to the input and the declared memory,
  plus what about 130,000 instructions can add.
- `run_for` doesn't count the final `halt` as a step.
