// Checks what it costs to trace programs whose values share a long history.

import provenance { Options, Range }
import random { Rng }

const crc32: [u8] = embed "../test/programs/crc32.asm"

// Returns lines of letters, and the ranges that they take up without their line ends.
fn random_lines(edit rng: Rng, count: Int) -> (List<u8>, List<Range>) {
  var text = List<u8>(), lines = List<Range>()
  for _ in 0..count {
    start = text.size
    for _ in 0..1 + rng.below(200) { text.push(u8('a' + rng.below(26))) }
    lines.push(Range { start, end: text.size })
    text.push('\n')
  }

  (text, lines)
}

test "a CRC that skips line ends stores no set for each byte" {
  var rng = random.new(1)
  (text, lines) = random_lines(edit rng, 300)
  code = crc32.utf8_lossy().replace("read r0, done", "read r0, done  jump_eq r0, '\\n', next")
  machine = provenance.run(provenance.assemble(code), text, Options { include_indexes: true })
  for at in 0..4 { expect machine.sources(at) == lines }
  expect machine.label_entry_count() < lines.size
}
