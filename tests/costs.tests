// Checks what it costs to trace programs whose values share a long history.

import provenance { Options, Range }
import random { Rng }

const crc32: [u8] = embed "../test/programs/crc32.asm"

// Returns lines of letters, and the ranges that they take up without their line ends.
fn random_lines(edit rng: Rng, count: Int) -> (List<u8>, List<Range>) {
  var text = List<u8>(), lines = List<Range>()
  for _ in 0..count {
    start = text.size
    for _ in 0..1 + rng.below(200) { text.push(u8('a' + rng.below(26))) }
    lines.push(Range { start, end: text.size })
    text.push('\n')
  }

  (text, lines)
}

test "a CRC that skips line ends stores no set for each byte" {
  var rng = random.new(1)
  (text, lines) = random_lines(edit rng, 300)
  code = crc32.utf8_lossy().replace("read r0, done", "read r0, done  jump_eq r0, '\\n', next")
  machine = provenance.run(provenance.assemble(code), text, Options { include_indexes: true })
  for at in 0..4 { expect machine.sources(at) == lines }
  expect machine.label_entry_count() < lines.size
}

// A hash that keeps its state in some registers, and mixes each byte but line ends into all of it.
// It ends by writing every byte of that state.
fn random_hash(edit rng: Rng) -> Text {
  state = List.filled_by(2 + rng.below(4), at => "r{at + 1}")
  var text = "next: read r0, end  jump_eq r0, '\\n', next\n"
  for register in state {
    text.add("{["add", "mul", "xor"][rng.below(3)]} {register}, {register}, r0\n")
    text.add("{["shl", "shr", "sar"][rng.below(3)]} r15, {register}, {rng.below(32)}\n")
    text.add("add r0, {register}, {state[rng.below(state.size)]}  xor {register}, r0, r15\n")
  }

  text.add("jump next  end:\n")
  for register in state {
    text.add("write {register}  shr {register}, {register}, 8\n".repeat(4))
  }

  text
}

test "a hash stores the sets that it holds, and not all that led to them" (seed: u32) {
  var rng = random.new(seed)
  (text, lines) = random_lines(edit rng, 50)
  machine = provenance.run(provenance.assemble(random_hash(edit rng)), text)
  for at in 0..machine.output.size { expect machine.sources(at) == lines }

  // There are about 5,000 bytes. Each set is one entry, and the notes are stored only a few times.
  expect machine.label_entry_count() < 200
}
