// Times the programs in histories/, whose values share long histories, and checks their output and
// sources. Each limit is several times what its run should take. A run that goes over is stopped,
// which fails this script.
import codec
import provenance { Machine, Range }
import tasks { Limits }

const hash: [u8] = embed "histories/hash.asm"
const sha256: [u8] = embed "histories/sha256.asm"
const expected_counts: [u8] = embed "histories/table.asm"
const picture: [u8] = embed "histories/picture.asm"

fn timed(name: Str, code: Str, input: [u8], limits: Limits) -> Machine {
  start = Clock.monotonic()
  machine = tasks.isolated(limits: limits, () => provenance.run(provenance.assemble(code), input))
  seconds = (Clock.monotonic() - start).float_seconds()
  Console.print("{name.pad_end(20)} {seconds.to_fixed(2).pad_start(6)} s")
  machine
}

// Whether every output byte has just these sources.
fn all_have(machine: Machine, sources: [Range]) -> Bool {
  machine.sources(0) == sources and List
    .filled_by(machine.output.size, at => at)
    .all(at => { machine.label_set(at) == machine.label_set(0) })
}

fn is_hash_right() -> Bool {
  machine = timed("hash", hash.utf8_lossy(), List.filled(16 << 20, 0), Limits { cpu: :total(12s) })
  machine.output == [0] and all_have(machine, [Range { start: 0, end: 16 << 20 }])
}

fn is_sha256_right() -> Bool {
  var input = List.filled(1_000_000, u8('a'))
  input.push(0x80)
  input.grow_by(55, 0)
  input.put_be64(8_000_000)
  machine = timed("SHA-256", sha256.utf8_lossy(), input, Limits { cpu: :total(4s) })
  codec.hex(machine.output) == "cdc76e5c9914fb9281a1c7e284d73e67f1809a48a497200e046d39ccc7112cd0"
    and all_have(machine, [Range { start: 0, end: 1_000_064 }])
}

fn is_table_right() -> Bool {
  input = ("1,".repeat(999) + "1\n").repeat(1000)
  limits = Limits { cpu: :total(6s), memory: 200 << 20 }
  machine = timed("table", expected_counts.utf8_lossy(), input, limits)
  machine.output == List.filled(1_000_000, u8(1))
    and all_have(machine, List.filled_by(1_000_000, at => Range { start: 2 * at, end: 2 * at + 1 }))
}

// One byte has the limits that all of them have, and mustn't store more sets.
fn is_picture_right() -> Bool {
  (code, input) = (picture.utf8_lossy(), List.filled(288_000, u8(0)))
  limits = Limits { cpu: :total(10s), memory: 450 << 20 }
  all = timed("picture's every byte", code.replace("add r1,", "write r2  add r1,"), input, limits)
  last = timed("picture's last byte", code, input, limits)
  sources = List.filled_by(96_000, at => Range { start: 3 * at + 2, end: 3 * at + 3 })
  last.output == [0]
    and all_have(last, sources)
    and all.sources(288_000) == sources
    and last.label_entry_count() <= all.label_entry_count()
}

fn main() -> u8 {
  results = [is_hash_right(), is_sha256_right(), is_table_right(), is_picture_right()]
  Console.print("Right: {results}")
  if results.has(false) { 1 } else { 0 }
}
