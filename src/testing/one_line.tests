// Runs programs that are written on one line, where " | " separates their lines.

import provenance { Machine, Options, Program }

pub fn assembled(text: Str) -> Program {
  code = provenance.assemble(text.replace(" | ", "\n"))
  expect code.memory_size() <= 64  // A damaged copy of the text may declare gigabytes.
  code
}

pub fn started(text: Str, input: [u8], options: Options = Options {}) -> Machine {
  Machine.new(assembled(text), copy input, options)
}

pub fn paused(text: Str, input: [u8], steps: Int, options: Options = Options {}) -> Machine {
  var machine = started(text, input, options)
  expect not machine.run_for(steps)
  machine
}

pub fn halted(text: Str, input: [u8], options: Options = Options {}) -> Machine {
  var machine = started(text, input, options)
  expect machine.run_for(10_000)
  machine
}
