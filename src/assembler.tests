import random
import ./testing/generators { random_program }

fn error_in(text: Str) -> Text {
  _ = assemble(text) catch e { return "{e.line}:{e.column} {e.message}" }
  "none"
}

fn constant_of(text: Str) -> u32 { assemble("write {text}").code[0].constant }

test "labels may be used before or after they're defined, and the code ends with a halt" {
  assembled =
    assemble("next:  ; Copies the input.\n  read r3, done\n  write r3\n  jump next\ndone:")
  expect assembled.code == [
    Instruction { opcode: :input, target: 3, place: 3 },
    Instruction { opcode: :output, source: 3 },
    Instruction { opcode: :jump, place: 0 },
    Instruction { opcode: :halt },
  ]

  expect assembled.lines == [2, 3, 4, 5]
}

test constant_of {
  "0"           => 0
  "4294967295"  => 0xffff_ffff
  "0xfF"        => 255
  "-1"          => 0xffff_ffff
  "-2147483648" => 0x8000_0000
  "'A'"         => 65
  "';'"         => 59
  `'\n'`        => 10
  `'\r'`        => 13
  `'\''`        => 39
  `'\xe9'`      => 233
}

test "data and space are laid out in order, and their names are their addresses" {
  assembled = assemble(`space gap 3  data text "é;\n", 7, 'x'  load8 r1, [text + r2 - 1 + 9]`)
  expect assembled.memory_size() == 9
  expect assembled.segments == [Segment { address: 3, bytes: [0xc3, 0xa9, ';', '\n', 7, 'x'] }]
  expect assembled.code[0] == Instruction { opcode: :load8, target: 1, base: 2, place: 11 }
}

test "a string has these escapes" {
  expect assemble(`data all "\n\r\t\0\\\'\"\x41"`).segments[0].bytes
    == [10, 13, 9, 0, 92, 39, 34, 65]
}

fn listing_of(text: Str) -> Text { assemble(text).listing }

test listing_of {
  ""                                        => "halt"
  "data d 1  a: b: move  r1,\t0x0F  ; Why." => "move  r1,\t0x0F\nhalt"
  "read r0, end  write ';' halt ; Done.\nend:" => "read r0, end\nwrite ';'\nhalt\nhalt"
  "xor r1, r1, r1\r\nload8 r1, [r1]\r\n"    => "xor r1, r1, r1\nload8 r1, [r1]\nhalt"
  "add r1,  ; It's r1.\r\n\n  r1,  2"       => "add r1, r1,  2\nhalt"
  "store8\n[' ' + ';' - '\\''], ; A ; B\n';'" => "store8 [' ' + ';' - '\\''], ';'\nhalt"
  "store8 ['\\\\' + ; A\n'\\x3b'], 1"       => "store8 ['\\\\' + '\\x3b'], 1\nhalt"
}

test error_in {
  "data a 256"                  => "1:8 expected a byte, from 0 to 255"
  "data a 1 space a 1"          => "1:16 a is already declared"
  "space a 4294967295 data b 1" => "1:27 the memory's size doesn't fit in 32 bits"
  "write a data a 1"            => "1:7 no data or space called a is declared above"
  "load8 r0, [r1 + r2]"         => "1:17 an address can have only one register"
  "load8 r0, [1 - r2]"          => "1:16 expected a constant"
  ""                            => "none"
  "halt\n  leap"                => "2:3 there's no instruction called leap"
  "jump away"                   => "1:6 there's no label called away"
  "a: a:"                       => "1:4 the label a is already defined"
  "r1:"                         => "1:1 expected an instruction or a label"
  "halt, 1"                     => "1:5 expected an instruction or a label"
  "move r16, 0"                 => "1:6 expected a register, from r0 to r15"
  "write 4294967296"            => "1:7 expected a value that fits in 32 bits"
  "write -2147483649"           => "1:7 expected a value that fits in 32 bits"
  "write 'é'"                   => "1:7 expected one byte between the quotes"
  "write 'a\nhalt"              => "1:9 expected a closing quote"
  "write 1\rwrite 2\rbogus"     => "3:1 there's no instruction called bogus"
  "data a \"x\ny\""             => "1:10 expected a closing quote"
  "data a \"x\ry\""             => "1:10 expected a closing quote"
  "data a \"x\r\ny\""           => "1:10 expected a closing quote"
  `write '\q'`                  => "1:8 this isn't an escape"
}

test "a program means the same, on the same lines, whichever line ends it has" (seed: u32) {
  // A line may end anywhere, even in a comment, a quote or an instruction that it spoils.
  var rng = random.new(seed), text = random_program(edit rng)
  for _ in 0..rng.below(6) {
    pieces = [" ; Why.\n", "\n", "\n\n", "\nwrite\n';'\n", "\ndata a \"x\n", "\nwrite '\\\n"]
    text.insert(rng.below(text.size + 1), pieces[rng.below(pieces.size)])
  }

  ends = List.filled_by(1 + rng.below(3), _ => Text(["\r", "\r\n", "\n"][rng.below(3)]))
  var other = ""
  for byte in text.bytes {
    // An LF straight after a CR would be part of the same line end.
    end = if other.ends_with("\r") { "\r" } else { ends[rng.below(ends.size)] }
    other.add(if byte == '\n' { end } else { "{Char(byte)}" })
  }

  expect error_in(other) == error_in(text)
  if error_in(text) == "none" { expect assemble(other) == assemble(text) }
}
