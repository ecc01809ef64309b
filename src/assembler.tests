fn error_in(text: Str) -> Text {
  _ = assemble(text) catch e { return "{e.line}:{e.column} {e.message}" }
  "none"
}

fn constant_of(text: Str) -> u32 { assemble("write {text}").code[0].constant }

test "labels may be used before or after they're defined, and the code ends with a halt" {
  assembled =
    assemble("next:  ; Copies the input.\n  read r3, done\n  write r3\n  jump next\ndone:")
  expect assembled.code == [
    Instruction { opcode: :input, target: 3, place: 3 },
    Instruction { opcode: :output, source: 3 },
    Instruction { opcode: :jump, place: 0 },
    Instruction { opcode: :halt },
  ]

  expect assembled.lines == [2, 3, 4, 5]
}

test constant_of {
  "0"           => 0
  "4294967295"  => 0xffff_ffff
  "0xfF"        => 255
  "-1"          => 0xffff_ffff
  "-2147483648" => 0x8000_0000
  "'A'"         => 65
  "';'"         => 59
  `'\n'`        => 10
  `'\''`        => 39
  `'\xe9'`      => 233
}

test error_in {
  ""                  => "none"
  "halt\n  leap"      => "2:3 there's no instruction called leap"
  "jump away"         => "1:6 there's no label called away"
  "a: a:"             => "1:4 the label a is already defined"
  "r1:"               => "1:1 expected an instruction or a label"
  "halt, 1"           => "1:5 expected an instruction or a label"
  "move r16, 0"       => "1:6 expected a register, from r0 to r15"
  "write 4294967296"  => "1:7 expected a value that fits in 32 bits"
  "write -2147483649" => "1:7 expected a value that fits in 32 bits"
  "write 'é'"         => "1:7 expected one byte between the quotes"
  "write 'a\nhalt"    => "1:9 expected a closing quote"
  `write '\q'`        => "1:8 this isn't an escape"
}
