import ./assembler { assemble }

// Lists the registers that are needed at `here`, with a * on those whose bytes may be told apart.
fn needed(text: Str) -> Text {
  code = assemble("{text} \n jump here").code
  needs = needs_of(code)[code[code.size - 2].place]
  registers = List.filled_by(16, number => Register(number)).filter(register => needs.has(register))
  registers.map(number => "r{number}{if needs.has_bytes_of(number) { "*" } else { "" }}").join(" ")
}

test needed {
  "here: halt"                                       => ""
  "here: add r0, r1, r2  write r0  halt"             => "r1 r2"
  "here: store8 [r1], r2  xor r0, r3, r4  halt"      => "r1 r2* r3* r4*"
  "here: read r0, end  write r0  end: halt"          => ""
  "here: read r0, end  end: write r0  halt"          => "r0*"
  "top: write r5  here: jump_eq r1, 0, top  halt"    => "r1 r5*"
  "call r15, here  write r2  halt  here: return r15" => "r2* r15"
  "write r3  call r15, here  halt  here: return r15" => "r3* r15"
  "here: call r15, f  write r2  halt  f: move r2, 0  halt" => ""
}

test "a return to a computed place may need any register" {
  expect needed("move r1, 0  here: return r1").split(' ').count() == 16
}
