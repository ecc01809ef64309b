import ./assembler { assemble }

// Names the ops of a program's first trace, where r1 starts with any value and one taint.
fn ops_of(text: Str) -> Text {
  instructions = assemble(text).code
  needs = liveness.needs_of(instructions)
  var start = Shape { is_memory_tainted: false }
  start.registers[1] = Held { is_constant: false, bits: any_bits, layout: [0; 4] }
  var tracer = Tracer.new(0, start, true)
  tracer.follow(instructions, needs)
  tracer.hand_over(start.join(tracer.shape(needs[tracer.at])))
  tracer.code.map(op => Text("{op}".cut('(').0)).join(" ")
}

test ops_of {
  "move r2, 3  again: sub r2, r2, 1  jump_ne r2, 0, again"     => ""
  "call r15, f  halt  f: write r15  return r15"                => "write"
  "read r0, end  shr r0, r0, 4  and r0, r0, 3  load8 r0, [r0 + 7]  write r0  end:" => "load8 write_input"
  "read r0, end  read r2, end  add r0, r0, r2  write r0  end:" => "add write_input"
  "read r0, end  shl r2, r1, 8  or r2, r2, r0  write r2  end:" => "bit_or write_input"
  "and r2, r1, r1  write r2"                                   => "{"mask ".repeat(8)}bit_and union write"
  "jump_lt r1, 5, end  store8 [3], r1  load8 r2, [4]  end:"    => "if_within store8_tainted load8_tainted"
}

test "a total of sixteen reads takes one union" {
  expect ops_of("next: read r0, end  add r1, r1, r0  jump next  end: write r1")
    == "add {"then_add ".repeat(15)}set add_input"
}
