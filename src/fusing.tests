import ./assembler { assemble }
import ./liveness
import ./shape { Held, Shape }
import ./tracer { Tracer }

// Names the first op of a program, where r1 starts with any value and one taint.
fn first_op(text: Str, is_memory_tainted: Bool) -> Text {
  instructions = assemble("read r0, end  {text}  end:").code
  var start = Shape { is_memory_tainted }
  start.registers[1] = Held { is_constant: false, bits: 0xff, layout: [0; 4] }
  var tracer = Tracer.new(0, start, true)
  tracer.follow(instructions, liveness.needs_of(instructions))
  fuse(edit tracer.code)
  "{tracer.code[0]}".cut('(').0
}

test first_op {
  "load8 r0, [r0]  write r0", false                            => "write_from_table"
  "load8 r0, [r0]  add r0, r0, 1  write r0", false             => "load8"
  "load8 r0, [3]  write r0", true                              => "write_from_memory"
  "load8 r0, [r1]  write r0", true                             => "load8_indexed"
  "write r0  jump_eq r0, 7, end", false                        => "write_and_test"
  "write r0  jump_eq r1, 7, end", false                        => "write_input"
  "load32 r2, [r0]  add r2, r2, 1  store32 [r0], r2", true     => "count"
  "load32 r2, [r0]  add r2, r2, 1  store32 [r0 + 4], r2", true => "load32_tainted"
}
