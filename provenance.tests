// Lists the sources of each output byte, as in "0..2,5..6 - 1..2", where the second has none.
fn listed(finished: Machine) -> Text {
  List
    .filled_by(finished.output.size, at => {
      ranges = finished.sources(at).map(range => "{range}")
      if ranges.is_empty() { "-" } else { ranges.join(",") }
    })
    .join(" ")
}

fn expect_run(text: Str, input: [u8], output: [u8], sources: Str) {
  finished = run(assemble(text), input)
  expect finished.output == output
  expect listed(finished) == sources
}

const copier = """
  next:
    read r0, done
    move r1, r0
    write r1
    jump next
  done:
  """

test "a copied byte has exactly the sources of its original" (input: List<u8>) {
  finished = run(assemble(copier), input)
  expect finished.output == input
  for at in 0..input.size {
    expect finished.sources(at) == [Range { start: at, end: at + 1 }]
  }
}

test "a constant clears a register's labels, even if it's the same value" {
  expect_run("read r0, end \n write r0 \n move r0, 'a' \n write r0 \n end:", "a", "aa", "0..1 -")
}

test "a read at the end of the input leaves its register alone" {
  expect_run("read r0, end \n read r0, end \n halt \n end: write r0", "a", "a", "0..1")
}

test "a run can be paused, and stays halted once it has halted" {
  var copying = Machine.new(assemble(copier), copy "ab".bytes)
  expect not copying.run_for(0) and not copying.run_for(3) and copying.output == "a"
  expect not copying.run_for(5) and copying.output == "ab"
  expect copying.run_for(1) and copying.run_for(9) and listed(copying) == "0..1 1..2"
}

test "a program that never halts can be stopped" {
  var spinning = Machine.new(assemble("again: jump again"), [])
  expect not spinning.run_for(1000)
}
