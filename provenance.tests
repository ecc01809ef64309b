// Lists the sources of each output byte, as in "0..2,5..6 - 1..2", where the second has none.
fn listed(finished: Machine) -> Text {
  List
    .filled_by(finished.output.size, at => {
      ranges = finished.sources(at).map(range => "{range}")
      if ranges.is_empty() { "-" } else { ranges.join(",") }
    })
    .join(" ")
}

fn expect_run(text: Str, input: [u8], output: [u8], sources: Str) {
  finished = run(assemble(text), input)
  expect finished.output == output
  expect listed(finished) == sources
}

const copier = """
  next:
    read r0, done
    move r1, r0
    write r1
    jump next
  done:
  """

test "a copied byte has exactly the sources of its original" (input: List<u8>) {
  finished = run(assemble(copier), input)
  expect finished.output == input
  for at in 0..input.size {
    expect finished.sources(at) == [Range { start: at, end: at + 1 }]
  }
}

test "a constant clears a register's labels, even if it's the same value" {
  expect_run("read r0, end \n write r0 \n move r0, 'a' \n write r0 \n end:", "a", "aa", "0..1 -")
}

test "a read at the end of the input leaves its register alone" {
  expect_run("read r0, end \n read r0, end \n halt \n end: write r0", "a", "a", "0..1")
}

test "a run can be paused, and stays halted once it has halted" {
  var copying = Machine.new(assemble(copier), copy "ab".bytes)
  expect not copying.run_for(0) and not copying.run_for(3) and copying.output == "a"
  expect not copying.run_for(5) and copying.output == "ab"
  expect copying.run_for(1) and copying.run_for(9) and listed(copying) == "0..1 1..2"
}

test "a program that never halts can be stopped" {
  var spinning = Machine.new(assemble("again: jump again"), [])
  expect not spinning.run_for(1000)
}

// Starts a program by putting its first four input bytes in `cells`, and in r0 as one word.
const with_word = """
  space cells 8
  read r0, end   store8 [cells], r0
  read r0, end   store8 [cells + 1], r0
  read r0, end   store8 [cells + 2], r0
  read r0, end   store8 [cells + 3], r0
  load32 r0, [cells]
  """

// Ends a program by writing the four bytes of r0.
const writing_word = """
  store32 [cells], r0
  load8 r0, [cells]       write r0
  load8 r0, [cells + 1]   write r0
  load8 r0, [cells + 2]   write r0
  load8 r0, [cells + 3]   write r0
  end:
  """

// Runs instructions that change r0, which starts as the first four bytes of the input.
fn expect_word(text: Str, input: [u8], output: [u8], sources: Str) {
  expect_run("{with_word}\n{text}\n{writing_word}", input, output, sources)
}

test "bytes that are copied together keep their own sources" {
  expect_word("move r1, r0 \n move r0, r1", "abcd", "abcd", "0..1 1..2 2..3 3..4")
  expect_word(
    "store32 [cells + 2], r0 \n load32 r0, [cells + 1]",
    "abcd",
    "babc",
    "1..2 0..1 1..2 2..3",
  )
}

test "a narrow load clears the rest of its register" {
  expect_word("load16 r0, [cells + 1]", "abcd", ['b', 'c', 0, 0], "1..2 2..3 - -")
  expect_word("read r0, end", "abcde", ['e', 0, 0, 0], "4..5 - - -")
}

test "a constant clears the labels of just the memory that it overwrites" {
  expect_word("store16 [cells + 1], 0x7978 \n load32 r0, [cells]", "abcd", "axyd", "0..1 - - 3..4")
}

test "a program's own data has no sources" {
  expect_run(`data greeting "hi" load8 r0, [greeting + 1] write r0`, "", "i", "-")
}

test "an access that goes outside memory faults, and the output so far can still be traced" {
  (access, address) =
    each(("load8 r1, [4]", 4), ("store32 [1], 0", 1), ("load16 r1, [-1]", 0xffff_ffff))
  var faulty = Machine.new(assemble("space s 4 read r0, a \n a: write r0 \n {access}"), ['x'])
  for _ in 0..2 {
    expect faulty.run() fails Fault { line: 3, problem: :out_of_bounds(u32(address)) }
    expect faulty.output == "x" and listed(faulty) == "0..1"
  }
}
