// Lists the sources of each output byte, as in "0..2,5..6 - 1..2", where the second has none.
fn listed(finished: Machine) -> Text {
  List
    .filled_by(finished.output.size, at => {
      ranges = finished.sources(at).map(range => "{range}")
      if ranges.is_empty() { "-" } else { ranges.join(",") }
    })
    .join(" ")
}

fn expect_run(text: Str, input: [u8], output: [u8], sources: Str) {
  finished = run(assemble(text), input)
  expect finished.output == output
  expect listed(finished) == sources
}

const copier = """
  next:
    read r0, done
    move r1, r0
    write r1
    jump next
  done:
  """

test "a copied byte has exactly the sources of its original" (input: List<u8>) {
  finished = run(assemble(copier), input)
  expect finished.output == input
  for at in 0..input.size {
    expect finished.sources(at) == [Range { start: at, end: at + 1 }]
  }
}

test "a constant clears a register's labels, even if it's the same value" {
  expect_run("read r0, end \n write r0 \n move r0, 'a' \n write r0 \n end:", "a", "aa", "0..1 -")
}

test "a read at the end of the input leaves its register alone" {
  expect_run("read r0, end \n read r0, end \n halt \n end: write r0", "a", "a", "0..1")
}

test "a run can be paused, and stays halted once it has halted" {
  var copying = Machine.new(assemble(copier), copy "ab".bytes)
  expect not copying.run_for(0) and not copying.run_for(3) and copying.output == "a"
  expect not copying.run_for(5) and copying.output == "ab"
  expect copying.run_for(1) and copying.run_for(9) and listed(copying) == "0..1 1..2"
}

test "a program that never halts can be stopped" {
  var spinning = Machine.new(assemble("again: jump again"), [])
  expect not spinning.run_for(1000)
}

// Starts a program by putting its first four input bytes in `cells`, and in r0 as one word.
const with_word = """
  space cells 8
  read r0, end   store8 [cells], r0
  read r0, end   store8 [cells + 1], r0
  read r0, end   store8 [cells + 2], r0
  read r0, end   store8 [cells + 3], r0
  load32 r0, [cells]
  """

// Ends a program by writing the four bytes of r0.
const writing_word = """
  store32 [cells], r0
  load8 r0, [cells]       write r0
  load8 r0, [cells + 1]   write r0
  load8 r0, [cells + 2]   write r0
  load8 r0, [cells + 3]   write r0
  end:
  """

// Runs instructions that change r0, which starts as the first four bytes of the input.
fn expect_word(text: Str, input: [u8], output: [u8], sources: Str) {
  expect_run("{with_word}\n{text}\n{writing_word}", input, output, sources)
}

test "bytes that are copied together keep their own sources" {
  expect_word("move r1, r0 \n move r0, r1", "abcd", "abcd", "0..1 1..2 2..3 3..4")
  expect_word(
    "store32 [cells + 2], r0 \n load32 r0, [cells + 1]",
    "abcd",
    "babc",
    "1..2 0..1 1..2 2..3",
  )
}

test "a narrow load clears the rest of its register" {
  expect_word("load16 r0, [cells + 1]", "abcd", ['b', 'c', 0, 0], "1..2 2..3 - -")
  expect_word("read r0, end", "abcde", ['e', 0, 0, 0], "4..5 - - -")
}

test "a constant clears the labels of just the memory that it overwrites" {
  expect_word("store16 [cells + 1], 0x7978 \n load32 r0, [cells]", "abcd", "axyd", "0..1 - - 3..4")
}

test "a program's own data has no sources" {
  expect_run(`data greeting "hi" load8 r0, [greeting + 1] write r0`, "", "i", "-")
}

test "an access that goes outside memory faults, and the output so far can still be traced" {
  (access, address) =
    each(("load8 r1, [4]", 4), ("store32 [1], 0", 1), ("load16 r1, [-1]", 0xffff_ffff))
  var faulty = Machine.new(assemble("space s 4 read r0, a \n a: write r0 \n {access}"), ['x'])
  for _ in 0..2 {
    expect faulty.run() fails Fault { line: 3, problem: :out_of_bounds(u32(address)) }
    expect faulty.output == "x" and listed(faulty) == "0..1"
  }
}

const three_reads = "read r0, end  read r1, end  read r2, end \n"

test "arithmetic has the sources of both operands, and no others" {
  (operator, answer) = each(("add", 28), ("sub", 18), ("mul", 115), ("div", 4), ("rem", 3))
  expect_run(
    "{three_reads} {operator} r3, r0, r2 \n write r3 \n end:",
    [23, 9, 5],
    [u8(answer)],
    "0..1,2..3",
  )
}

test "each byte of a sum has the sources of every byte of its operands" {
  expect_word("add r0, r0, 1", [255, 255, 255, 255], [0, 0, 0, 0], "0..4 0..4 0..4 0..4")
}

test "equal sources share one stored set, however they were reached" {
  finished = run(
    assemble("""
      {three_reads}
      add r3, r0, r1   add r3, r3, r2   write r3
      mul r4, r2, r0   write r4
      sub r4, r1, r4   write r4
      end:
      """),
    "abc",
  )

  expect listed(finished) == "0..3 0..1,2..3 0..3"
  expect finished.label_set(0) == finished.label_set(2)
  expect finished.label_set(0) != finished.label_set(1)
  expect finished.label_entry_count() == 1  // Only the set with a gap needs one.
}

test "several output bytes can be traced together" {
  var finished = run(assemble("{three_reads} write r2  write '-'  write r0  write r1  end:"), "abc")
  expect "{finished.sources_between(0, 3)}" == "[0..1, 2..3]"
  expect finished.sources_between(1, 2).is_empty() and finished.sources_between(4, 4).is_empty()
}

// It needs an entry for its third byte, and none for the first two, which don't touch.
const pairs = "{three_reads} read r3, end  write r0  write r2  add r1, r1, r3  write r1  end:"

test "asking for several bytes' sources at a pause takes no entry" {
  var paused = Machine.new(assemble(pairs), copy "abcd".bytes, Options { max_label_entries: 1 })
  expect not paused.run_for(6)
  expect "{paused.sources_between(0, 2)}" == "[0..1, 2..3]" and paused.label_entry_count() == 0
  paused.run()
  expect paused.output == ['a', 'c', 198] and listed(paused) == "0..1 2..3 1..2,3..4"
}

test "several bytes' sources can be asked for when the store is full" {
  var full = run(assemble(pairs), "abcd", Options { max_label_entries: 1 })
  expect "{full.sources_between(0, 2)}" == "[0..1, 2..3]"
  expect "{full.sources_between(0, 3)}" == "[0..4]" and full.label_entry_count() == 1
}

test "a division by zero faults" {
  divider = assemble("move r0, 1 \n {each("div", "rem")} r0, r0, r1")
  expect run(divider, "") fails Fault { line: 2, problem: :division_by_zero }
}

test "a caller can limit how many label sets are stored" {
  adder =
    assemble("next: read r0, end \n add r1, r1, r0  write r1 \n read r0, end  jump next  end:")
  options = Options { max_label_entries: 2 }
  expect run(adder, "a-b-c", options) succeeds
  expect run(adder, "a-b-c-d", options) fails Fault { line: 2, problem: :too_many_label_sets }
}

test "bit operators keep bytes apart" {
  expect_word(
    "load16 r1, [cells + 2] \n xor r0, r0, r1",
    [1, 2, 4, 8],
    [5, 10, 4, 8],
    "0..1,2..3 1..2,3..4 2..3 3..4",
  )
}

test "a constant mask clears the labels of the bytes that it decides" {
  expect_word("and r0, r0, 0x0f00ff", "abcd", ['a', 0, 3, 0], "0..1 - 2..3 -")
  expect_word("move r1, 0xff00 \n or r0, r1, r0", "abcd", ['a', 255, 'c', 'd'], "0..1 - 2..3 3..4")
}

test "a zero from the input isn't a constant" {
  expect_run("{three_reads} and r0, r0, r1 \n write r0 \n end:", [7, 0, 0], [0], "0..2")
}

test "a register that's cleared with itself has no sources" {
  expect_word("{each("xor", "sub")} r0, r0, r0", "abcd", [0, 0, 0, 0], "- - - -")
}

test "a shift moves labels with the bits" {
  expect_word("shl r0, r0, 8", [1, 2, 3, 4], [0, 1, 2, 3], "- 0..1 1..2 2..3")
  expect_word("shr r0, r0, 12", [1, 2, 3, 4], [0x30, 0x40, 0, 0], "1..3 2..4 3..4 -")
  expect_word("sar r0, r0, 16", [1, 2, 3, 128], [3, 128, 255, 255], "2..3 3..4 3..4 3..4")
  expect_word("shl r0, r0, 32", "abcd", "abcd", "0..1 1..2 2..3 3..4")
}

test "a shift's distance is a source of every byte" {
  expect_word(
    "read r1, end \n shr r0, r0, r1",
    [1, 2, 3, 4, 24],
    [4, 0, 0, 0],
    "3..5 4..5 4..5 4..5",
  )
}

test "comparisons are unsigned, and a byte that only steers a branch isn't a source" {
  (jump, answers) = each(
    ("jump_eq", "nyn"),
    ("jump_ne", "yny"),
    ("jump_lt", "ynn"),
    ("jump_le", "yyn"),
    ("jump_gt", "nny"),
    ("jump_ge", "nyy"),
  )

  comparer = """
    next: read r0, end   sub r0, r0, 1   {jump} r0, 5, yes
          write 'n'   jump next
    yes:  write 'y'   jump next
    end:
    """

  expect_run(comparer, [1, 6, 0], answers, "- - -")
}

test "a comment ends with its line, whichever way that ends" {
  lines = ["; copy", "next: read r0, end", "write r0", "jump next", "end:", ""]
  finished = run(assemble(lines.join(each("\r", "\n", "\r\n"))), "ab")
  expect finished.output == "ab"
  route = finished.route(1, 1) else panic("a copy has a route")
  expect route.steps.map(step => (step.number, step.line)) == [(4, 2), (5, 3)]
}

test "a fault's line counts all three line ends" {
  var faulty = Machine.new(assemble("move r1, 0\rwrite 7\r\nwrite 8\ndiv r0, r0, r1"), [])
  expect faulty.run() fails Fault { line: 4, problem: :division_by_zero }
  expect faulty.output == [7, 8]
}

test "a call comes back, and its return address has no sources" {
  caller = """
    read r15, end   move r0, r15
    call r15, echo
    write r15
    end: halt
    echo: write r0   return r15
    """

  expect_run(caller, "a", ['a', 3], "0..1 -")
}

test "a return to nowhere faults" {
  returner = assemble("read r0, end \n return r0 \n end:")
  var returning = Machine.new(returner, [2]), lost = Machine.new(returner, [3])
  expect returning.run_for(2)
  expect lost.run_for(2) fails Fault { line: 2, problem: :bad_return(3) }
}

test "a fault says where it was and what went wrong" {
  (problem, words) = each(
    (Problem.out_of_bounds(8), "the access at address 8 goes outside the declared memory"),
    (Problem.division_by_zero, "division by zero"),
    (Problem.bad_return(9), "there's no instruction number 9 to return to"),
    (Problem.too_many_label_sets, "the label sets need more entries than max_label_entries allows"),
  )

  expect "{Fault { line: 4, problem }}" == "line 4: {words}"
}

// Returns the sources of a program's output without indexes, and with them.
fn both_ways(text: Str, input: [u8]) -> (Text, Text) {
  code = assemble(text)
  expect code.memory_size() <= 16  // A damaged copy of the text may declare gigabytes.
  (listed(run(code, input)), listed(run(code, input, Options { include_indexes: true })))
}

test "a byte that was used as a table index is a source only if that's asked for" {
  to_hex = """
    data digits "0123456789abcdef"
    next: read r0, end
          shr r1, r0, 4    load8 r1, [digits + r1]   write r1
          and r1, r0, 15   load8 r1, [digits + r1]   write r1
          jump next
    end:
    """

  expect run(assemble(to_hex), [0x1f, 0xa0]).output == "1fa0"
  expect both_ways(to_hex, [0x1f, 0xa0]) == ("- - - -", "0..1 0..1 1..2 1..2")
}

// Starts a program with a table whose second cell has input byte 0. r2 has input byte 2.
const with_table = "space t 2 {three_reads} store8 [t + 1], r0 \n"

test "a table's own sources are kept beside the index's" {
  lookup = "{with_table} load8 r3, [t + r2]  write r3  end:"
  expect both_ways(lookup, [7, 8, 1]) == ("0..1", "0..1,2..3")
}

test "an index doesn't label the zeros above a narrow load" {
  lookup = "{with_table} load8 r3, [t + r2]  shr r3, r3, 8  write r3  end:"
  expect both_ways(lookup, [7, 8, 1]) == ("-", "-")
}

test "a constant that's stored by an index replaces the old sources with the index's" {
  marker = "{with_table} store8 [t + r2], 1  load8 r3, [t + 1]  write r3  end:"
  expect both_ways(marker, [7, 8, 1]) == ("-", "2..3")
}
