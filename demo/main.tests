import system { FakeLog, FakeStdout }

test "the wrong number is traced to a digit in the part's name" {
  var stdout = FakeStdout.new()
  code = with Console = edit stdout, Log = FakeLog.new() { main() }
  expect code == 0
  expect stdout.out.utf8_lossy().ends_with("""
    hinge,76
    M8 bolt,2083
    shelf,610

    2083 came from input bytes [9..10, 16..17]:
      M8 bolt,2
       ^      ^

    Input byte 9 got to its first digit like this:
    step 93, line 9: read r0, done = 56
    step 98, line 16: sub r0, r0, '0' = 8
    step 101, line 19: add r1, r1, r0 = 8
    step 151, line 18: mul r1, r1, 10 = 80
    step 152, line 19: add r1, r1, r0 = 82
    step 156, line 23: mul r1, r1, 254 = 20828
    step 157, line 24: add r1, r1, 5 = 20833
    step 158, line 25: div r1, r1, 10 = 2083
    step 165, line 37: div r1, r1, 10 = 208
    step 171, line 37: div r1, r1, 10 = 20
    step 177, line 37: div r1, r1, 10 = 2
    step 179, line 33: rem r4, r1, 10 = 2
    step 180, line 34: load8 r4, [digits + r4] = 50 at address 2 (index)
    step 181, line 35: store8 [reversed + r3], r4 = 50 at address 13
    step 186, line 41: load8 r4, [reversed + r3] = 50 at address 13
    step 187, line 42: write r4 = 50

    It reached output bytes [10..11, 17..21].

    """)
}
