import system { FakeLog, FakeStdout }

test "the wrong number is traced to a digit in the part's name" {
  var stdout = FakeStdout.new()
  code = with Console = edit stdout, Log = FakeLog.new() { main() }
  expect code == 0
  expect stdout.out.utf8_lossy().ends_with("""
    hinge,76
    M8 bolt,2083
    shelf,610

    2083 came from input bytes [9..10, 16..17]:
      M8 bolt,2
       ^      ^

    """)
}
