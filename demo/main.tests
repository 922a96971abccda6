import system { FakeLog, FakeStdout }

test "the demo starts with four blocks, and backs up three stretches of data" {
  var stdout = FakeStdout.new()
  code = with Console = edit stdout, Log = FakeLog.new() { main() }
  printed = stdout.out.utf8_lossy()
  expect code == 0
  expect printed.starts_with("Three spots written: 4 blocks in use\n")
  expect printed.ends_with("""
    Backed up 4096 bytes from offset 0
    Backed up 8192 bytes from offset 1048576
    Backed up 4096 bytes from offset 1099511623680

    """)
}
