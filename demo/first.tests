import system { FakeLog, FakeStdout }

// README.md begins with this program, and what it prints.
test "the first example's seed gives the same subsample on every run" {
  var stdout = FakeStdout.new()
  code = with Console = edit stdout, Log = FakeLog.new() { main() }
  expect code == 0
  expect stdout.out.utf8_lossy() == "the: 998334268\notter: 1665732\n"
}
