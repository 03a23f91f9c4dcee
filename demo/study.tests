import system { FakeLog, FakeStdout }

// README.md shows this program, and what it prints.
test "the study demo's seed gives the same samples on every run" {
  var stdout = FakeStdout.new()
  code = with Console = edit stdout, Log = FakeLog.new() { main() }
  expect code == 0
  expect stdout.out.utf8_lossy().trim_end() == """
    As counted: newt, heron, frog, vole, snipe
      pond: 5000 newt, 3000 frog
      ditch: 10 newt, 20 vole
      marsh: 4000 frog, 6000 snipe
    Too shallow: ditch
    Training: newt, frog, snipe
      pond: 481 newt, 321 frog
      marsh: 323 frog, 475 snipe
    Held out: newt, frog, snipe
      pond: 121 newt, 77 frog
      marsh: 92 frog, 110 snipe
    Held out in all: [121, 169, 110]
    """
}
