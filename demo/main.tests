import system { FakeLog, FakeStdout }

test "the demo undoes its shuffle, audits routines and recommends a number of riffles" {
  var stdout = FakeStdout.new()
  code = with Console = edit stdout, Log = FakeLog.new() { main() }
  expect code == 0

  lines = stdout.out.utf8_lossy().lines().map(line => "{line}")
  expect lines.has("Undone    A 2 3 4 5 6 7 8 9 10 J Q K")
  expect lines.count(line => line == "Verdict: caught") == 7
  expect lines.count(line => line == "Verdict: not caught by these five signs") == 1
  expect lines.has("Repeats needed: 12")
  expect lines.last() == "To get within 0.05, riffle 10 times."
}
