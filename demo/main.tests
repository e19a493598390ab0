import system { FakeLog, FakeStdout }

test "the demo shows a perfect design, an uneven one, an unconnected one and a withdrawal" {
  var stdout = FakeStdout.new()
  code = with Console = edit stdout, Log = FakeLog.new() { main() }
  expect code == 0
  printed = stdout.out.utf8_lossy()
  expect printed.starts_with("7 judges, perfectly balanced: every pair shares 1 panel\n")
  expect printed.contains("4 judges, perfect balance is impossible: the seats don't divide evenly")
  expect printed.count("unconnected: ") == 1
  expect printed.contains("after a withdrawal\n  judge 1: challah, brioche, rye\n")
}
