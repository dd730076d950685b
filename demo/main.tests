import system { FakeEnv, FakeStdout }

test "undoing the fumbled tune draws the doubled loop again" {
  set_time_limit(120s)
  var stdout = FakeStdout.new()
  code = with Console = edit stdout, Env = FakeEnv.new() { main() }
  text = stdout.out.utf8_lossy()
  lines = text.lines()
  expect code == 0 and lines.size == 12
  expect lines[4] == "Double the loop, which copies nothing (117 chunks, 2 to undo)"
  expect lines[8] == "Undo it (117 chunks, 2 to undo)"
  expect lines[7] != lines[5] and lines[9] == lines[5]
}
