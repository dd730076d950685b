import system { FakeEnv, FakeStdout }

test "the round trip is found, and undoing the fumbled tune draws the doubled loop again" {
  set_time_limit(120s)
  var stdout = FakeStdout.new()
  code = with Console = edit stdout, Env = FakeEnv.new() { main() }
  text = stdout.out.utf8_lossy()
  lines = text.lines()
  expect code == 0 and lines.size == 13
  expect lines[0] == "Measure the round trip (576 samples)"
  expect lines[5] == "Double the loop, which copies nothing (117 chunks, 2 to undo)"
  expect lines[9] == "Undo it (117 chunks, 2 to undo)"
  expect lines[8] != lines[6] and lines[10] == lines[6]
}
