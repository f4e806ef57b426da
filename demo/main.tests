import system { FakeLog, FakeStdout }

test "the flat has ten rooms, and every door but the least important" {
  var stdout = FakeStdout.new()
  code = with Console = edit stdout, Log = FakeLog.new() { main() }
  expect code == 0
  svg = stdout.out.utf8_lossy()
  expect svg.starts_with("<svg ") and svg.count("<rect ") == 10
  expect svg.count("<line ") == wishes.size - 1
}
