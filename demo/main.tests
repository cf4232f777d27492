import system { FakeLog, FakeStdout }

test "the demo splits each load, and shows both kinds of refusal" {
  var stdout = FakeStdout.new()
  code = with Console = edit stdout, Log = FakeLog.new() { main() }
  expect code == 0

  output = stdout.out.utf8_lossy()
  lines = output.lines()
  expect lines.has("   150.00    60.00    89.00     1.00  2373.90    22.12")
  expect lines.has("    22.00   147.50")
  expect lines.has("Refused: the sources can meet a total from 40 to 430, but not 500")
  expect lines.last() == "Refused: the slope falls at 50"
}
