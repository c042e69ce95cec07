import system { FakeLog, FakeStdout }

test "the demo shows Luhn's exact rates, and then estimates" {
  var stdout = FakeStdout.new()
  code = with Console = edit stdout, Log = FakeLog.new() { main() }
  expect code == 0

  (counted, sampled) = stdout.out.utf8_lossy().cut_text("Multiples of 7")
  expect counted.contains("97.78%") and not counted.contains("est.")
  expect sampled is some(text) and text.contains("est. ") and text.contains("(look-alike at")
}
