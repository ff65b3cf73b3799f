import system { FakeLog, FakeStdout }

test "the demo explains the refusal, and fills the blanks" {
  var stdout = FakeStdout.new()
  code = with Console = edit stdout, Log = FakeLog.new() { main() }
  expect code == 0

  printed = stdout.out.utf8_lossy()
  expect printed.contains(
    "4 apart. The widest distance that works is 3. Too common: Abba (3 items)\n"
  )
  expect printed.ends_with("  Blur: Tender\n  (the news)\n  (the news)\n  Abba: SOS\n")
}
