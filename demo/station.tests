import system { FakeStdout }

test "the station stops when an hour is full, and gives held songs first pick of the next" {
  var stdout = FakeStdout.new()
  with Console = edit stdout { main() }
  expect stdout.out.utf8_lossy().lines() == [
    "Waterloo, Tender, Believe",
    "SOS, Parklife, Strong Enough",
    "Fernando, Whip It, Dark Lady",
    "1 still held",
  ]
}
