import system { FakeStdout }

test "the station plays each held song in the next hour" {
  var stdout = FakeStdout.new()
  with Console = edit stdout { main() }
  expect stdout.out.utf8_lossy().lines() == [
    "Waterloo, Tender, Believe, SOS",
    "Parklife, Strong Enough, Fernando",
    "Whip It, Dark Lady, Mamma Mia",
    "0 still held",
  ]
}
