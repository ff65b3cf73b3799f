import apart { TooCommon }
import system { FakeLog }

fn refusal_of(bands: [Text], distance: Int) -> TooCommon<Text>? {
  apart.check(bands, band => band, distance) catch e { return e }
  none
}

// A log cuts a message short at 1,000 bytes, and so does a `main` that fails.
fn logged(refusal: TooCommon<Text>) -> Text {
  var log = FakeLog.new()
  with Log = edit log { Log.line("{refusal}") }
  log.lines.join("\n")
}

test "a log shows the widest distance when sixty bands are too common" {
  bands = List.filled_by(120, at => "The Band {at / 2}")
  refusal = refusal_of(bands, 61) else panic("sixty pairs can't be 61 apart")
  expect logged(refusal).contains("The widest distance that works is 60")
}
