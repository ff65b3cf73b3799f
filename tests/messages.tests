import apart { TooCommon }
import system { FakeLog }

fn refusal_of(bands: [Text], distance: Int) -> TooCommon<Text>? {
  apart.check(bands, band => band, distance) catch e { return e }
  none
}

// A log cuts a message short at 1,000 bytes, and so does a `main` that fails.
fn logged(refusal: TooCommon<Text>) -> Text {
  var log = FakeLog.new()
  with Log = edit log { Log.line("{refusal}") }
  log.lines.join("\n")
}

test "a log shows the widest distance when sixty bands are too common" {
  bands = List.filled_by(120, at => "The Band {at / 2}")
  refusal = refusal_of(bands, 61) else panic("sixty pairs can't be 61 apart")
  expect logged(refusal).contains("The widest distance that works is 60.")
}

type BandCount = Int where 1 <= it <= 200
type Padding = Int where 0 <= it <= 1200

test "a refusal names every key, and a log keeps both distances however long the names are" (
  name: Text,
  padding: Padding,
  band_count: BandCount,
) {
  names = List.filled_by(band_count, number => "{name}{"x".repeat(padding)}{number}")
  for distance in [band_count + 1, Int.max_value()] {
    refusal = refusal_of(names + names, distance) else panic("pairs can't be so far apart")
    expect "{refusal}".contains(names.map(band => "{band} (2 items)").join(", "))

    line = logged(refusal)
    expect line.contains("{distance} apart")
    expect line.contains("The widest distance that works is {band_count}.")
  }
}

data Album { name: Text? }

test "an optional key is printed if it's in a record" {
  albums: List<Text?> = [none, none, "13"]
  apart.check(albums, name => Album { name }, 3) catch e {
    expect "{e}".ends_with("Too common: Album \{ name: none } (2 items)")
    return
  }

  expect false
}
