import apart { TooCommon, TooLong }
import system { FakeLog }
import ./notation { places_in }

test "a refusal reads as a sentence" {
  bands: List<Text> = ["Muse", "Abba", "Abba", "Muse", "Abba"]
  apart.check(bands, band => band, 4) catch e {
    expect "{e}"
      == "can't keep equal keys 4 apart. The widest distance that works is 2. "
        + "Too common: Abba (3 items), Muse (2 items)"
    return
  }

  expect false
}

fn refusal_of(bands: [Text], distance: Int) -> TooCommon<Text>? {
  apart.check(bands, band => band, distance) catch e { return e }
  none
}

// A log cuts a message short at 1,000 bytes, and so does a `main` that fails.
fn logged(refusal: any Shown) -> Text {
  var log = FakeLog.new()
  with Log = edit log { Log.line("{refusal}") }
  log.lines.join("\n")
}

test "a log shows the widest distance when sixty bands are too common" {
  bands = List.filled_by(120, at => "The Band {at / 2}")
  refusal = refusal_of(bands, 61) else panic("sixty pairs can't be 61 apart")
  expect logged(refusal).contains("The widest distance that works is 60.")
}

type BandCount = Int where 1 <= it <= 200
type Padding = Int where 0 <= it <= 1200

test "a refusal names every key, and a log keeps both distances however long the names are" (
  name: Text,
  padding: Padding,
  band_count: BandCount,
) {
  names = List.filled_by(band_count, number => "{name}{"x".repeat(padding)}{number}")
  for distance in [band_count + 1, Int.max_value()] {
    refusal = refusal_of(names + names, distance) else panic("pairs can't be so far apart")
    expect "{refusal}".contains(names.map(band => "{band} (2 items)").join(", "))

    line = logged(refusal)
    expect line.contains("{distance} apart")
    expect line.contains("The widest distance that works is {band_count}.")
  }
}

data Album { name: Text? }

test "an optional key is printed if it's in a record" {
  albums: List<Text?> = [none, none, "13"]
  apart.check(albums, name => Album { name }, 3) catch e {
    expect "{e}".ends_with("Too common: Album \{ name: none } (2 items)")
    return
  }

  expect false
}

fn message_after(played: Str, letters: Str, distance: Int) -> Text {
  apart.check_after(places_in(played), letters.char_list(), letter => letter, distance) catch e {
    return "{e}"
  }

  "fits"
}

test "a refusal after what has played gives both distances, and then the lists that have keys" {
  start = "can't keep equal keys 3 apart. The widest distance that works is 2. "
  expect message_after("ab", "ab", 3) == start + "Too recent: b (1 item, 1 back)"
  expect message_after("b", "aaabbc", 3) == start + "Too common: a (3 items)"
  expect message_after("ba", "aabb", 3)
    == start
      + "Too common: a (2 items), b (2 items). "
      + "Too recent: a (2 items, 1 back), b (2 items, 2 back)"
}

test "with nothing played, a refusal reads as it does for the items alone" {
  bands: List<Text> = ["a", "b", "b", "a", "b"]
  expect message_after("", "abbab", 4) == "{try refusal_of(bands, 4)}"
}

test "a log shows the widest distance when hundreds of bands are too recent" {
  bands = List.filled_by(300, number => "The Band {number}")
  apart.check_after(bands, bands, band => band, 1000) catch e {
    expect e.too_recent.size == 300
    expect logged(e).contains("1000 apart. The widest distance that works is 300.")
    return
  }

  expect false
}

test "a distance that takes too many blanks reads as a sentence" {
  expect "{TooLong { distance: 9 }}"
    == "keeping equal keys 9 apart takes more blanks than a list holds"
}
