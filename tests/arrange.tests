import apart { KeyCount, TooCommon }
import ./model { Runs, band_of, every_playlist, is_apart, keeps_songs, search, songs_in }

fn arranged(letters: Str, distance: Int) -> Text {
  apart
    .arrange(letters.char_list(), letter => letter.lower_ascii(), distance)
    .map(letter => "{letter}")
    .join("")
}

test arranged {
  "", 3                  => ""
  "a", Int.max_value()   => "a"
  "aAb", 2               => "abA"
  "aabbcc", 2            => "abacbc"
  "aabbcc", 3            => "abcabc"
  "bcaaa", 2             => "abaca"
  "cbacab", 2            => "cbacab"
  "aab", 1               => "aab"
  "aab", 0               => "aab"
  "aab", Int.min_value() => "aab"
}

test "an impossible distance is refused" {
  expect arranged("aaab", 2) fails TooCommon {
    keys: [KeyCount { key: 'a', count: 3 }],
    distance: 2,
    widest: 1,
  }
}

test "every short list gets the first order that a search finds, and is refused if there's none" {
  for songs in every_playlist(7) {
    for distance in 1..=7 {
      order = apart.arrange(songs, band_of, distance) catch _ {
        expect search(songs, distance) is none
        continue
      }

      expect search(songs, distance) == order.map(song => some(song))
    }
  }
}

test "a long list is arranged at each distance up to the widest, and then stays put" (runs: Runs) {
  songs = songs_in(runs)
  widest = apart.widest_distance(songs, band_of) else songs.size
  for distance in 1..=widest {
    order = apart.arrange(songs, band_of, distance)
    expect keeps_songs(order, songs)
    expect is_apart(order.map(song => some(song)), distance)
    expect apart.arrange(order, band_of, distance) == order
  }
}

data Topic { area: Text, level: Int }

test "a key can be a record, or a copy of part of a text" {
  lines: List<Text> = ["math:1", "math:2", "art:1"]
  expect apart.arrange(lines, line => Text(line.cut(':').0), 2) == ["math:1", "art:1", "math:2"]
  expect apart.arrange(lines, line => Topic { area: line.cut(':').0, level: 1 }, 2)
    == ["math:1", "art:1", "math:2"]
}
