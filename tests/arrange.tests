import apart { KeyCount, RecentKey, Refusal, TooCommon }
import ./model {
  Input, PlayedBands, Runs, Song, band_of, every_input, every_playlist, is_apart, is_apart_after,
  keeps_songs, played_in, search, search_after, songs_in,
}
import ./notation { order_text, places_in }

fn arranged(letters: Str, distance: Int) -> Text {
  order_text(apart.arrange(letters.char_list(), letter => letter.lower_ascii(), distance))
}

test arranged {
  "", 3                  => ""
  "a", Int.max_value()   => "a"
  "aAb", 2               => "abA"
  "aabbcc", 2            => "abacbc"
  "aabbcc", 3            => "abcabc"
  "bcaaa", 2             => "abaca"
  "cbacab", 2            => "cbacab"
  "aab", 1               => "aab"
  "aab", 0               => "aab"
  "aab", Int.min_value() => "aab"
}

test "an impossible distance is refused" {
  expect arranged("aaab", 2) fails TooCommon {
    keys: [KeyCount { key: 'a', count: 3 }],
    distance: 2,
    widest: 1,
  }
}

test "every short list gets the first order that a search finds, and is refused if there's none" {
  for songs in every_playlist(7) {
    for distance in 1..=7 {
      order = apart.arrange(songs, band_of, distance) catch _ {
        expect search(songs, distance) is none
        continue
      }

      expect search(songs, distance) == order.map(song => some(song))
    }
  }
}

test "a long list is arranged at each distance up to the widest, and then stays put" (runs: Runs) {
  songs = songs_in(runs)
  widest = apart.widest_distance(songs, band_of) else songs.size
  for distance in 1..=widest {
    order = apart.arrange(songs, band_of, distance)
    expect keeps_songs(order, songs)
    expect is_apart(order.map(song => some(song)), distance)
    expect apart.arrange(order, band_of, distance) == order
  }
}

fn arranged_after(played: Str, letters: Str, distance: Int) -> Text {
  order_text(
    apart.arrange_after(places_in(played), letters.char_list(), letter => letter, distance)
  )
}

test arranged_after {
  "cab", "abcd", 3            => "cabd"
  "aa", "abcd", 3             => "bcad"
  "a__", "ab", 3              => "ab"
  "a_", "ab", 3               => "ba"
  "axyz", "ab", 3             => "ab"
  "yz", "ab", 3               => "ab"
  "xy", "ab", 9               => "ab"
  "xy", "ab", Int.max_value() => "ab"
  "a", "aab", Int.min_value() => "aab"
  "abac", "", 3               => ""
}

test "a distance that's impossible after what has played is refused" {
  expect arranged_after("ba", "abbac", 3) fails Refusal {
    too_common: [],
    too_recent: [RecentKey { key: 'a', count: 2, back: 1 }],
    distance: 3,
    widest: 2,
  }
}

test "every short batch gets the first order that a search finds, or the refusal of a check" {
  for input in every_input(3, 5) {
    Input { played, songs } = input
    for distance in 1..=6 {
      order = apart.arrange_after(played, songs, band_of, distance) catch e {
        expect search_after(played, songs, distance) is none
        expect apart.check_after(played, songs, band_of, distance) fails checked and checked == e
        continue
      }

      expect search_after(played, songs, distance) == order.map(song => some(song))
    }
  }
}

test "a long batch is arranged at each distance up to the widest" (bands: PlayedBands, runs: Runs) {
  played = played_in(bands)
  songs = songs_in(runs)
  for distance in 1..=(apart.widest_distance_after(played, songs, band_of) else songs.size) {
    order = apart.arrange_after(played, songs, band_of, distance)
    expect keeps_songs(order, songs)
    expect is_apart_after(played, order.map(song => some(song)), distance)
    expect apart.arrange_after(played, order, band_of, distance) == order
    expect apart.arrange_after(List<Song>(), songs, band_of, distance)
      == apart.arrange(songs, band_of, distance)
  }
}

test "an earlier result is passed as it is, whether or not it's padded" {
  first: List<Text> = ["ant", "ape", "bee"]
  next: List<Text> = ["asp", "cat"]
  arranged = apart.arrange(first, name => name[0], 2)
  padded = apart.pad(first, name => name[0], 3)
  expect apart.arrange_after(arranged, next, name => name[0], 2) == ["cat", "asp"]
  expect apart.arrange_after(padded, next, name => name[0], 2) == ["cat", "asp"]
}
