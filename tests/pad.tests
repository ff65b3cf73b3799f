import apart { TooLong }
import ./model {
  Input, PlayedBands, Runs, Song, band_of, every_input, every_playlist, is_apart, is_apart_after,
  keeps_songs, played_in, search, search_after, songs_in,
}
import ./notation { places_in, places_text }

fn padded(letters: Str, distance: Int) -> Text {
  places_text(apart.pad(letters.char_list(), letter => letter, distance))
}

fn blanks(letters: Str, distance: Int) -> Int {
  apart.blanks_needed(letters.char_list(), letter => letter, distance)
}

test padded {
  "", 3                  => ""
  "abc", Int.max_value() => "abc"
  "aa", 4                => "a___a"
  "aab", 2               => "aba"
  "aaabb", 3             => "ab_ab_a"
  "bbaac", 4             => "bac_ba"
  "aaa", 0               => "aaa"
  "aaa", Int.min_value() => "aaa"
}

test "blanks are counted up to the size of the longest list, and refused beyond it" {
  expect blanks("aa", (1 << 48) - 1) == (1 << 48) - 2
  expect blanks("aa", 1 << 48) fails TooLong { distance: 0x1_0000_0000_0000 }
  expect blanks("aaaa", Int.max_value()) fails TooLong { .. }
  expect padded("aaaa", Int.max_value()) fails TooLong { .. }
}

test "every short list gets the first order that a search finds with the fewest blanks" {
  for songs in every_playlist(6) {
    for distance in 1..=4 {
      var fewest = 0
      while search(songs, distance, fewest) is none { fewest += 1 }
      expect apart.blanks_needed(songs, band_of, distance) == fewest
      expect search(songs, distance, fewest) == apart.pad(songs, band_of, distance)
    }
  }
}

test "a long list is padded to any distance" (runs: Runs) {
  songs = songs_in(runs)
  for distance in 1..=15 {
    order = apart.pad(songs, band_of, distance)
    expect keeps_songs(order.filter_map(place => place), songs)
    expect is_apart(order, distance)
    expect order.size == songs.size + apart.blanks_needed(songs, band_of, distance)
  }
}

test "a long list that already meets the distance isn't padded or moved" (runs: Runs) {
  songs = songs_in(runs)
  widest = apart.widest_distance(songs, band_of) else songs.size

  // Reversing an order keeps its distances, but gives one that the package didn't choose.
  order = apart.arrange(songs, band_of, widest).reversed()
  for distance in 0..=widest {
    expect apart.pad(order, band_of, distance) == order.map(song => some(song))
    expect apart.arrange(order, band_of, distance) == order
  }
}

fn padded_after(played: Str, letters: Str, distance: Int) -> Text {
  places_text(apart.pad_after(places_in(played), letters.char_list(), letter => letter, distance))
}

fn blanks_after(played: Str, letters: Str, distance: Int) -> Int {
  apart.blanks_needed_after(places_in(played), letters.char_list(), letter => letter, distance)
}

test padded_after {
  "cab", "abcd", 3            => "cabd"
  "ab", "ab", 3               => "_ab"
  "ba", "abbac", 3            => "cba_ba"
  "ba", "aabb", 3             => "_ba_ba"
  "b", "aaabbc", 3            => "acba_ba"
  "axyz", "ab", 9             => "b____a"
  "abac", "", 3               => ""
  "xy", "ab", Int.max_value() => "ab"
  "a", "aa", Int.min_value()  => "aa"
}

test blanks_after {
  "ab", "ab", 3 => 1
  "abac", "", 3 => 0
}

test "only the new places count toward the longest list" {
  expect blanks_after("xya", "a", 1 << 48) == (1 << 48) - 1
  expect blanks_after("axy", "a", (1 << 48) + 2) == (1 << 48) - 1
  expect blanks_after("xya", "a", (1 << 48) + 1) fails TooLong { distance: 0x1_0000_0000_0001 }
  expect padded_after("a", "aaaa", Int.max_value()) fails TooLong { .. }
}

test "every short batch gets the first order that a search finds with the fewest blanks" {
  for input in every_input(3, 4) {
    Input { played, songs } = input
    for distance in 1..=4 {
      var fewest = 0
      while search_after(played, songs, distance, fewest) is none { fewest += 1 }
      expect apart.blanks_needed_after(played, songs, band_of, distance) == fewest
      expect search_after(played, songs, distance, fewest)
        == apart.pad_after(played, songs, band_of, distance)
    }
  }
}

test "a long batch is padded to any distance" (bands: PlayedBands, runs: Runs) {
  played = played_in(bands)
  songs = songs_in(runs)
  for distance in 1..=15 {
    order = apart.pad_after(played, songs, band_of, distance)
    expect keeps_songs(order.filter_map(place => place), songs)
    expect is_apart_after(played, order, distance)
    expect order.size == songs.size + apart.blanks_needed_after(played, songs, band_of, distance)
    expect apart.pad_after(List<Song>(), songs, band_of, distance)
      == apart.pad(songs, band_of, distance)
  }
}
