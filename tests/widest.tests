import apart
import ./model { band_of, every_input, every_playlist, search, search_after }
import ./notation { places_in }

fn widest(letters: Str) -> Int? { apart.widest_distance(letters.char_list(), letter => letter) }

test widest {
  ""        => none
  "abc"     => none
  "aa"      => 1
  "aab"     => 2
  "aaab"    => 1
  "aabcde"  => 5
  "aabbcc"  => 3
  "aaabbbc" => 2
}

test "the widest distance works, and no wider one does" {
  for songs in every_playlist(7) {
    if apart.widest_distance(songs, band_of) is some(distance) {
      expect search(songs, distance) is not none
      expect search(songs, distance + 1) is none
    } else {
      expect search(songs, 1000) is not none
    }
  }
}

fn widest_after(played: Str, letters: Str) -> Int? {
  apart.widest_distance_after(places_in(played), letters.char_list(), letter => letter)
}

test widest_after {
  "cab", "abcd"  => 4
  "ab", "ab"     => 2
  "ba", "abbac"  => 2
  "xy", "ab"     => none
  "xx", "ab"     => none
  "axyz", "ab"   => 5
  "yz", "ab"     => none
  "a______", "a" => 7
  "abac", ""     => none
  "", "aabcde"   => 5
}

test "the widest distance after what has played works, and no wider one does" {
  for input in every_input(3, 5) {
    if apart.widest_distance_after(input.played, input.songs, band_of) is some(distance) {
      expect search_after(input.played, input.songs, distance) is not none
      expect search_after(input.played, input.songs, distance + 1) is none
    } else {
      expect search_after(input.played, input.songs, 1000) is not none
    }
  }
}
