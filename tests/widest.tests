import apart
import ./model { band_of, every_playlist, search }

fn widest(letters: Str) -> Int? { apart.widest_distance(letters.char_list(), letter => letter) }

test widest {
  ""        => none
  "abc"     => none
  "aa"      => 1
  "aab"     => 2
  "aaab"    => 1
  "aabcde"  => 5
  "aabbcc"  => 3
  "aaabbbc" => 2
}

test "the widest distance works, and no wider one does" {
  for songs in every_playlist(7) {
    if apart.widest_distance(songs, band_of) is some(distance) {
      expect search(songs, distance) is not none
      expect search(songs, distance + 1) is none
    } else {
      expect search(songs, 1000) is not none
    }
  }
}

test "a key can be text, a borrowed part of an item, or a tuple" {
  names: List<Text> = ["ant", "ant", "ape", "bee"]
  expect apart.widest_distance(names, name => name) == 3
  expect apart.widest_distance(names, name => name[..1]) == 1
  expect apart.widest_distance(names, name => (name.size, name[2])) == 2
}
