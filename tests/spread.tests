import apart
import ./model { Runs, Song, band_of, every_mix, is_even, keeps_songs, songs_in }

fn spread(letters: Str) -> Text {
  apart
    .spread(letters.char_list(), letter => letter.lower_ascii())
    .map(letter => "{letter}")
    .join("")
}

test spread {
  ""              => ""
  "cab"           => "cab"
  "aAa"           => "aAa"
  "aAbBcC"        => "abcABC"
  "bbccaaaa"      => "abacabac"
  "aab"           => "aba"
  "aaaab"         => "aabaa"
  "bcaaaaaa"      => "aabaacaa"
  "aaabbcd"       => "abcabda"
  "aaabcdefg"     => "abcdaefga"
  // At the widest distance, which is 3, a b would miss its stretch.
  "aaaaabbbbccde" => "ababcabacbade"
}

fn expect_spread(songs: [Song]) {
  order = apart.spread(songs, band_of)
  expect keeps_songs(order, songs)
  expect is_even(order)

  // The other songs can cut a band's into one more run than there are of them.
  for run in order.chunks_by(band_of) {
    count = songs.count(song => song.band == run[0].band)
    expect run.size <= count.ceil_div(songs.size - count + 1)
  }
}

test "every mix of up to 22 songs is spread evenly" {
  for songs in every_mix(22) {
    expect_spread(songs)
    expect_spread(songs.reversed())
  }
}

test "a long list is spread evenly" (runs: Runs) { expect_spread(songs_in(runs)) }
