import apart
import ./model {
  Runs, Song, band_of, every_mix, every_playlist, is_apart, is_even, keeps_songs, search, songs_in,
  songs_with_counts,
}
import ./notation { order_text }

fn spread(letters: Str) -> Text {
  order_text(apart.spread(letters.char_list(), letter => letter.lower_ascii()))
}

test spread {
  ""              => ""
  "cab"           => "cab"
  "aAa"           => "aAa"
  "aAbBcC"        => "abcABC"
  "bbccaaaa"      => "abacabac"
  "aab"           => "aba"
  "aaaab"         => "aabaa"
  "bcaaaaaa"      => "aabaacaa"
  "aaabbcd"       => "abcabda"
  "aaabcdefg"     => "abcdaefga"
  // The one order that's tried at the widest distance, 3, is uneven. But abcabdabcabea is even.
  "aaaaabbbbccde" => "ababcabacbade"
}

// An even order can have one item late in its stretch and the next one early, as it does the c's.
expect spread("aaaaaaaaabbbbbbbccde") == "abababacabcababadabe"

fn expect_spread(songs: [Song]) {
  order = apart.spread(songs, band_of)
  expect keeps_songs(order, songs)
  expect is_even(order)

  // The other songs can cut a band's into one more run than there are of them.
  for run in order.chunks_by(band_of) {
    count = songs.count(song => song.band == run[0].band)
    expect run.size <= count.ceil_div(songs.size - count + 1)
  }

  expect_ties_in_order(order, songs)

  // An order that's even after it's moved out to the widest distance must have been there already.
  if apart.widest_distance(songs, band_of) is some(widest) {
    wider = apart.arrange(order, band_of, widest)
    expect order == wider or not is_even(wider)
  }
}

// Bands with the same number of songs take turns, in the order in which they first appear.
fn expect_ties_in_order(order: [Song], songs: [Song]) {
  for count, tied in songs.group_by(band_of).values().group_by(group => group.size) {
    bands = tied.map(group => group[0].band)
    expect order.map(band_of).filter(band => bands.has(band)) == List.filled(count, bands).join([])
  }
}

fn reaches_widest(songs: [Song]) -> Bool {
  order = apart.spread(songs, band_of).map(song => some(song))
  is_apart(order, apart.widest_distance(songs, band_of) else songs.size)
}

test "every mix of up to 22 songs is spread evenly" {
  for songs in every_mix(22) {
    expect_spread(songs)
    expect_spread(songs.reversed())
  }
}

test "a long list is spread evenly" (runs: Runs) { expect_spread(songs_in(runs)) }

test "every short list is spread evenly, and as widely as a search can keep it apart" {
  for songs in every_playlist(7) {
    expect_spread(songs)
    order = apart.spread(songs, band_of).map(song => some(song))
    for distance in 1..=7 {
      expect is_apart(order, distance) == (search(songs, distance) is not none)
    }
  }
}

// No shorter mix has a song that would come too late before any comes too early.
test "the widest distance is given up if it would make a song late" {
  songs = songs_with_counts([5, 5, 5, 3, 3, 3, 3])
  expect_spread(songs)
  expect not reaches_widest(songs)
}
