import apart
import ./model {
  PlayedBands, Runs, Song, band_of, every_input, every_mix, is_apart, is_apart_after, keeps_songs,
  longest_after, played_in, songs_in,
}
import ./notation { batch_text, places_in }

// A capital is another item with the same key.
fn held_back(played: Str, letters: Str, distance: Int) -> Text {
  batch = apart.hold_back(
    places_in(played),
    letters.char_list(),
    letter => letter.lower_ascii(),
    distance,
  )
  batch_text(batch)
}

test held_back {
  "cab", "abcd", 3              => "cabd|"
  "ab", "ab", 3                 => "|ab"
  "ba", "abBAc", 3              => "cba|BA"
  "b", "aaAbBc", 3              => "acba|AB"
  "", "bcaaaA", 2               => "abaca|A"
  "", "bcdaaAA", 3              => "bacda|AA"
  "axyz", "ab", 9               => "b|a"
  "abac", "", 3                 => "|"
  "a_", "abBc", Int.max_value() => "bc|aB"
  // Four places have room for two a's and two b's, but three places only for one of each.
  "", "aAbB", 3                 => "ab|AB"
}

test "a distance of 1 or less places a list as it is" {
  letters = each("bcaaaa", "bcdaaaa")
  expect held_back(each("", "ab"), letters, each(1, 0, -5, Int.min_value())) == "{letters}|"
}

fn expect_longest(played: [Song?], songs: [Song], distance: Int) {
  batch = apart.hold_back(played, songs, band_of, distance)
  expect batch.order == longest_after(played, songs, distance)
  expect batch.held == songs.filter(song => not batch.order.has(song))
}

test "every short batch gets the first of the longest orders that a search finds" {
  for input in every_input(3, 5) {
    for distance in 1..=5 { expect_longest(input.played, input.songs, distance) }
  }
}

test "so does every mix of up to seven songs, whichever band has just played" {
  for songs in every_mix(7) {
    for band in 0..3 {
      for distance in 2..=4 {
        expect_longest([Song { band, id: -1 }], songs.reversed(), distance)
      }
    }
  }
}

test "a long batch loses no song, and holds none that could be added" (
  bands: PlayedBands,
  runs: Runs,
) {
  played = played_in(bands)
  songs = songs_in(runs)
  for distance in 1..=13 {
    apart.Batch { order, held } = apart.hold_back(played, songs, band_of, distance)
    expect keeps_songs(order + held, songs)
    expect held.map(song => song.id).is_sorted()
    expect is_apart_after(played, order.map(song => some(song)), distance)

    placed = order.sorted_by(song => song.id)
    expect apart.arrange_after(played, placed, band_of, distance) == order
    for _, own in held.group_by(band_of) {
      expect apart.check_after(played, placed + [own[0]], band_of, distance) fails _
    }
  }
}

type BatchSize = Int where 1 <= it <= 20
type Distance = Int where 1 <= it <= 8

test "a schedule keeps its distance however it's cut into batches" (
  runs: Runs,
  size: BatchSize,
  distance: Distance,
) {
  songs = songs_in(runs)
  var played = List<Song>(), held = List<Song>(), padded = List<Song?>()
  for fresh in songs.chunks(size) {
    batch = apart.hold_back(played, held + fresh, band_of, distance)
    played += batch.order
    held = batch.held
    padded += apart.pad_after(padded, fresh, band_of, distance)
  }

  expect is_apart(played.map(song => some(song)), distance) and keeps_songs(played + held, songs)
  expect is_apart(padded, distance) and keeps_songs(padded.filter_map(place => place), songs)
}
