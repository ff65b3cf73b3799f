import apart
import random
import ./model {
  PlayedBands, Runs, Song, band_of, every_input, held_after_cut, is_apart, keeps_songs,
  longest_after, played_in, songs_by, songs_in,
}
import ./notation { batch_text, places_in }

// `a`, `A` and `á` are three items with the same key.
fn limited(played: Str, letters: Str, distance: Int, limit: Int) -> Text {
  batch = apart.hold_back_with_limit(
    places_in(played),
    letters.char_list(),
    letter => if letter == 'á' { 'a' } else { letter.lower_ascii() },
    distance,
    limit,
  )
  batch_text(batch)
}

test limited {
  "", "aAbBcC", 3, 4                => "abcA|BC"
  "", "aAbBcC", 3, 6                => "abcABC|"
  "", "aAbBcC", 3, 7                => "abcABC|"
  "", "aAbBcC", 3, Int.max_value()  => "abcABC|"
  "cab", "abcd", 3, 1               => "c|abd"
  "cab", "abcd", 3, 0               => "|cabd"
  "cab", "abcd", 3, -2              => "|cabd"
  "cab", "abcd", 3, Int.min_value() => "|cabd"
  "a_b", "cdaeb", 9, 3              => "cde|ab"
  "a_b", "cdaeb", 9, 1              => "c|abde"
  "", "bcaAá", 2, 2                 => "ab|Acá"
  "ba", "abBAc", 3, 3               => "cba|BA"
  "ba", "abBAc", 3, 5               => "cba|BA"
  "", "aAbBc", 3, 3                 => "abc|AB"
  "abc", "ABdD", 3, 3               => "dAB|D"
  "abac", "", 3, 2                  => "|"
  "ab_", "baBAc", 3, 9              => "abcAB|"
  "ab_", "baBAc", 3, 2              => "ab|cAB"
  "a", "aAb", -5, 2                 => "aA|b"
}

test "a song that's cut off stays ahead of a later one by its band that the distance held back" {
  expect limited("ba", "abBAc", 3, 1) == "c|baBA"
  expect limited("ba", "abBAc", 3, 2) == "cb|BaA"

  // The a's still get first pick, and the c stays where it would have played.
  expect limited("", "aAábc", 3, 2) == "ab|Acá"
}

test "every short batch gets the start of the order that a search finds, at every limit" {
  for input in every_input(2, 5) {
    for distance in 1..=5 {
      longest = longest_after(input.played, input.songs, distance)
      for limit in -1..=6 {
        apart.Batch { order, held } =
          apart.hold_back_with_limit(input.played, input.songs, band_of, distance, limit)
        expect order == longest.first_items(max(limit, 0))
        expect held == held_after_cut(input.songs, longest, order.size)
      }
    }
  }
}

type Distance = Int where 1 <= it <= 13
type Limit = Int where 0 <= it <= 40

test "a long batch is cut off at its limit, and keeps each band's songs in order" (
  bands: PlayedBands,
  runs: Runs,
  distance: Distance,
  limit: Limit,
) {
  played = played_in(bands)
  songs = songs_in(runs)
  whole = apart.hold_back(played, songs, band_of, distance)
  apart.Batch { order, held } = apart.hold_back_with_limit(played, songs, band_of, distance, limit)
  expect order == whole.order.first_items(limit)
  expect held == held_after_cut(songs, whole.order, order.size)
  expect keeps_songs(order + held, songs)
  expect apart.hold_back_with_limit(played, songs, band_of, distance, whole.order.size) == whole
}

test "no hour of a week is too long, and each band's songs play in order" (seed: u64) {
  var rng = random.new(seed)
  songs = songs_by(List.filled_by(168 * 15, _ => rng.below(6)))
  var played = List<Song>(), held = List<Song>()
  for fresh in songs.chunks(15) {
    batch = apart.hold_back_with_limit(played, held + fresh, band_of, 4, 15)
    expect batch.order.size <= 15
    played += batch.order
    held = batch.held
  }

  expect is_apart(played.map(song => some(song)), 4) and keeps_songs(played + held, songs)
}

test "a song waits through hours that are shorter than the distance" {
  var played = List<Char>(), held = List<Char>(), hours = List<List<Char>>()
  for fresh in ["a", "b", "a", "c", "d", ""] {
    batch = apart.hold_back_with_limit(played, held + fresh.char_list(), letter => letter, 4, 1)
    hours.push(batch.order)
    played += batch.order
    held = batch.held
  }

  expect hours == ["a", "b", "", "c", "d", "a"].map(letters => letters.char_list())
}
