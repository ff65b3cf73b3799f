import apart
import ./model { PlayedBands, Runs, Song, band_of, played_in, songs_in }

// A call that reads an old place gets slower as a schedule grows, so here that's a panic.
const old_song = Song { band: 0, id: -2 }

fn band_if_recent(song: Song) -> Int {
  if song == old_song { panic("a place was read that's the distance or more back") }
  song.band
}

type Distance = Int where -1 <= it <= 13
type Count = Int where 1 <= it <= 20

test "a call that reports no widest distance reads no place that's the distance or more back" (
  bands: PlayedBands,
  old_count: Count,
  runs: Runs,
  distance: Distance,
  limit: Count,
) {
  recent_count = max(distance - 1, 0)
  recent = (List<Song?>.filled(recent_count, none) + played_in(bands)).last_items(recent_count)
  played = List.filled(old_count, some(old_song)) + recent
  songs = songs_in(runs)

  expect apart.hold_back(played, songs, band_if_recent, distance)
    == apart.hold_back(recent, songs, band_of, distance)
  expect apart.hold_back_with_limit(played, songs, band_if_recent, distance, limit)
    == apart.hold_back_with_limit(recent, songs, band_of, distance, limit)
  expect apart.pad_after(played, songs, band_if_recent, distance)
    == apart.pad_after(recent, songs, band_of, distance)
  expect apart.blanks_needed_after(played, songs, band_if_recent, distance)
    == apart.blanks_needed_after(recent, songs, band_of, distance)
}

fn answer_after(played: [Song?], songs: [Song], distance: Int) -> Text {
  "{apart.arrange_after(played, songs, band_of, distance)}" catch e { "{e}" }
}

test "dropping the old places as README.md advises changes no order and no refusal" (
  bands: PlayedBands,
  runs: Runs,
  drawn: Distance,
) {
  played = played_in(bands)
  songs = songs_in(runs)
  for distance in [Int(drawn), -5, Int.min_value(), Int.max_value()] {
    kept = played.last_items(max(distance, 0))
    expect answer_after(kept, songs, distance) == answer_after(played, songs, distance)
    expect apart.hold_back(kept, songs, band_of, distance)
      == apart.hold_back(played, songs, band_of, distance)
  }
}
