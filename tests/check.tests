import apart { KeyCount }
import ./model { Song, band_of, every_playlist, search, songs_by }

fn verdict(letters: Str, distance: Int) -> Text {
  apart.check(letters.char_list(), letter => letter, distance) catch e {
    return "{e.keys.map(each => "{each.key}{each.count}").join(" ")}, widest {e.widest}"
  }

  "fits"
}

test verdict {
  "", 5                  => "fits"
  "abc", Int.max_value() => "fits"
  "aaa", 1               => "fits"
  "aaa", 0               => "fits"
  "aaa", Int.min_value() => "fits"
  "aab", 2               => "fits"
  "aaab", 2              => "a3, widest 1"
  "aab", Int.max_value() => "a2, widest 2"
  "bbaa", 3              => "b2 a2, widest 2"
  "bbaaac", 3            => "a3, widest 2"
  "bbaaac", 5            => "a3 b2, widest 2"
}

test "a refusal reads as a sentence" {
  bands: List<Text> = ["Muse", "Abba", "Abba", "Muse", "Abba"]
  apart.check(bands, band => band, 4) catch e {
    expect "{e}"
      == "too common to keep 4 apart: Abba (3 items), Muse (2 items). "
        + "The widest distance that works is 2"
    return
  }

  expect false
}

// Says by a search whether a band could fit if no band had more songs than it, and the songs over
// that limit were by bands of their own.
fn could_fit(songs: [Song], band: Int, distance: Int) -> Bool {
  limit = songs.count(song => song.band == band)
  bands = songs.map(song => {
    is_kept = songs[..song.id].count(earlier => earlier.band == song.band) < limit
    if is_kept { song.band } else { -1 - song.id }
  })

  search(songs_by(bands), distance) is not none
}

test "only an impossible distance is refused, and the bands that are named are those at fault" {
  for songs in every_playlist(6) {
    for distance in 1..=7 {
      apart.check(songs, band_of, distance) catch e {
        expect search(songs, distance) is none
        expect e.distance == distance
        expect search(songs, e.widest) is not none and search(songs, e.widest + 1) is none

        at_fault = Set.of(songs.map(band_of))
          .filter(band => not could_fit(songs, band, distance))
          .map(band => KeyCount { key: band, count: songs.count(song => song.band == band) })
        expect e.keys == at_fault.sorted_by(each => -each.count)
        continue
      }

      expect search(songs, distance) is not none
    }
  }
}
