import apart { KeyCount, RecentKey }
import ./model {
  Input, Runs, Song, band_of, every_input, every_mix, every_playlist, search, search_after,
  songs_by, songs_in,
}
import ./notation { places_in }

fn verdict(letters: Str, distance: Int) -> Text {
  apart.check(letters.char_list(), letter => letter, distance) catch e {
    return "{e.keys.map(each => "{each.key}{each.count}").join(" ")}, widest {e.widest}"
  }

  "fits"
}

test verdict {
  "", 5                  => "fits"
  "abc", Int.max_value() => "fits"
  "aaa", 1               => "fits"
  "aaa", 0               => "fits"
  "aaa", Int.min_value() => "fits"
  "aab", 2               => "fits"
  "aaab", 2              => "a3, widest 1"
  "aab", Int.max_value() => "a2, widest 2"
  "bbaa", 3              => "b2 a2, widest 2"
  "bbaaac", 3            => "a3, widest 2"
  "bbaaac", 5            => "a3 b2, widest 2"
}

// Returns the songs as they'd be if no band had more than `limit`, and the songs over that limit
// were by bands of their own.
fn limited_to(songs: [Song], limit: Int) -> List<Song> {
  bands = songs.map(song => {
    is_kept = songs[..song.id].count(earlier => earlier.band == song.band) < limit
    if is_kept { song.band } else { -1 - song.id }
  })

  songs_by(bands)
}

// A band is at fault if the songs still wouldn't fit when no band had more than it has.
fn bands_at_fault(songs: [Song], fits: fn([Song]) -> Bool) -> List<KeyCount<Int>> {
  songs.group_by(band_of)
    .map((band, group) => KeyCount { key: band, count: group.size })
    .filter(each => not fits(limited_to(songs, each.count)))
    .sorted_by(each => -each.count)
}

test "only an impossible distance is refused, and the bands that are named are those at fault" {
  for songs in every_playlist(6) {
    for distance in 1..=7 {
      apart.check(songs, band_of, distance) catch e {
        expect search(songs, distance) is none
        expect e.distance == distance
        expect search(songs, e.widest) is not none and search(songs, e.widest + 1) is none
        expect e.keys == bands_at_fault(songs, limited => search(limited, distance) is not none)
        continue
      }

      expect search(songs, distance) is not none
    }
  }
}

// A search is too slow for these lists. `widest_distance` stands in for it, as it's proved exact.
fn expect_faults_named(songs: [Song], distance: Int) {
  at_fault = bands_at_fault(songs, limited => {
    distance <= (apart.widest_distance(limited, band_of) else distance)
  })

  var checked = List<KeyCount<Int>>(), arranged = List<KeyCount<Int>>()
  apart.check(songs, band_of, distance) catch e { checked = e.keys }
  _ = apart.arrange(songs, band_of, distance) catch e { arranged = e.keys }
  expect checked == at_fault and arranged == at_fault
}

test "the bands at fault are named for every mix of up to 14 songs" {
  for songs in every_mix(14) {
    for distance in 1..=songs.size {
      expect_faults_named(songs_by(songs.map(band_of).reversed()), distance)
    }
  }
}

test "the bands at fault are named for a long list" (runs: Runs) {
  songs = songs_in(runs)
  for distance in [2, 3, 5, 8, 13, 40, songs.size, Int.max_value()] {
    expect_faults_named(songs, distance)
  }
}

fn verdict_after(played: Str, letters: Str, distance: Int) -> Text {
  apart.check_after(places_in(played), letters.char_list(), letter => letter, distance) catch e {
    common = e.too_common.map(each => "{each.key}{each.count}").join(" ")
    recent = e.too_recent.map(each => "{each.key}{each.count}@{each.back}").join(" ")
    return "common [{common}], recent [{recent}], widest {e.widest}"
  }

  "fits"
}

test verdict_after {
  "cab", "abcd", 3            => "fits"
  "aa", "abcd", 3             => "fits"
  "ab", "ab", 3               => "common [], recent [b1@1], widest 2"
  "ba", "abbac", 3            => "common [], recent [a2@1], widest 2"
  "ba", "aabb", 3             => "common [a2 b2], recent [a2@1 b2@2], widest 2"
  "b", "aaabbc", 3            => "common [a3], recent [], widest 2"
  "axyz", "ab", 9             => "common [], recent [a1@4], widest 5"
  "abac", "", 3               => "fits"
  // Places that are the distance or more back don't change a refusal.
  "cxba", "acac", 3           => "common [a2 c2], recent [a2@1], widest 2"
  "ba", "acac", 3             => "common [a2 c2], recent [a2@1], widest 2"
  // A key that has waited long enough isn't too recent, even though its items can't fit.
  "a__", "aa", 3              => "common [a2], recent [], widest 1"
  "a_", "aa", 3               => "common [a2], recent [a2@2], widest 1"
  "a", "aa", Int.max_value()  => "common [a2], recent [a2@1], widest 1"
  "a", "aa", Int.min_value()  => "fits"
  "xy", "ab", Int.max_value() => "fits"
}

// A band is too recent if it still has to wait, and its songs don't fit with blanks for the others.
fn recent_bands(played: [Song?], songs: [Song], distance: Int) -> List<RecentKey<Int>> {
  var found = List<RecentKey<Int>>()
  for band, own in songs.group_by(band_of) {
    back = 1 + (played.reversed().find_where(place => place?.band == band) else continue)
    if back < distance and search_after(played, own, distance, songs.size - own.size) is none {
      found.push(RecentKey { key: band, count: own.size, back })
    }
  }

  found.sorted_by(each => each.back)
}

test "after what has played, only an impossible distance is refused, for the right bands" {
  for input in every_input(3, 5) {
    Input { played, songs } = input
    for distance in 1..=6 {
      apart.check_after(played, songs, band_of, distance) catch e {
        expect search_after(played, songs, distance) is none
        expect e.distance == distance
        expect e.widest == apart.widest_distance_after(played, songs, band_of)
        expect e.too_common == bands_at_fault(songs, cut => search(cut, distance) is not none)
        expect e.too_recent == recent_bands(played, songs, distance)
        expect e.too_common.size + e.too_recent.size > 0
        continue
      }

      expect search_after(played, songs, distance) is not none
    }
  }
}
