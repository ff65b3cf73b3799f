// Slow and obvious answers, written from SPEC.md's words. Nothing here calls the package.

// `id` tells the songs of one band apart.
pub data Song { band: Int, id: Int }

pub fn band_of(song: Song) -> Int { song.band }

pub fn songs_by(bands: [Int]) -> List<Song> {
  List.filled_by(bands.size, id => Song { band: bands[id], id })
}

// Returns every list of up to `longest` songs, apart from those that only rename the bands.
pub fn every_playlist(longest: Int) -> List<List<Song>> {
  var found: List<List<Int>> = [[]], at = 0
  while at < found.size and found[at].size < longest {
    bands = copy found[at]
    for band in 0..=Set.of(bands).size { found.push(bands + [band]) }
    at += 1
  }

  found.map(bands => songs_by(bands))
}

// What a call for a batch is given.
pub data Input { played: List<Song?>, songs: List<Song> }

// Returns every list of up to `longest` songs, after every list of up to `longest_played` places. A
// place is a blank or has one of the songs' bands.
pub fn every_input(longest_played: Int, longest: Int) -> List<Input> {
  var found = every_playlist(longest).map(songs => Input { played: [], songs }), at = 0
  while at < found.size and found[at].played.size < longest_played {
    Input { played, songs } = copy found[at]
    found.push(Input { played: played + [none], songs })
    for band in Set.of(songs.map(band_of)) {
      found.push(Input { played: played + [some(Song { band, id: -1 })], songs })
    }

    at += 1
  }

  found
}

// Tries the orders one by one, earliest songs first, and returns the first that meets the distance
// and has this many blanks.
pub fn search(songs: [Song], distance: Int, blanks: Int = 0) -> List<Song?>? {
  search_after([], songs, distance, blanks)
}

// The same for songs that follow what has played. It returns only the new places.
pub fn search_after(
  played: [Song?],
  songs: [Song],
  distance: Int,
  blanks: Int = 0,
) -> List<Song?>? {
  var order = copy played
  if complete(edit order, songs, distance, blanks) { order.split_off(played.size) } else { none }
}

fn complete(edit order: List<Song?>, left: [Song], distance: Int, blanks: Int) -> Bool {
  if left.is_empty() and blanks == 0 { return true }
  for at, song in left {
    if left[..at].any(earlier => earlier.band == song.band) { continue }
    if order.last_items(max(distance - 1, 0)).any(near => near?.band == song.band) { continue }
    order.push(song)
    if complete(edit order, left[..at] + left[at + 1..], distance, blanks) { return true }
    _ = order.pop()
  }

  if blanks == 0 { return false }
  order.push(none)
  if complete(edit order, left, distance, blanks - 1) { return true }
  _ = order.pop()
  false
}

// Tries every order of any of the songs, earliest songs first, and returns the first of the longest
// that meet the distance with no blanks. It doesn't assume that a band's songs stay in order.
pub fn longest_after(played: [Song?], songs: [Song], distance: Int) -> List<Song> {
  var longest = List<Song>()
  for at, song in songs {
    if not is_apart_after(played, [some(song)], distance) { continue }
    order = [song] + longest_after(played + [some(song)], songs[..at] + songs[at + 1..], distance)
    if order.size == songs.size { return order }
    if order.size > longest.size { longest = order }
  }

  longest
}

// What's held when `order`, which is an order of some of the songs, is cut off after `count`
// places. Those that had no place come first, and then any two of one band that are out of order
// swap.
pub fn held_after_cut(songs: [Song], order: [Song], count: Int) -> List<Song> {
  var held = songs.filter(song => not order.has(song)) + order[count..]
  for first in 0..held.size {
    for second in first + 1..held.size {
      if held[first].band == held[second].band and held[first].id > held[second].id {
        held.swap(first, second)
      }
    }
  }

  held
}

// A few bands, each with a run of songs. Runs make common bands, which random songs seldom do.
pub type Band = Int where 0 <= it < 12
pub type RunLength = Int where 1 <= it <= 12
pub type Runs = List<(Band, RunLength)> where it.size <= 30

pub fn songs_in(runs: Runs) -> List<Song> {
  songs_by(runs.flat_map(((band, length)) => List.filled(length, Int(band))))
}

// What has played, for a generated test. It may have blanks, and bands that are too close.
pub type PlayedBands = List<Band?> where it.size <= 30

pub fn played_in(bands: PlayedBands) -> List<Song?> {
  bands.map(place => place.map(band => Song { band, id: -1 }))
}

// Says whether the order has exactly these songs, with each band's still in order.
pub fn keeps_songs(order: [Song], songs: [Song]) -> Bool {
  order.group_by(band_of) == songs.group_by(band_of)
}

pub fn is_apart(order: [Song?], distance: Int) -> Bool { is_apart_after([], order, distance) }

pub fn is_apart_after(played: [Song?], places: [Song?], distance: Int) -> Bool {
  order = played + places
  for at in played.size..order.size {
    song = order[at] else continue
    if order[..at].last_items(max(distance - 1, 0)).any(near => near?.band == song.band) {
      return false
    }
  }

  true
}

// Returns a list for every way to share out up to `longest` songs among bands.
pub fn every_mix(longest: Int) -> List<List<Song>> {
  var found: List<List<Int>> = [[]], at = 0
  while at < found.size {
    counts = copy found[at]
    for count in 1..=min(longest - counts.sum(), counts.last() else longest) {
      found.push(counts + [count])
    }

    at += 1
  }

  found.map(counts => songs_with_counts(counts))
}

pub fn songs_with_counts(counts: [Int]) -> List<Song> {
  var bands = List<Int>()
  for band, count in counts { bands.grow_by(count, band) }
  songs_by(bands)
}

// Says whether each opening part of the order has each band's share, rounded up or down.
pub fn is_even(order: [Song]) -> Bool {
  for band, songs in order.group_by(band_of) {
    var so_far = 0
    for at, song in order {
      if song.band == band { so_far += 1 }
      share = (at + 1) * songs.size
      if not (share / order.size <= so_far <= share.ceil_div(order.size)) { return false }
    }
  }

  true
}
