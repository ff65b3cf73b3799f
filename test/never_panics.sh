#!/bin/sh
# A caller that holds items back can prove that its own function never panics. slow/never_panics.sh
# tries every call, with more kinds of item and key.
. test/support/callers.sh

new_caller never_panics <<'END'
import local/apart

data Song { band: Text, year: Int }

fn next(played: [Song], songs: [Song], distance: Int, limit: Int) -> apart.Batch<Song> {
  claim never panics

  apart.hold_back_with_limit(played, songs, song => (song.band, song.year / 10), distance, limit)
}

fn main() {
  abba = Song { band: "Abba", year: 1974 }
  batch = next([abba], [abba, Song { band: "Blur", year: 1999 }], 2, 1)
  Console.print("{batch.order.map(song => song.band)} {batch.held.map(song => song.band)}")
}
END
expect_lines '["Blur"] ["Abba"]'
