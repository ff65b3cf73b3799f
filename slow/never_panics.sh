#!/bin/sh
# A caller whose key function can't panic can prove that it never panics, whichever call it makes.
# That proves the package's claims again for the caller's types, which takes about a minute for
# each. Run this from the package's folder after a change to a claim or a proof, or a prune.
. test/support/callers.sh

# Takes a name, the fields of a song, and its key. A fourth argument is the type of an item, if that
# isn't a song.
try_key() {
  key="item => $3"
  new_caller "$1" <<END
import local/apart

pub type Genre = pop | rock | other(Text)
pub data Song { $2 }
pub type Item = ${4:-Song}

fn whole(items: [Item], distance: Int) -> List<Int> {
  claim never panics

  apart.check(items, $key, distance) catch _ {}
  [
    (apart.arrange(items, $key, distance).size) catch _ { 0 },
    apart.widest_distance(items, $key) else 0,
    apart.spread(items, $key).size,
    (apart.pad(items, $key, distance).size) catch _ { 0 },
    apart.blanks_needed(items, $key, distance) catch _ { 0 },
  ]
}

fn batch(played: [Item?], items: [Item], distance: Int, limit: Int) -> List<Int> {
  claim never panics

  apart.check_after(played, items, $key, distance) catch _ {}
  [
    (apart.arrange_after(played, items, $key, distance).size) catch _ { 0 },
    apart.widest_distance_after(played, items, $key) else 0,
    (apart.pad_after(played, items, $key, distance).size) catch _ { 0 },
    apart.blanks_needed_after(played, items, $key, distance) catch _ { 0 },
    apart.hold_back(played, items, $key, distance).order.size,
    apart.hold_back_with_limit(played, items, $key, distance, limit).order.size,
  ]
}

fn main() { Console.print("{whole([], 2)} {batch([], [], 2, 1)}") }
END
  expect_lines "[0, 0, 0, 0, 0] [0, 0, 0, 0, 0, 0]"
  echo "$name: proved"
}

try_key text 'band: Text, title: Text' 'item.band'
try_key remainder '' 'item % 20' Int
try_key tuple 'band: Text, year: Int, rating: F64' '(item.band, item.year / 10)'
try_key first_artist 'artists: List<Text>' 'Text(item.artists.first() else "")'
try_key variant 'genre: Genre, id: u32' 'item.genre'
try_key optional '' 'item' 'Int?'
