#!/bin/sh
# A program that makes no claim is released whichever calls it makes, even if its key function could
# panic. On thousands of inputs, the release then gives the same answers as the build.
. test/support/callers.sh

calls=$(sed -n 's/^pub fn \([a-z_]*\).*/\1/p' apart.stet batches.stet)

# Takes a name, a line that the key needs or none, and the key of a song.
try_key() {
  key="song => $3"
  new_caller "$1" <<END
import local/apart
import random

data Song { artists: List<Text>, id: Int, year: Int }

fn draw(edit rng: random.Rng) -> List<Song> {
  List.filled_by(rng.below(12), _ => {
    Song { artists: ["band {rng.below(5)}"], id: rng.below(5), year: 1980 + rng.below(47) }
  })
}

fn padded(places: [Song?]) -> Text {
  places.map(place => place.map(song => "{song}") else "blank").join(", ")
}

fn parts(batch: apart.Batch<Song>) -> Text { "{batch.order} {batch.held}" }

fn main() {
  $2
  var rng = random.new(1)
  for _ in 0..2000 {
    played = draw(edit rng)
    songs = draw(edit rng)
    distance = rng.below(7) - 1
    limit = rng.below(10) - 1

    Console.print("{apart.arrange(songs, $key, distance)}" catch e { "{e}" })
    apart.check(songs, $key, distance) catch e { Console.print("{e}") }
    Console.print("{apart.widest_distance(songs, $key) else 0}")
    Console.print("{apart.spread(songs, $key)}")
    Console.print(padded(apart.pad(songs, $key, distance)))
    Console.print("{apart.blanks_needed(songs, $key, distance)}")

    Console.print("{apart.arrange_after(played, songs, $key, distance)}" catch e { "{e}" })
    apart.check_after(played, songs, $key, distance) catch e { Console.print("{e}") }
    Console.print("{apart.widest_distance_after(played, songs, $key) else 0}")
    Console.print(padded(apart.pad_after(played, songs, $key, distance)))
    Console.print("{apart.blanks_needed_after(played, songs, $key, distance)}")
    Console.print(parts(apart.hold_back(played, songs, $key, distance)))
    Console.print(parts(apart.hold_back_with_limit(played, songs, $key, distance, limit)))
  }
}
END
  release_and_run
  [ $code = 0 ] || fail "it exited with $code: $(cat logged)"

  # So a call that's added to the package has to be added here.
  for call in $calls; do
    grep -q "apart\.$call(" src/main.stet || fail "it doesn't call $call"
  done
}

try_key field '' 'song.id'
try_key index '' 'song.artists[0]'
try_key list 'bands: List<Text> = ["Abba", "Abba", "Blur", "Cher", "Devo"]' 'bands[song.id]'
try_key map 'bands = Map.of([0, 1, 2, 3, 4], id => (id, id / 2))' 'bands[song.id]'
try_key overflow '' '(2027 - song.year) / 10'
try_key on_purpose '' 'song.artists.first() else panic("no artist")'
