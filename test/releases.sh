#!/bin/sh
# Releases small programs that add the package, and checks what they print.
. test/support/callers.sh

new_caller hold_back <<'END'
import local/apart

fn main() {
  batch = apart.hold_back([1], [1, 2], number => number, 2)
  Console.print("{batch.order} {batch.held}")
}
END
expect_lines "[2, 1] []"

new_caller generic <<'END'
import local/apart

fn next<T: Copy, K: Key + Copy>(played: [T], items: [T], key: pure fn(T) -> K) -> apart.Batch<T> {
  apart.hold_back(played.map(item => some(item)), items, key, 2)
}

fn main() {
  batch = next([1], [1, 2], number => number)
  Console.print("{batch.order} {batch.held}")
}
END
expect_lines "[2, 1] []"

# README.md's first example, as it's shown.
new_caller readme <<END
$(awk '/^```/ { fences++; next } fences == 1' "$package/README.md")
END
expect_lines \
  "can't keep equal keys 3 apart. The widest distance that works is 2. Too common: Abba (2 items)" \
  "Waterloo, Tender, SOS"
awk '/^```/ { fences++; next } fences == 3' "$package/README.md" | diff - printed >&2 \
  || fail "README.md shows other lines than it prints"

new_caller station <<END
$(sed 's|^import apart$|import local/apart|' "$package/demo/station.stet")
END
expect_lines "Waterloo, Tender, Believe" "SOS, Parklife, Strong Enough" \
  "Fernando, Whip It, Dark Lady" "1 still held"

# Prints a program that arranges songs by this key, in which SOS has these artists.
songs_by() {
  cat <<END
import local/apart

data Song { artists: List<Text>, title: Text }

fn main() {
  songs = [
    Song { artists: ["Abba"], title: "Waterloo" },
    Song { artists: $2, title: "SOS" },
    Song { artists: ["Blur"], title: "Tender" },
  ]

  order = apart.arrange(songs, song => $1, 2)
  Console.print(order.map(song => song.title).join(", "))
}
END
}

new_caller first_artist <<END
$(songs_by 'song.artists[0]' '["Abba"]')
END
expect_lines "Waterloo, Tender, SOS"

new_caller no_artist <<END
$(songs_by 'song.artists[0]' '[]')
END
expect_panic "The index is out of range"

new_caller own_panic <<END
$(songs_by 'song.artists.first() else panic("no artist")' '[]')
END
expect_panic "no artist"

new_caller looked_up <<'END'
import local/apart

fn main() {
  bands: List<Text> = ["Abba", "Abba", "Blur"]
  places = apart.pad([0, 1, 2], id => bands[id], 3)
  Console.print(places.map(place => place.map(id => "{id}") else "blank").join(", "))

  batch = apart.hold_back_with_limit([0], [1, 2], id => bands[id], 2, 1)
  Console.print("{batch.order} {batch.held}")
}
END
expect_lines "0, 2, blank, 1" "[2] [1]"

new_caller decades <<'END'
import local/apart

fn main() {
  Console.print("{apart.spread([2026, 2020, 2015, 2010], year => (2027 - year) / 10)}")
}
END
expect_lines "[2026, 2015, 2020, 2010]"
