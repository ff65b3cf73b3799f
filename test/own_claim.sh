#!/bin/sh
# A program with a claim of its own needs a key function that can't panic. README.md says to pair
# each item with its key, and this checks that such a program is then released.
. test/support/callers.sh

new_caller own_claim <<'END'
import local/apart

data Song { artists: List<Text>, title: Text }

fn same(number: Int) -> Int {
  claim result == number

  number
}

fn main() {
  songs = [
    Song { artists: ["Abba"], title: "Waterloo" },
    Song { artists: ["Abba"], title: "SOS" },
    Song { artists: ["Blur"], title: "Tender" },
  ]

  pairs = songs.map(song => (song.artists[0], song))
  order = apart.arrange(pairs, each => each.0, same(2))
  Console.print(order.map(each => each.1.title).join(", "))
}
END
expect_lines "Waterloo, Tender, SOS"
