# apart
This Stet package reorders a list so that items with the same key stay apart. Use it to keep one
band's songs from playing in a row, or a quiz from clumping its questions by topic. It uses no
randomness, and items that share a key keep their order.

In your project, run `stet add PATH/TO/apart local/apart`. Then put this in src/main.stet, and run
it with `stet run`:

```stet
import local/apart

data Song { band: Text, title: Text }

fn main() {
  songs = [
    Song { band: "Abba", title: "Waterloo" },
    Song { band: "Abba", title: "SOS" },
    Song { band: "Blur", title: "Tender" },
  ]

  // If the distance is impossible, say why, and settle for the widest that works.
  order = apart.arrange(songs, song => song.band, 3) catch e {
    Console.print("{e}")
    apart.arrange(songs, song => song.band, e.widest)
  }

  Console.print(order.map(song => song.title).join(", "))
}
```
```text
can't keep equal keys 3 apart. The widest distance that works is 2. Too common: Abba (2 items)
Waterloo, Tender, SOS
```

To try a longer example from this folder, run `stet run demo/main.stet`.

## Ordering one list
A distance is the difference between two positions. Neighbors are 1 apart, so 2 keeps equal keys
from touching, and 1 or less asks for nothing. In the examples, each letter is an item and its own
key, and `_` is a blank.

| Call | What it returns | Example |
|-|-|-|
| `arrange(items, key, distance)` | An order that meets the distance, or it fails with `TooCommon` | `aabbcc` at 3 is `abcabc` |
| `check(items, key, distance)` | Nothing. It fails just as `arrange` would, from the counts alone | `aaab` at 2 fails |
| `widest_distance(items, key)` | The widest distance that works, or none if no key repeats | `aabcde` gives 5 |
| `spread(items, key)` | An order with each key spread over the whole list | `aaabbcd` is `abcabda` |
| `pad(items, key, distance)` | An order with the fewest blanks, each of which is `none` | `aaabb` at 3 is `ab_ab_a` |
| `blanks_needed(items, key, distance)` | How many blanks `pad` would add | `aaabb` at 3 gives 2 |

`TooCommon` has the `distance` that you asked for, the `widest` that works, and the `keys` that are
too common, each with its `count`. A key with n items is too common if the list has no room for n
items of every key that has n or more. The commonest come first, and ties go by first appearance.

## Scheduling in batches
To keep the distance across a join, pass in what has played, oldest first. This loop, from
demo/station.stet, schedules a station an hour at a time, and saves what didn't fit for the next:

```stet
var played = List<Song>(), held = List<Song>()
for songs in hours {
  batch = apart.hold_back_with_limit(played, held + songs, each => each.band, 3, songs_per_hour)
  Console.print(batch.order.map(each => each.title).join(", "))
  played += batch.order
  held = batch.held
}
```

`arrange_after`, `check_after`, `widest_distance_after`, `pad_after` and `blanks_needed_after` are
like the calls above, but take `played` first, and return only the new places. At distance 3, after
`cab`, `abcd` is arranged as `cabd`, and after `ab`, `ab` is padded as `_ab`. Pass an earlier result
as it is, padded or not, since a blank counts as a place. For nothing played, pass `List<Song>()`.

`arrange_after` and `check_after` fail with a `Refusal`, which has `distance`, `widest` and two
lists. One may be empty, and a key may be in both. `too_common` has the keys that the new items
alone would be refused for. `too_recent` has each key that still has to wait and whose items can't
fit after that, with its `count` and how far `back` it played, most recent first.

Two more calls never fail. They return a `Batch`, with an `order` and the items that are `held`.
- `hold_back(played, items, key, distance)` places the longest order that has no blanks. It holds
  the last items of each key, in their input order. After `ba`, `abbac` at 3 places `cba` and holds
  `ba`.
- `hold_back_with_limit(played, items, key, distance, limit)` cuts that order off after `limit`
  places, and places nothing if that's 0 or less. It holds what the distance held back, and then
  what was cut off, in playing order. If a key has both, its items trade spots to stay in order.
  With limit 1, the same example places `c` and holds `baba`.

## Limits
- A key can be an integer, a Text, an optional, a tuple or a record, but can't hold a float. A
  refusal keeps its keys, so give a call that can refuse a copy of a borrowed key, as in
  `line => Text(line.cut(':').0)`.
- A refusal has a message only if its keys can be printed. Otherwise a `main` that fails with it
  logs just its name. A bare optional can't be printed, so put one in a `data` record.
- A key function may be one that could panic, such as `song => song.artists[0]`. If it does panic,
  your program stops.
- If your program makes any claim of its own, Stet proves the package again for your types, which
  takes a minute or two the first time. That needs a key function that can't panic for any item of
  its type. If yours could, pair each item with its key, and pass `each => each.0`. You can then
  prove `claim never panics` too. But `must not panic` doesn't accept the package's claims, so use
  `must only panic explicitly`.
- Padding uses memory for every blank, so if the distance comes from outside, ask `blanks_needed`
  first. Both fail with `TooLong` if there would be more than 2^48 new places.
- `spread` often falls short of the widest distance when another even order would reach it, and two
  items of a rare key can be much closer than its average. If the distance matters most, call
  `arrange` with `widest_distance`.
- Holding back may place nothing, and then the same items won't fit until others have played.
- A batch can be shorter than the distance, so pass all that has played, and not only the last
  batch. You may drop the old places with `played.last_items(max(distance, 0))`. That changes no
  order and no refusal, but `widest_distance_after` may then give too wide a distance, or none.
- `arrange_after`, `check_after` and `widest_distance_after` read every played place, so in a long
  loop they slow down unless you drop the old ones. The other calls never read a place that's the
  distance or more back, or call your key function on it, so for them dropping only saves memory.
- If your items are themselves optionals, or your function is generic over them, you have to wrap an
  unpadded `played`, or it won't compile. Wrapping copies the items, so drop the old places first,
  as in `played.last_items(max(distance, 0)).map(item => some(item))`.
- An order of n places with k keys takes O(n log k) time. A million items take up to about two
  seconds with Int keys, and can take twice that with Text keys. A million after a million played
  take about as long as two million at once, and a limit adds up to about 0.3 seconds.

## What's proved
A rule about arranging, checking or padding holds both for one list and after what has played.
- You get back exactly your items, and those that share a key keep their order. When you hold back,
  that's true of the placed items followed by the held ones.
- Arranging, padding and holding back put no new item closer than the distance to one with its key,
  played or new. Each place gets the earliest item that can go there without making the rest
  impossible, or the order of `hold_back` shorter. A place is blank only if no item can go there.
- `arrange` and `pad` return a list unchanged if it already meets the distance.
- Arranging and checking fail only if no order works. They succeed at every distance up to the
  widest, and at none beyond it. The widest is none just when no new item's key repeats or has
  played.
- A refusal reports that widest distance, and names at least one key. Its lists have just the keys
  that are described above, with the right numbers and in the right order.
- No order meets the distance with fewer blanks than padding adds, and counting the blanks gives
  that number. The two fail together, exactly when more than 2^48 new places are needed.
- No order that meets the distance places more items than `hold_back`. A limit only cuts that order
  off, and changes nothing if the order is within it. Both calls hold what is described above.
- `spread` is even: wherever you cut its result, the part before the cut has each key's fair share,
  rounded up or down. Keys that are equally common take turns, in order of first appearance.
- In `spread`, equal keys touch only if they do in every order, and then the longest run is as short
  as it can be. Its result meets the widest distance, unless calling `arrange` on it at that
  distance would make it uneven.
- Every call finishes without a panic, if your key function does and the memory doesn't run out.
- The same input always gives the same result, since no call can use anything outside.

The proofs are checked for Int items and keys, with any key function that can't panic, and for the
types in demo/ and test/. Other types run the same generic code. The proofs take the standard
library's claims as given, and a few of those are only assumed. No rule relies on a check that could
make a call panic, though `spread` does check that its wider order is even before it keeps it.
rules.stet defines the words that the calls' claims use.

## What's only tested
- A program with no claim of its own is released whichever calls it makes, even if its key function
  could panic, and gives the same answers as its build.
- A caller can prove `claim never panics`. slow/never_panics.sh tries six kinds of item and key.
- Holding back and padding read no old places, and the loop above keeps its speed for a year.
  Dropping the old places changes no order and no refusal.
- The failures' messages are right, and a log that cuts one short still shows the widest distance.
- With nothing played, the calls for batches give the answers of the others. A batch that already
  meets the distance is unchanged, and if it all fits, `hold_back` gives `arrange_after`'s order.
- `spread` reaches the widest distance for every list of up to seven items. Only examples show which
  order it picks when several keep its rules.

The tests compare the calls with a plain search on every short list and batch, and also try
generated lists and lists of a million. The times above are measured, and no test enforces them.
Run `stet prove` for the proofs, and `stet test --scripts` for the tests. AGENTS.md says what each
file is for.
