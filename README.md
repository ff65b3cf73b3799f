# apart
A Stet package that reorders a list so that items with the same key stay apart: no three songs by
one band in a row, and no quiz that clumps its questions by topic. It uses no randomness, and items
that share a key keep their order.

Add it with `stet add PATH/TO/apart local/apart`, and then:

```stet
import local/apart

data Song { band: Text, title: Text }

fn main() {
  songs = [
    Song { band: "Abba", title: "Waterloo" },
    Song { band: "Abba", title: "SOS" },
    Song { band: "Blur", title: "Tender" },
  ]

  // If the distance is impossible, say why, and settle for the widest that works.
  order = apart.arrange(songs, song => song.band, 3) catch e {
    Console.print("{e}")
    apart.arrange(songs, song => song.band, e.widest)
  }

  Console.print(order.map(song => song.title).join(", "))
}
```
```text
can't keep equal keys 3 apart. The widest distance that works is 2. Too common: Abba (2 items)
Waterloo, Tender, SOS
```

demo/main.stet is a longer example, which `stet run demo/main.stet` builds and runs.

## Calls
A distance is the difference between two positions. Neighbors are 1 apart, so 2 keeps equal keys
from touching, and 1 or less asks for nothing. In the examples, each letter is an item and its own
key.

| Call | What it returns | Example |
|-|-|-|
| `arrange(items, key, distance)` | An order that meets the distance, or it fails with `TooCommon` | `aabbcc` at 3 is `abcabc` |
| `check(items, key, distance)` | Nothing. It fails just as `arrange` would, from the counts alone | `aaab` at 2 fails |
| `widest_distance(items, key)` | The widest distance that works, or none if no key repeats | `aabcde` gives 5 |
| `spread(items, key)` | An order with each key spread over the whole list | `aaabbcd` is `abcabda` |
| `pad(items, key, distance)` | An order with the fewest blanks, each of which is `none` | `aaabb` at 3 is `ab_ab_a` |
| `blanks_needed(items, key, distance)` | How many blanks `pad` would add | `aaabb` at 3 gives 2 |

- A key can be an integer, a Text, an optional, a tuple or a record, but can't hold a float.
  `arrange` and `check` put keys in their failure, so give them a borrowed key as a copy, as in
  `line => Text(line.cut(':').0)`.
- A key function may do things that could panic, as `song => song.artists[0]` does. If it does
  panic, your program stops with that panic.
- `TooCommon` has the `keys` that are too common, each with its `count`, commonest first. It also
  has the `distance` that you asked for, and the `widest` that works. A key with n items is too
  common if the list has no room for n items of every key that has n or more.
- `TooCommon` has a message only if its keys can be printed. Otherwise a `main` that fails with it
  logs just its name. A bare optional can't be printed, so put one in a `data` record.
- `arrange` and `pad` give each place the earliest item that can go there. So a list that already
  meets the distance is unchanged, and a ranked or shuffled one changes only where it must.
- `pad` uses memory for every blank, so if the distance comes from outside, ask `blanks_needed`
  first. Both fail with `TooLong` if the list would have more than 2^48 places.
- An order of n places with k keys takes O(n log k) time. A million items take up to about two
  seconds, and the most when they have many keys in no order.

## Scheduling in batches
To keep the distance across a join, pass in what has played. This loop schedules a station an hour
at a time, stops when the hour is full, and puts the songs that didn't fit at the front of the next:

```stet
var played = List<Song>(), held = List<Song>()
for songs in hours {
  batch = apart.hold_back_with_limit(played, held + songs, each => each.band, 3, songs_per_hour)
  Console.print(batch.order.map(each => each.title).join(", "))
  played += batch.order
  held = batch.held
}
```

demo/station.stet has the whole program. In these examples, the distance is 3.

| Call | What it returns | Example |
|-|-|-|
| `hold_back(played, items, key, distance)` | A `Batch`, with the longest `order` that has no blanks, and the items `held` back | After `ba`, `abbac` places `cba` and holds `ba` |
| `hold_back_with_limit(played, items, key, distance, limit)` | The same, with the `order` cut off after `limit` new places, and the rest held too | After `cab`, `abcd` with limit 1 places `c` and holds `abd` |
| `arrange_after(played, items, key, distance)` | An order, or it fails with `Refusal` | After `cab`, `abcd` is `cabd` |
| `check_after(played, items, key, distance)` | Nothing. It fails just as `arrange_after` would | After `ab`, `ab` fails |
| `widest_distance_after(played, items, key)` | The widest distance that works, or none if no key repeats or has played | After `cab`, `abcd` gives 4 |
| `pad_after(played, items, key, distance)` | An order with the fewest blanks, which may come first | After `ab`, `ab` is `_ab` |
| `blanks_needed_after(played, items, key, distance)` | How many blanks `pad_after` would add | After `ab`, `ab` gives 1 |

- `played` is a list of places, oldest first, and its last is 1 back from the first new place. A
  blank counts as a place. Results have only the new places, and only those count toward 2^48.
- Pass an earlier result as it is, padded or not, and for nothing played pass `List<Song>()`. But if
  your items are themselves optionals, write an unpadded list as `order.map(item => some(item))`.
- A generic function of your own can't tell whether its items are optionals, so it always has to
  wrap an unpadded list in that way, or it won't compile. Wrapping copies the items, so drop the old
  places first, as in `played.last_items(distance).map(item => some(item))`.
- A batch can be shorter than the distance, so pass all that has played, and not only the last
  batch. You can drop what's `distance` or more back, which changes only the widest distance.
- Holding back, `pad_after` and `blanks_needed_after` don't read those old places, so a late hour of
  the loop takes no longer than an early one, and dropping them only saves memory.
- `arrange_after`, `check_after` and `widest_distance_after` read every place, to find the widest
  distance, so they slow down as `played` grows. In a long loop, pass `played.last_items(distance)`.
- `hold_back` never fails. Of each key it places the earliest items, and the held ones stay in their
  input order. It may place nothing, and then the same items won't fit until others have played.
- `hold_back_with_limit` never fails either, and a limit of 0 or less places nothing. It holds the
  items that the distance held back, and then those that were cut off, in the order in which they
  would have played. If a key has both, its items trade spots so that they stay in order. So after
  `ba`, `abbac` with limit 1 places `c`, and holds `baba` with the first b and the first a in front.
- `Refusal` has the `distance` that you asked for, the `widest` that works after what has played,
  and two lists, of which one may be empty. A key can be in both.
  - `too_common` has the keys that the new items alone would be refused for, as `TooCommon` does.
  - `too_recent` has each key that last played less than the distance back, and whose own new items
    can't fit after that wait. Each has its `count` and how far `back` it played, most recent first.
- A million items after a million played take about as long as arranging the two million at once,
  and less if most are held back. A limit adds up to about 0.3 seconds.

## What's proved
- `arrange`, `pad` and `spread` return exactly your items, and those that share a key keep their
  order.
- `arrange` and `pad` meet the distance. Each place gets the earliest item that can go there without
  making the rest impossible, and is blank only if none can. A list that already meets the distance
  is never refused, and comes back unchanged.
- `arrange` and `check` fail only if no order at all meets the distance. They succeed at every
  distance up to `widest_distance`, and at none beyond it, and a failure reports that distance.
  Trying again with it always succeeds. `widest_distance` is none just when no key repeats.
- A failure names at least one key. It names every key that's too common and no other, once each,
  with its true count. The commonest come first, and ties are in order of first appearance.
- No order meets the distance with fewer blanks than `pad` adds, and `blanks_needed` is that number.
  The two fail together, exactly when more than 2^48 places are needed.
- `spread` is even: wherever you cut its result, the part before the cut has each key's fair share,
  rounded up or down. So the first third of the list has a third of each key's items.
- In `spread`, equal keys touch only if they do in every order. Then the longest run of one key is
  as short as it can be.
- In `spread`, keys that are equally common take turns, in the order in which they first appear.
- The result of `spread` meets the widest distance, unless calling `arrange` on it at that distance
  would give an uneven order.
- `arrange_after` and `pad_after` return exactly the new items, in order within each key. No new
  item is too close to one with its key, played or new, so a schedule that meets the distance still
  does with the batch added. Each place gets the earliest item that can go there without making the
  rest impossible.
- `arrange_after` and `check_after` fail only if no order works. They succeed at every distance up
  to `widest_distance_after`, and at none beyond it. It's none just when no new item's key repeats
  or has played.
- A `Refusal` reports that widest distance, and names at least one key. `too_common` has the keys
  that `check` would name. `too_recent` has exactly the keys that still have to wait, and whose new
  items would then run past the end of the batch. Each `count` and `back` is right, and the most
  recent key comes first.
- No order meets the distance after what has played with fewer blanks than `pad_after` adds, and
  `blanks_needed_after` is that number. The two fail together, exactly when more than 2^48 new
  places are needed.
- `hold_back` places or holds each item exactly once, and its order meets the distance, from played
  items too. No order that meets the distance places more items. It holds the last items of each
  key, in their input order. Each place gets the earliest item that can go there without making the
  order shorter.
- `hold_back_with_limit` gives the order of `hold_back`, cut off at the limit. It meets the
  distance, and is shorter than the limit only if no longer order does. If the order of `hold_back`
  is within the limit, the limit changes nothing.
- With a limit too, each item is placed or held exactly once, and the placed items followed by the
  held ones keep each key's order. The held list has what the distance held back, and then what was
  cut off. If that would put a key's items out of order, they trade spots with each other.
- Every call finishes without a panic, if your key function does and the memory doesn't run out.
- The same input always gives the same result, since the compiler lets no call use random numbers,
  the clock or anything else outside.

rules.stet defines the words that the claims use. No rule relies on a check at run time that could
make a call panic. `spread` does make one check: it builds an order that's proved to be even, tries
moving it out to the widest distance, and keeps the change only if it's still even.

## Where the proofs stop
- The proofs are checked for items and keys that are Ints, with any key function that can't panic,
  and for the records and keys in demo/ and test/. Other types run the same generic code.
- They take the standard library's claims as given, and a few of those are assumed and not proved.
- If your program makes a claim of its own, about anything, Stet proves the package's claims again
  for your types, which takes about a minute the first time. That needs a key function that can't
  panic for any item of its type. If yours could, pair each item with its key, and pass
  `each => each.0`.
- With such a key, you can prove `claim never panics` of your own function, whichever calls it
  makes. But `must not panic` doesn't accept the package's claims, so use
  `must only panic explicitly`.
- `spread` often falls short of the widest distance when another even order would reach it, since it
  tries only the one. If the distance matters most, call `arrange` with `widest_distance`.
- A fair share doesn't mean equal gaps. Two items of a rare key can be much closer than its average.

## What's only tested
- That a program with no claim of its own is released whichever calls it makes, even if its key
  function could panic, and then gives the same answers as its build.
- That a caller's proof of `claim never panics` goes through. slow/never_panics.sh tries every call
  with six kinds of item and key.
- That holding back and padding read no old places, and that the loop keeps its speed for a year.
- The messages of the failures, and that a log which cuts one short still shows the widest distance.
- That with nothing played, the calls for batches give the answers of the others.
- That `hold_back` gives the order of `arrange_after` if everything fits, and that a batch that
  already meets the distance comes back unchanged.
- Which order `spread` picks when several keep all the rules above. A table has some examples.
- That `spread` reaches the widest distance for every list of up to seven items.

The tests compare the package with a plain search of the orders of every list of up to six or seven
items. They check the refusals for every mix of up to 14, and the spreads for every mix of up to 22.
They search every batch of up to four or five items, after up to three played places, and try every
limit after up to two. They also try generated lists, and lists of a million. The times for a
million were measured with Int keys, and Text keys can take twice as long. test/large.stet and
test/batches.stet print those times, but don't fail if they grow.
