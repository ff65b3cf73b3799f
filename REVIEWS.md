# Reviews

## 2027-01-07, at ac64fef
One bug: a program that holds items back can't be released. I found no wrong order, count, width or
refusal.

### What I tried
All of it was from a separate program that added the package with `stet add`.
- All 13 calls on 40,000 random inputs, against a search written for this review (`spread` against
  its rules for items, shares and touching). They had up to 14 items after up to 8 played places,
  with blanks, ties, keys that are `none` or empty, and distances and limits out to both ends of
  Int. Every answer agreed.
- Items that are optionals, variants, lists, borrowed, boxed or frozen, or that hold a NaN. Padding
  at the edge of 2^48 places. README.md's first example.
- A million items after a million played, with Int, tuple and Text keys, at five distances, with and
  without a limit. The slowest call took 2.5 s with numbers as keys, and 4.3 s with Texts.
- README.md's loop for a year of hours.
- `stet release` of a caller, for each of the 13 calls.

### Bugs
**1. A program that calls `hold_back` or `hold_back_with_limit` can't be released or proved.**

Input: make a project with `stet new caller tool`, and in it run
`stet add PATH/TO/apart local/apart`. Remove the starter's files from src/ and test/, write this as
src/main.stet, and run `stet check --fix` and then `stet release`.

```stet
import local/apart

fn main() {
  Console.print("{apart.hold_back([1], [1, 2], x => x, 2).order}")
}
```

The right answer: it's released, and prints `[2, 1]`. SPEC.md asks for "a package that other
programs import", and callers of the other eleven calls are released.

What happened, with stet 20270105-b000e3838:

```text
deps/local.apart/apart.stet:271: not proved: the proof obligation on proofs/holding.stet:342 isn't proved.
...
The release wasn't built.
release: FAILED: the claim at deps/local.apart/apart.stet:271 isn't proved.
```

- `stet prove` and `stet release --thorough` fail at the same claim. `stet build` and
  `stet prove deps` pass, and the built program's answer is right.
- README.md's own loop (demo/station.stet, importing `local/apart`) fails in the same way, as does
  the program above with `hold_back_with_limit`. So it does with the package at 1522b34, before the
  limit was added.
- README.md said that a caller can prove `claim never panics` of its own function. For one that
  calls `hold_back` on records with Text keys, that failed at the same claim, and also at
  proofs/spacing.stet:182. It passed for one that calls `spread`.

### For the owner to decide
- **README.md's loop gets slower with every hour.** With 15 songs an hour at distance 4, a week took
  9 ms, three months 2 s, and a year 33 s. Passing `played.last_items(3)` gave the same year in
  0.1 s. README.md says that old places can be dropped, but not why you'd want to. Should the loop
  drop them?
- **A caller's generic function can't pass an unpadded `played` as it is.** In
  `fn next<T: Copy>(played: [T], …)`, the call doesn't compile even if T is only ever Int. The
  compiler asks for a trait that callers can't name. `played.map(item => some(item))` works, but
  README.md gives that only for items that are optionals. Is that enough?
- **`pad` has no limit short of 2^48 places,** as README.md warns. Two equal items at distance
  100,000,000 took 1.8 GB and 3 s. So a mistyped distance can use up the memory, and not fail.
- **With a limit, the held list isn't always in the ticket's order.** That's the open question in
  NOTES.md, and the package does as it says there. The ticket's order would break SPEC.md's rule
  that items which share a key keep their order.
- **`spread` can leave equal keys closer than they need be,** as README.md says. `aaaaabbbbccde`
  gives `ababcabacbade`, with equal keys 2 apart, though `abcabdabcabea` is even and has them 3
  apart.

## 2027-01-07, second review, at b46b340
One new bug: an ordinary key function can stop a caller's release. The code hasn't changed since
the review above, so its bug 1 is still open. I found no wrong answer, panic or slow call.

### What I tried
All of it was from separate programs that added the package.
- `stet release` of callers with about 15 kinds of item and key function, of README.md's first
  example, and of a program that reaches the package through another package. Also callers with
  `claim never panics` or `must only panic explicitly`.
- 3,000 schedules of up to 1,500 items that were built to meet a distance, cut in two, and then
  shuffled. Each was arranged, padded, spread and played by the hour. Dropping old played places,
  as README.md allows, changed no order.
- Nine stations for 2,000 hours each. Only a band with more songs than the distance allows built up
  a lasting backlog, and a band's only song waited at most 23 hours, with one place an hour.
- Keys that are Bools, Chars, Decimals, Durations, i128s, variants, lists, frozen or empty records,
  borrowed Strs or odd Texts.
- A million items with keys that might hash badly, long keys, and one key on half of the items or
  just over. No call took more than 0.7 s, even to print a refusal that names 500,000 keys.
- A caller built for JavaScript, Wasm and Python. The three agreed on 5,000 random inputs, with
  distances out to both ends of Int.

### Bugs
**2. A program can't be released or proved if its key function indexes a list or a Map, or does
arithmetic that could overflow.**

Input: make a project as for bug 1, with this as src/main.stet, and run `stet release`.

```stet
import local/apart

data Song { artists: List<Text>, title: Text }

fn main() {
  songs = [
    Song { artists: ["Abba"], title: "Waterloo" },
    Song { artists: ["Abba"], title: "SOS" },
    Song { artists: ["Blur"], title: "Tender" },
  ]

  order = apart.arrange(songs, song => song.artists[0], 2)
  Console.print(order.map(song => song.title).join(", "))
}
```

The right answer: it's released, and prints `Waterloo, Tender, SOS`. SPEC.md lets the user pass in
"a key function", and the program makes no claim of its own. With `songs.sorted_by` and the same
function in place of `apart.arrange`, it's released. README.md says that the proofs are checked
"with any key function", and warns of a failed release only for holding back.

What happened, after about a minute, with stet 20270105-b000e3838:

```text
deps/local.apart/proofs/counting.stet:224: not proved: no proof was found. ...
  It couldn't prove that `song.artists[0]` is in range at main.stet:12 (in `main`).
...
release: FAILED: 4 claims aren't proved (deps/local.apart/apart.stet:271, deps/local.apart/proofs/counting.stet:224, deps/local.apart/proofs/kinds.stet:14 and 1 more).
```

- `stet prove` and `stet release --thorough` fail too. `stet build` works, and the answer is right.
- Ten of the eleven calls that bug 1 leaves fail with this key function. Only `widest_distance` is
  released.
- These keys fail as well: `id => bands[id]` with a List or a Map, `(2027 - song.year) / 10`,
  `song.artists.first() else panic("no artist")`, and a named function that returns
  `song.artists[0]`.
- These are released: `song.year / 10`, `unicode.name_key(song.title)`, and
  `Text(song.artists.first() else "")`. So is a caller that first pairs each item with its key, by
  `songs.map(song => (song.artists[0], song))`, and then passes `each => each.0`.

### For the owner to decide
Nothing beyond the list above. Its last gap is common: `spread` fell short of the widest distance
on 750 of my 3,000 lists.
