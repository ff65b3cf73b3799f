# Reviews

## 2027-01-07, at ac64fef
One bug: a program that holds items back can't be released. I found no wrong order, count, width or
refusal.

### What I tried
All of it was from a separate program that added the package with `stet add`.
- All 13 calls on 40,000 random inputs, against a search written for this review (`spread` against
  its rules for items, shares and touching). They had up to 14 items after up to 8 played places,
  with blanks, ties, keys that are `none` or empty, and distances and limits out to both ends of
  Int. Every answer agreed.
- Items that are optionals, variants, lists, borrowed, boxed or frozen, or that hold a NaN. Padding
  at the edge of 2^48 places. README.md's first example.
- A million items after a million played, with Int, tuple and Text keys, at five distances, with and
  without a limit. The slowest call took 2.5 s with numbers as keys, and 4.3 s with Texts.
- README.md's loop for a year of hours.
- `stet release` of a caller, for each of the 13 calls.

### Bugs
**1. A program that calls `hold_back` or `hold_back_with_limit` can't be released or proved.**

Input: make a project with `stet new caller tool`, and in it run
`stet add PATH/TO/apart local/apart`. Remove the starter's files from src/ and test/, write this as
src/main.stet, and run `stet check --fix` and then `stet release`.

```stet
import local/apart

fn main() {
  Console.print("{apart.hold_back([1], [1, 2], x => x, 2).order}")
}
```

The right answer: it's released, and prints `[2, 1]`. SPEC.md asks for "a package that other
programs import", and callers of the other eleven calls are released.

What happened, with stet 20270105-b000e3838:

```text
deps/local.apart/apart.stet:271: not proved: the proof obligation on proofs/holding.stet:342 isn't proved.
...
The release wasn't built.
release: FAILED: the claim at deps/local.apart/apart.stet:271 isn't proved.
```

- `stet prove` and `stet release --thorough` fail at the same claim. `stet build` and
  `stet prove deps` pass, and the built program's answer is right.
- README.md's own loop (demo/station.stet, importing `local/apart`) fails in the same way, as does
  the program above with `hold_back_with_limit`. So it does with the package at 1522b34, before the
  limit was added.
- README.md said that a caller can prove `claim never panics` of its own function. For one that
  calls `hold_back` on records with Text keys, that failed at the same claim, and also at
  proofs/spacing.stet:182. It passed for one that calls `spread`.

### For the owner to decide
- **README.md's loop gets slower with every hour.** With 15 songs an hour at distance 4, a week took
  9 ms, three months 2 s, and a year 33 s. Passing `played.last_items(3)` gave the same year in
  0.1 s. README.md says that old places can be dropped, but not why you'd want to. Should the loop
  drop them?
- **A caller's generic function can't pass an unpadded `played` as it is.** In
  `fn next<T: Copy>(played: [T], …)`, the call doesn't compile even if T is only ever Int. The
  compiler asks for a trait that callers can't name. `played.map(item => some(item))` works, but
  README.md gives that only for items that are optionals. Is that enough?
- **`pad` has no limit short of 2^48 places,** as README.md warns. Two equal items at distance
  100,000,000 took 1.8 GB and 3 s. So a mistyped distance can use up the memory, and not fail.
- **With a limit, the held list isn't always in the ticket's order.** That's the open question in
  NOTES.md, and the package does as it says there. The ticket's order would break SPEC.md's rule
  that items which share a key keep their order.
- **`spread` can leave equal keys closer than they need be,** as README.md says. `aaaaabbbbccde`
  gives `ababcabacbade`, with equal keys 2 apart, though `abcabdabcabea` is even and has them 3
  apart.
