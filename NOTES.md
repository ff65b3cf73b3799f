# Notes

## Open questions
None.

## Rules that must always hold
1. I get back exactly the items that I passed in, and those that share a key are still in order.
   When I hold back, every new item is placed or held, exactly once, and the placed items followed
   by the held ones keep each key's order.
2. No two items that share a key are closer than I asked. However I cut my schedule into batches, no
   new item is closer than that to an item with its key, played or new.
3. If any order meets my distance, I get one. I never have more items held back than needed.
4. If none does, I'm told which keys are too common or too recent, and the widest distance that
   works. It does work, and nothing wider would.
5. I never get more blanks than are needed.
6. When I spread a list, no key is ever a whole item ahead of its fair share, or behind it. Equal
   keys touch only if they have to.
7. The same input always gives me the same order.
8. I never get more places than my limit, and I get fewer only if no longer order meets the
   distance. A limit of 0 or less places nothing.
9. If the order that holding back gives is within my limit, the limit changes nothing.
10. A program that makes no claim of its own can be released whichever calls it makes, even if its
    key function could panic.
11. My released program gives the same answers as the one that I built.

## Other rules
- A distance doesn't wrap around from the end of a list to its start.
- Keys that tie are too common together, even if each would fit alone, and a key isn't too common
  just because a commoner one doesn't fit.
- `spread` also tries moving its order out to the widest distance, and keeps that if it's still
  even. It doesn't search for another even order that reaches it.
- When keys tie, which means that they have the same count, `spread` and a refusal's list of keys
  that are too common take them in the order in which they first appear.
- A refusal's message gives both distances, then the keys that are too common, and then those that
  are too recent. It leaves out a list that's empty, so with nothing played it reads as `arrange`'s.
- Holding back and padding don't call the key function on a played item that's the distance or more
  back, so it can't panic there.
- Played items that are too close to each other aren't refused. Only a key's last one counts.
