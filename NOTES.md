# Notes

## Open questions
SPEC.md leaves these open. Each says what was decided.
- **What does a distance count?** The difference between two positions, so neighbors are 1 apart, and
  a distance of 3 puts two other items between equal keys. The end doesn't wrap around to the start.
- **Which keys are "too common"?** A key with n items is, if the list has no room for n items of
  every key that has n or more. So keys that tie are named together, even if each would fit alone,
  and a key isn't named just because a commoner one doesn't fit.
- **What is "evenly"?** Every opening part of the list holds each key's fair share, rounded up or
  down. That still lets a rare key's items come close: with counts of 9, 7, 2, 1 and 1, the pair is
  8th and 11th of 20. The alternative is to ask for a least gap for each key as well.
- **Should `spread` reach the widest distance whenever an even order does?** It tries one order, and
  falls short for about a fifth of the mixes of up to 40 items. All but ten of those have an even
  order at the widest distance: `aaaaabbbbccde` gets a distance of 2, though `abcabdabcabea` has 3.
  The alternative is a search, which could be far slower. Evenness comes first where no order has
  both, as with counts of 5, 5, 5, 3, 3, 3 and 3.
- **Should `pad` have a limit on blanks?** It refuses only what no list can hold, so two items at a
  distance of 2^40 use up the memory. A caller can ask `blanks_needed` first. The alternative is a
  limit that the caller passes in.

## Rules that must always hold
1. I get back exactly the items that I passed in, and those that share a key are still in order.
2. No two items that share a key are closer than I asked.
3. If any order meets my distance, I get one.
4. If none does, I'm told which keys are too common, and the widest distance that works. It does
   work, and nothing wider would.
5. I never get more blanks than are needed.
6. When I spread a list, no key is ever a whole item ahead of its fair share, or behind it. Equal
   keys touch only if they have to.
7. The same input always gives me the same order.

## Other rules
- `spread` also tries moving its order out to the widest distance, and keeps that if it's still even.
- When keys tie, which means that they have the same count, `spread` and a refusal's list take them
  in the order in which they first appear.
