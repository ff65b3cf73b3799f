# Notes

## Rules that must always hold
1. I get back exactly the items that I passed in, and those that share a key are still in order.
   When I hold back, every new item is placed or held, exactly once, and the placed items followed
   by the held ones keep each key's order.
2. No two items that share a key are closer than I asked. However I cut my schedule into batches, no
   new item is closer than that to an item with its key, played or new.
3. If any order meets my distance, I get one. When I hold back, I get the longest order that meets
   it, and never more places than my limit. So a limit of 0 or less places nothing, and a limit that
   the longest order is within changes nothing.
4. If no order meets my distance, I'm told which keys are too common or too recent, and the widest
   distance that works. It does work, and nothing wider would.
5. I never get more blanks than are needed.
6. When I spread a list, no key is ever a whole item ahead of its fair share, or behind it. Equal
   keys touch only if they have to.
7. The same input always gives me the same order.
8. If my program makes no claim of its own, I can release it whichever calls it makes, even if its
   key function could panic. Any program that I release gives the same answers as its build.

## Other rules
- A distance doesn't wrap around from the end of a list to its start.
- A refusal's message gives both distances, then the keys that are too common, and then those that
  are too recent. It leaves out a list that's empty, so with nothing played it reads as `arrange`'s.
- Played items that are too close to each other aren't refused. Only a key's last one counts.
