// Reorders a list so that items that share a key stay apart, such as the songs of one band.
//
// A distance is the difference between two positions. Neighbors are 1 apart, so a distance of 2
// keeps equal keys from touching, and every order meets a distance of 1 or less.

pub module

import ./counting { peak_of }
import ./kinds { group }

// Returns the widest distance that any order of the items meets. It's none if no key repeats, since
// every distance works then.
pub fn widest_distance<T, K: Key + Copy>(items: [T], key: pure fn(T) -> K) -> Int? {
  peak_of(group(items, key)).widest_in(items.size)
}
