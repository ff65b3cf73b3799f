// Rules about one call's result being passed to another.

import ./apart { arrange, spread, widest_distance }
import ./proofs/permutation { same_items }
import ./rules { is_even }

// Arranging a spread at the widest distance either changes nothing, or makes it uneven.
pub fn spread_then_widen(items: [Int], key: pure fn(Int) -> Int) -> (List<Int>, List<Int>)? {
  claim if succeeds and result is some((order, wider)) { wider == order or not is_even(wider, key) }

  widest = try widest_distance(items, key)
  order = spread(items, key)
  (order, arrange(order, key, widest))
}

// Settling for a refusal's widest distance always works, and loses or repeats no item.
pub fn arrange_or_settle(items: [Int], key: pure fn(Int) -> Int, distance: Int) -> List<Int> {
  claim succeeds
  claim if succeeds { is_permutation(result, items) }

  order = arrange(items, key, distance) catch e { arrange(items, key, e.widest) }
  proof same_items(order, items, key)
  order
}
