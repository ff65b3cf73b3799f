// Rules about one call's result being passed to another.

import ./apart { arrange, spread, widest_distance }
import ./rules { is_even }

// Arranging a spread at the widest distance either changes nothing, or makes it uneven.
pub fn spread_then_widen(items: [Int], key: pure fn(Int) -> Int) -> (List<Int>, List<Int>)? {
  claim if succeeds and result is some((order, wider)) { wider == order or not is_even(wider, key) }

  widest = try widest_distance(items, key)
  order = spread(items, key)
  (order, arrange(order, key, widest))
}
