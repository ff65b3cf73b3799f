// Rules about one call's result being passed to another.

import ./apart { arrange, spread, widest_distance }
import ./proofs/permutation { same_items }
import ./rules { is_even, is_possible, keeps_items }

// A spread can always be arranged at the widest distance. That either changes nothing, or makes it
// uneven.
pub fn spread_then_widen(items: [Int], key: pure fn(Int) -> Int) -> (List<Int>, List<Int>)? {
  claim succeeds and (result is none) == (widest_distance(items, key) is none)
  claim if succeeds and result is some((order, wider)) { wider == order or not is_even(wider, key) }

  widest = try widest_distance(items, key)
  order = spread(items, key)
  show_possible(order, items, key, widest)
  (order, arrange(order, key, widest))
}

// Arranges the items, to show that the distance is possible from any other order of them too.
fn show_possible(order: [Int], items: [Int], key: pure fn(Int) -> Int, distance: Int) {
  proved require keeps_items(order, items, key), widest_distance(items, key) == distance
  claim succeeds and is_possible(order, key, distance)

  arranged = arrange(items, key, distance)
  proof same_items(arranged, order, key)
}

// Settling for a refusal's widest distance always works, and loses or repeats no item.
pub fn arrange_or_settle(items: [Int], key: pure fn(Int) -> Int, distance: Int) -> List<Int> {
  claim succeeds
  claim if succeeds { is_permutation(result, items) }

  order = arrange(items, key, distance) catch e { arrange(items, key, e.widest) }
  proof same_items(order, items, key)
  order
}
