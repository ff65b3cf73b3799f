// Rules about one call's result being passed to another.

import ./apart {
  Batch, arrange, arrange_after, blanks_needed_after, check_after, hold_back, hold_back_with_limit,
  pad_after, spread, widest_distance, widest_distance_after,
}
import ./proofs/permutation { same_items }
import ./rules {
  as_places, is_apart, is_even, is_padded_apart, is_possible, is_solution, is_uneven_at, items_in,
  keeps_items, keys_in, needs_length_after,
}

// A spread can always be arranged at the widest distance. That either changes nothing, or makes it
// uneven.
pub fn spread_then_widen(items: [Int], key: pure fn(Int) -> Int) -> (List<Int>, List<Int>)? {
  claim succeeds and (result is none) == (widest_distance(items, key) is none)
  claim if succeeds and result is some((order, wider)) { wider == order or not is_even(wider, key) }

  widest = try widest_distance(items, key)
  order = spread(items, key)
  show_possible(order, items, key, widest)
  widened = arrange(order, key, widest)
  prove is_solution(as_places(widened), order, key, widest)
  (order, widened)
}

// Arranges the items, to show that the distance is possible from any other order of them too.
fn show_possible(order: [Int], items: [Int], key: pure fn(Int) -> Int, distance: Int) {
  proved require keeps_items(order, items, key), widest_distance(items, key) == distance
  claim succeeds and is_possible(order, key, distance)

  arranged = arrange(items, key, distance)
  proof same_items(arranged, order, key)
}

// Settling for a refusal's widest distance always works, and loses or repeats no item.
pub fn arrange_or_settle(items: [Int], key: pure fn(Int) -> Int, distance: Int) -> List<Int> {
  claim succeeds
  claim if succeeds { is_permutation(result, items) }

  order = arrange(items, key, distance) catch e { arrange(items, key, e.widest) }
  proof same_items(order, items, key)
  order
}

// A schedule that meets the distance still does when a batch is arranged after it. So it does
// however it's cut into batches.
pub fn add_arranged(
  played: [Int],
  items: [Int],
  key: pure fn(Int) -> Int,
  distance: Int,
) -> List<Int> {
  claim if succeeds and is_apart(played, key, distance) { is_apart(played + result, key, distance) }

  arrange_after(played, items, key, distance)
}

// The same for a padded schedule.
pub fn add_padded(
  played: [Int?],
  items: [Int],
  key: pure fn(Int) -> Int,
  distance: Int,
) -> List<Int?> {
  claim if succeeds and is_padded_apart(played, key, distance) {
    is_padded_apart(played + result, key, distance)
  }

  pad_after(played, items, key, distance)
}

// After what has played too, settling for a refusal's widest distance always works.
pub fn arrange_after_or_settle(
  played: [Int?],
  items: [Int],
  key: pure fn(Int) -> Int,
  distance: Int,
) -> List<Int> {
  claim succeeds
  claim if succeeds { is_permutation(result, items) }

  order = arrange_after(played, items, key, distance) catch e {
    arrange_after(played, items, key, e.widest)
  }

  proof same_items(order, items, key)
  order
}

// Holding back keeps a schedule apart too, and every item is placed or held, exactly once.
pub fn add_what_fits(
  played: [Int],
  items: [Int],
  key: pure fn(Int) -> Int,
  distance: Int,
) -> Batch<Int> {
  claim if is_apart(played, key, distance) { is_apart(played + result.order, key, distance) }
  claim is_permutation(result.order + result.held, items)

  batch = hold_back(played, items, key, distance)
  proof same_items(batch.order + batch.held, items, key)
  batch
}

// So does holding back with a limit, whatever the limit is.
pub fn add_up_to_limit(
  played: [Int],
  items: [Int],
  key: pure fn(Int) -> Int,
  distance: Int,
  limit: Int,
) -> Batch<Int> {
  claim if is_apart(played, key, distance) { is_apart(played + result.order, key, distance) }
  claim is_permutation(result.order + result.held, items)

  batch = hold_back_with_limit(played, items, key, distance, limit)
  proof same_items(batch.order + batch.held, items, key)
  batch
}

// A batch that passes the check is never refused, and needs no blanks, and nothing is held back.
pub fn check_then_schedule(
  played: [Int?],
  items: [Int],
  key: pure fn(Int) -> Int,
  distance: Int,
) -> Bool {
  claim succeeds
  claim if succeeds { result }

  check_after(played, items, key, distance) catch _ { return true }
  order = arrange_after(played, items, key, distance)
  batch = hold_back(played, items, key, distance)
  proof same_items(batch.order + batch.held, items, key)
  prove is_permutation(items_in(as_places(order)), items)
  batch.held.is_empty() and blanks_needed_after(played, items, key, distance) == 0
}

// The widest distance after what has played works, and nothing wider would.
pub fn arrange_at_widest(played: [Int], items: [Int], key: pure fn(Int) -> Int) -> List<Int>? {
  claim succeeds
  claim if widest_distance_after(played, items, key) is some(widest) {
    needs_length_after(keys_in(played, key), items, key, widest + 1, items.size + 1)
  }

  widest = try widest_distance_after(played, items, key)
  check_after(played, items, key, widest + 1) catch _ {}
  arrange_after(played, items, key, widest)
}
