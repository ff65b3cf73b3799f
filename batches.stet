// The calls for new items that follow what has played.
//
// `played` is a list of places, oldest first, and its last one is 1 back from the first new place.
// It can be a list of items, or of optional items in which a blank is none, so any earlier result
// will do (see place.stet). Played items that are too close to each other are ignored.

part of apart

import ./distance { at_least_one }
import ./holding {
  best_choice_keeps_rules, choose_items, cutting_keeps_items, hold_too, split_items,
}
import ./kinds { without_blanks }
import ./lineup { Lineup, all_keys_in, recent_keys_in }
import ./past { every_distance_fits, widest_after }
import ./place { Place }
import ./placing { arrange_all, fill_places, padded_length }
import ./proofs/permutation { same_items }
import ./proofs/recent { same_length_is_needed, same_order_is_best, same_padding_is_best }
import ./refusing { check_kinds_after }
import ./rules {
  as_places, cut_point, holds_waiting_keys, is_apart, is_beyond, is_clear_of, is_cut_at_limit,
  is_earliest_after, is_earliest_partial, is_most_placed, is_solution_after, is_true_refusal,
  is_unchanged_if_within, keeps_items, keys_in, last_played, left_over, needs_length_after,
  trades_only_if_needed, with_key,
}

// A key with `count` new items, which last played `back` places before the first new one.
pub data RecentKey<K: Owned> { key: K, count: Size, back: Size }

// No order of the new items meets `distance` after what has played. One list may be empty.
pub data Refusal<K: Owned> {
  // The keys that the new items alone would be refused for, as in `TooCommon`.
  too_common: List<KeyCount<K>>,
  // Most recent first. A key is here if it last played less than `distance` back, and its own items
  // can't fit in the new places after that wait.
  too_recent: List<RecentKey<K>>,
  distance: Int,
  // The widest distance that works after what has played.
  widest: Int,
}

pub data Batch<T> {
  order: List<T>,
  // The items that had no place. They're in their input order, unless a limit cut some off.
  held: List<T>,
}

// Like `arrange`, for items that follow `played`. It returns only the new places.
pub fn arrange_after<T: Copy, K: Key + Copy + Owned>(
  played: [any Place of T],
  items: [T],
  key: pure fn(T) -> K,
  distance: Int,
) -> List<T> fails Refusal<K> uses nothing {
  spec played_keys = keys_in(played, key)
  spec widest = widest_distance_after(played, items, key)
  spec widest_alone = widest_distance(items, key)

  from items
  claim if succeeds {
    keeps_items(result, items, key)
      and is_apart(result, key, distance)
      and is_clear_of(played_keys, as_places(result), key, distance)
  }

  claim if succeeds {
    is_earliest_after(played_keys, as_places(result), items, key, distance)
  }

  claim fails == is_beyond(distance, widest)
  claim if fails Refusal(refusal) {
    is_true_refusal(refusal, played_keys, items, key, distance, widest, widest_alone)
  }

  claim never panics
  claim terminates

  lineup = Lineup.after(all_keys_in(played, key), items, key)
  check_kinds_after(lineup, items, key, distance)
  without_blanks(fill_places(lineup, items, key, distance, items.size))
}

// Like `check`, for items that follow `played`.
pub fn check_after<T, K: Key + Copy + Owned>(
  played: [any Place of T],
  items: [T],
  key: pure fn(T) -> K,
  distance: Int,
) fails Refusal<K> uses nothing {
  spec played_keys = keys_in(played, key)
  spec widest = widest_distance_after(played, items, key)
  spec widest_alone = widest_distance(items, key)

  claim fails == is_beyond(distance, widest)
  claim if fails Refusal(refusal) {
    is_true_refusal(refusal, played_keys, items, key, distance, widest, widest_alone)
  }

  claim never panics
  claim terminates

  lineup = Lineup.after(all_keys_in(played, key), items, key)
  check_kinds_after(lineup, items, key, distance)
}

// Like `widest_distance`, for items that follow `played`. It's none if no key repeats among the
// items, and none of their keys has played.
pub fn widest_distance_after<T, K: Key + Copy>(
  played: [any Place of T],
  items: [T],
  key: pure fn(T) -> K,
) -> Int? uses nothing {
  spec played_keys = keys_in(played, key)

  claim (result is none) == every item in items {
    with_key(items, key, key(item)).size == 1 and last_played(played_keys, key(item)) < 0
  }

  claim never panics
  claim terminates

  lineup = Lineup.after(all_keys_in(played, key), items, key)
  proof every_distance_fits(lineup, items, key)
  widest_after(lineup.played_turns, lineup.kinds, items.size)
}

// Like `pad`, for items that follow `played`. It returns only the new places, which may start with
// blanks.
pub fn pad_after<T: Copy, K: Key + Copy>(
  played: [any Place of T],
  items: [T],
  key: pure fn(T) -> K,
  distance: Int,
) -> List<T?> fails TooLong uses nothing {
  spec played_keys = keys_in(played, key)

  from items
  claim if succeeds {
    is_solution_after(played_keys, result, items, key, distance)
      and is_earliest_after(played_keys, result, items, key, distance)
  }

  claim if succeeds {
    needs_length_after(played_keys, items, key, distance, result.size)
      and result.size == items.size + blanks_needed_after(played, items, key, distance)
  } else {
    needs_length_after(played_keys, items, key, distance, (1 << 48) + 1)
  }

  claim if fails TooLong { distance: asked } {
    asked == distance and not (blanks_needed_after(played, items, key, distance) returns _)
  }

  claim never panics
  claim terminates

  recent_keys = recent_keys_in(played, key, distance)
  lineup = Lineup.after(recent_keys, items, key)
  proof same_length_is_needed(played_keys, recent_keys, items, key, distance)
  length = padded_length(lineup, items, key, distance)
  places = fill_places(lineup, items, key, distance, length)
  proof same_padding_is_best(places, played_keys, recent_keys, items, key, distance)
  places
}

// Returns how many blanks `pad_after` would add. It only counts keys, and builds no order.
pub fn blanks_needed_after<T, K: Key + Copy>(
  played: [any Place of T],
  items: [T],
  key: pure fn(T) -> K,
  distance: Int,
) -> Size fails TooLong uses nothing {
  spec played_keys = keys_in(played, key)

  claim if succeeds {
    needs_length_after(played_keys, items, key, distance, items.size + result)
      and items.size + result <= 1 << 48
  }

  claim if fails TooLong { distance: asked } {
    asked == distance and needs_length_after(played_keys, items, key, distance, (1 << 48) + 1)
  }

  claim never panics
  claim terminates

  recent_keys = recent_keys_in(played, key, distance)
  lineup = Lineup.after(recent_keys, items, key)
  proof same_length_is_needed(played_keys, recent_keys, items, key, distance)
  padded_length(lineup, items, key, distance) - items.size
}

// Like `arrange_after`, but meets any distance by holding back as few items as it can. Those are
// the latest of their keys, and may be all of them.
//
// Each place gets the earliest item that can go there without making the order shorter.
pub fn hold_back<T: Copy, K: Key + Copy>(
  played: [any Place of T],
  items: [T],
  key: pure fn(T) -> K,
  distance: Int,
) -> Batch<T> uses nothing {
  spec played_keys = keys_in(played, key)

  from items
  claim keeps_items(result.order + result.held, items, key)
  claim identical(result.held, left_over(items, key, result.order))
  claim is_apart(result.order, key, distance)
  claim is_clear_of(played_keys, as_places(result.order), key, distance)
  claim is_most_placed(played_keys, result.order.size, items, key, distance)
  claim is_earliest_partial(played_keys, result.order, items, key, distance)
  claim never panics
  claim terminates

  recent_keys = recent_keys_in(played, key, distance)
  lineup = Lineup.after(recent_keys, items, key)
  chosen = choose_items(lineup, items, key, at_least_one(distance))
  (placed, held) = split_items(items, chosen)
  order = arrange_all(recent_keys, placed, key, distance)
  proof best_choice_keeps_rules(order, chosen, recent_keys, items, key, distance)
  proof same_order_is_best(order, played_keys, recent_keys, items, key, distance)
  Batch { order, held }
}

// Like `hold_back`, but cuts its order off after `limit` new places. A limit of 0 or less places
// nothing.
//
// The held list has what the distance held back, and then what was cut off, in the order in which
// it would have played. If a key has both, its items trade spots so that they stay in order.
pub fn hold_back_with_limit<T: Copy, K: Key + Copy>(
  played: [any Place of T],
  items: [T],
  key: pure fn(T) -> K,
  distance: Int,
  limit: Int,
) -> Batch<T> uses nothing {
  spec played_keys = keys_in(played, key)

  from items

  // `whole` is the answer with no limit. The `if` excuses nothing, since this function makes that
  // same call. Keep it, though: if the claim calls `hold_back` directly, the prover gets stuck in a
  // caller whose key function uses `/` or `%`, as test/never_panics.sh would show.
  claim if hold_back(played, items, key, distance) returns whole {
    is_cut_at_limit(result, whole, limit)
      and holds_waiting_keys(result, whole, limit, key)
      and trades_only_if_needed(result, whole, limit, items, key)
      and is_unchanged_if_within(result, whole, limit)
  }

  claim keeps_items(result.order + result.held, items, key)
  claim is_apart(result.order, key, distance)
  claim is_clear_of(played_keys, as_places(result.order), key, distance)
  claim result.order.size <= max(limit, 0)
  claim if result.order.size < limit {
    is_most_placed(played_keys, result.order.size, items, key, distance)
  }

  claim never panics
  claim terminates

  var batch = hold_back(played, items, key, distance)
  spec uncut = batch
  proof same_items(batch.order + batch.held, items, key)
  cut = batch.order.split_off(limit.clamp(0, batch.order.size))
  held = hold_too(batch.held, cut, key)
  proof cutting_keeps_items(uncut.order, uncut.held, cut_point(uncut, limit), held, items, key)
  Batch { order: batch.order, held }
}
