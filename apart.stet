// Reorders a list so that items that share a key stay apart, such as the songs of one band.
//
// A distance is the difference between two positions. Neighbors are 1 apart, so a distance of 2
// keeps equal keys from touching, and every order meets a distance of 1 or less.
//
// This file has the calls for one list, and batches.stet has those for items that follow what has
// played. The claims at the top of each call are proved, and rules.stet defines their words.

pub module

part batches, messages

import ./counting { peak_of, possible_has_room }
import ./distance { as_positive }
import ./kinds { deal, dealing_keeps_items, group, without_blanks }
import ./lineup { Lineup }
import ./placing { fill_places, padded_length }
import ./refusing { check_kinds }
import ./rules {
  as_places, has_shortest_runs, has_ties_in_order, is_apart, is_beyond, is_earliest, is_even,
  is_padded_apart, is_possible, is_true_too_common, is_uneven_at, items_in, keeps_items,
  needs_length, with_key,
}
import ./spreading {
  short_runs_are_shortest, spread_out, stretches_are_even, tied_keys_take_turns, widest_is_tried,
}

pub data KeyCount<K: Owned> { key: K, count: Size }

// No order of the items meets `distance`.
pub data TooCommon<K: Owned> {
  // Commonest first. A key with n items is here if there's no room for n of each key with n or
  // more.
  keys: List<KeyCount<K>>,
  distance: Int,
  // The widest distance that works.
  widest: Int,
}

// The items and the blanks that `distance` needs are more than a List can hold.
pub data TooLong { distance: Int }

// Returns the items in an order that keeps equal keys at least `distance` apart, or fails if there
// is none. Items that share a key keep their order.
//
// Each place gets the earliest item that can go there without making the rest impossible, so a list
// that already meets the distance comes back unchanged.
pub fn arrange<T: Copy, K: Key + Copy + Owned>(
  items: [T],
  key: pure fn(T) -> K,
  distance: Int,
) -> List<T> fails TooCommon<K> uses nothing {
  spec widest = widest_distance(items, key)

  claim if succeeds {
    result.size == items.size
      and keeps_items(result, items, key)
      and is_apart(result, key, distance)
  }

  claim if succeeds { is_earliest(as_places(result), items, key, distance) }
  claim if is_apart(items, key, distance) { succeeds and identical(result, items) }
  claim fails == is_beyond(distance, widest)
  claim if fails TooCommon(failure) { is_true_too_common(failure, items, key, distance, widest) }
  claim never panics
  claim terminates

  lineup = Lineup.with_nothing_played(items, key)
  check_kinds(items, key, lineup.kinds, distance)
  without_blanks(fill_places(lineup, items, key, distance, items.size))
}

// Fails if no order of the items meets the distance. It only counts keys, and builds no order.
pub fn check<T, K: Key + Copy + Owned>(items: [T], key: pure fn(T) -> K, distance: Int)
    fails TooCommon<K> uses nothing {
  spec widest = widest_distance(items, key)

  claim fails == is_beyond(distance, widest)
  claim if fails TooCommon(failure) { is_true_too_common(failure, items, key, distance, widest) }
  claim never panics
  claim terminates

  check_kinds(items, key, group(items, key), distance)
}

// Returns the widest distance that any order of the items meets. It's none if no key repeats, since
// every distance works then.
pub fn widest_distance<T, K: Key + Copy>(items: [T], key: pure fn(T) -> K) -> Int? uses nothing {
  claim (result is none) == every item in items { with_key(items, key, key(item)).size == 1 }
  claim never panics
  claim terminates

  peak_of(group(items, key)).widest_in(items.size)
}

// Returns the items with each key spread evenly over the whole list. Wherever the result is cut,
// the part before the cut holds each key's fair share, rounded up or down. Items that share a key
// keep their order.
//
// Equal keys touch only if every order makes them, and then their longest run is as short as it can
// be. Keys that are equally common take turns, in the order in which they first appear.
pub fn spread<T: Copy, K: Key + Copy>(items: [T], key: pure fn(T) -> K) -> List<T> uses nothing {
  claim keeps_items(result, items, key) and is_even(result, key)
  claim if is_possible(items, key, 2) { is_apart(result, key, 2) }
  claim has_shortest_runs(result, items, key)
  claim has_ties_in_order(result, items, key)
  claim if widest_distance(items, key) is some(widest) {
    is_apart(result, key, widest) or is_uneven_at(result, key, widest)
  }

  claim never panics
  claim terminates

  kinds = group(items, key)
  turns = spread_out(kinds, items.size)
  places = deal(items, kinds, turns)
  proof dealing_keeps_items(places, items, key, kinds, turns)
  proof possible_has_room(items, key, kinds, 2)
  spec dealt = places
  order = without_blanks(places)
  proof stretches_are_even(order, dealt, items, key, kinds, turns)
  proof short_runs_are_shortest(order, dealt, items, key, kinds, turns)
  proof tied_keys_take_turns(order, dealt, items, key, kinds, turns)
  spec widest = peak_of(kinds).widest_in(items.size) else 1
  proof widest_is_tried(order, dealt, items, key, kinds, turns, widest)
  order
}

// Like `arrange`, but meets any distance by adding as few blanks as it can. A blank is none.
//
// The result grows with the distance. If that comes from outside, ask `blanks_needed` first.
pub fn pad<T: Copy, K: Key + Copy>(items: [T], key: pure fn(T) -> K, distance: Int) -> List<T?>
    fails TooLong uses nothing {
  claim if succeeds {
    keeps_items(items_in(result), items, key) and is_padded_apart(result, key, distance)
  }

  claim if succeeds { is_earliest(result, items, key, distance) }
  claim if is_apart(items, key, distance) { succeeds and identical(result, as_places(items)) }
  claim if succeeds {
    needs_length(items, key, distance, result.size)
      and result.size == items.size + blanks_needed(items, key, distance)
  } else {
    needs_length(items, key, distance, (1 << 48) + 1)
  }

  claim if fails TooLong { distance: asked } {
    asked == distance and not (blanks_needed(items, key, distance) returns _)
  }

  claim never panics
  claim terminates

  lineup = Lineup.with_nothing_played(items, key)
  proof possible_has_room(items, key, lineup.kinds, as_positive(distance))
  fill_places(lineup, items, key, distance, padded_length(lineup, items, key, distance))
}

// Returns how many blanks `pad` would add. It only counts keys, and builds no order.
pub fn blanks_needed<T, K: Key + Copy>(items: [T], key: pure fn(T) -> K, distance: Int) -> Size
    fails TooLong uses nothing {
  claim if succeeds {
    needs_length(items, key, distance, items.size + result) and items.size + result <= 1 << 48
  }

  claim if fails TooLong { distance: asked } {
    asked == distance and needs_length(items, key, distance, (1 << 48) + 1)
  }

  claim never panics
  claim terminates

  padded_length(Lineup.with_nothing_played(items, key), items, key, distance) - items.size
}
