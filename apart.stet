// Reorders a list so that items that share a key stay apart, such as the songs of one band.
//
// A distance is the difference between two positions. Neighbors are 1 apart, so a distance of 2
// keeps equal keys from touching, and every order meets a distance of 1 or less.
//
// A function with a `proved require` is private or `internal`, in every module. If one were `pub`,
// even a caller with no claims would have to prove it again, for a key function that may panic.

pub module

part batches

import ./counting {
  crowded_has_no_room, has_room, is_crowded, peak_of, possible_has_room, room_at_one, too_common,
}
import ./holding {
  all_fit, best_choice_keeps_rules, choose_items, cutting_keeps_items, fitting_items_have_room,
  hold_too, split_items,
}
import ./kinds {
  Kind, are_in_order, deal, dealing_keeps_items, group, is_grouping, key_of, without_blanks,
}
import ./past {
  are_last_turns, every_distance_fits, has_room_after, is_late, last_turns, late_is_too_recent,
  late_turns, length_after, room_is_needed, room_up_to_widest, some_turn_is_late, widest_after,
}
import ./place { Place }
import ./proofs/permutation { same_items }
import ./proofs/recent {
  is_recent_part, same_length_is_needed, same_order_is_best, same_padding_is_best,
}
import ./proofs/unchanged { good_order_stays }
import ./rules {
  are_at_fault, are_too_recent, as_places, cut_point, has_shortest_runs, has_ties_in_order,
  holds_waiting_keys, indexes_of, is_apart, is_beyond, is_clear_of, is_cut_at_limit, is_earliest,
  is_earliest_after, is_earliest_partial, is_even, is_most_placed, is_padded_apart, is_possible,
  is_solution_after, is_too_recent, is_true_refusal, is_true_tally, is_true_too_common,
  is_unchanged_if_within, is_uneven_at, items_in, keeps_items, keys_in, last_played, left_over,
  needs_length, needs_length_after, trades_only_if_needed, with_key,
}
import ./spacing { earliest_turns_give_earliest, space_out }
import ./spreading {
  short_runs_are_shortest, spread_out, stretches_are_even, tied_keys_take_turns, widest_is_tried,
}

pub data KeyCount<K: Owned> { key: K, count: Size }

// No order of the items meets `distance`.
pub data TooCommon<K: Owned> {
  // Commonest first. A key with n items is here if there's no room for n of each key with n or
  // more.
  keys: List<KeyCount<K>>,
  distance: Int,
  // The widest distance that works.
  widest: Int,
}

pub TooCommon<K: Shown> is Shown {
  fn text(self) -> Text {
    "{distances_text(@distance, @widest)}. {too_common_text(@keys)}"
  }
}

// A refusal starts with this. The names go last, since there can be any number of them, and a log
// cuts a long text short.
fn distances_text(distance: Int, widest: Int) -> Text {
  "can't keep equal keys {distance} apart. The widest distance that works is {widest}"
}

fn too_common_text<K: Shown + Owned>(keys: [KeyCount<K>]) -> Text {
  names = keys.map(each => "{each.key} ({each.count} items)")
  "Too common: {names.join(", ")}"
}

// The most items that a List can hold. The claims spell it out, so that they check this number too.
const longest_list = 1 << 48

// The items and the blanks that `distance` needs are more than a List can hold.
pub data TooLong { distance: Int }

pub TooLong is Shown {
  fn text(self) -> Text {
    "keeping equal keys {@distance} apart takes more blanks than a list holds"
  }
}

// Returns the items in an order that keeps equal keys at least `distance` apart, or fails if there
// is none. Items that share a key keep their order.
//
// Each place gets the earliest item that can go there without making the rest impossible, so a list
// that already meets the distance comes back unchanged.
pub fn arrange<T: Copy, K: Key + Copy + Owned>(
  items: [T],
  key: pure fn(T) -> K,
  distance: Int,
) -> List<T> fails TooCommon<K> uses nothing {
  spec widest = widest_distance(items, key)

  claim if succeeds {
    result.size == items.size
      and keeps_items(result, items, key)
      and is_apart(result, key, distance)
  }

  claim if succeeds { is_earliest(as_places(result), items, key, distance) }
  claim if is_apart(items, key, distance) { succeeds and identical(result, items) }
  claim fails == is_beyond(distance, widest)
  claim if fails TooCommon(failure) { is_true_too_common(failure, items, key, distance, widest) }
  claim never panics
  claim terminates

  kinds = group(items, key)
  check_kinds(items, key, kinds, distance)
  places = fill_places([], [], items, key, kinds, distance, items.size)
  order = without_blanks(places)
  order
}

// Fails if no order of the items meets the distance. It only counts keys, and builds no order.
pub fn check<T, K: Key + Copy + Owned>(items: [T], key: pure fn(T) -> K, distance: Int)
    fails TooCommon<K> uses nothing {
  spec widest = widest_distance(items, key)

  claim fails == is_beyond(distance, widest)
  claim if fails TooCommon(failure) { is_true_too_common(failure, items, key, distance, widest) }
  claim never panics
  claim terminates

  check_kinds(items, key, group(items, key), distance)
}

// Returns the widest distance that any order of the items meets. It's none if no key repeats, since
// every distance works then.
pub fn widest_distance<T, K: Key + Copy>(items: [T], key: pure fn(T) -> K) -> Int? uses nothing {
  claim (result is none) == every item in items { with_key(items, key, key(item)).size == 1 }
  claim never panics
  claim terminates

  peak_of(group(items, key)).widest_in(items.size)
}

// Returns the items with each key spread evenly over the whole list. Wherever the result is cut,
// the part before the cut holds each key's fair share, rounded up or down. Items that share a key
// keep their order.
//
// Equal keys touch only if every order makes them, and then their longest run is as short as it can
// be. Keys that are equally common take turns, in the order in which they first appear.
pub fn spread<T: Copy, K: Key + Copy>(items: [T], key: pure fn(T) -> K) -> List<T> uses nothing {
  claim keeps_items(result, items, key) and is_even(result, key)
  claim if is_possible(items, key, 2) { is_apart(result, key, 2) }
  claim has_shortest_runs(result, items, key)
  claim has_ties_in_order(result, items, key)
  claim if widest_distance(items, key) is some(widest) {
    is_apart(result, key, widest) or is_uneven_at(result, key, widest)
  }

  claim never panics
  claim terminates

  kinds = group(items, key)
  turns = spread_out(kinds, items.size)
  places = deal(items, kinds, turns)
  proof dealing_keeps_items(places, items, key, kinds, turns)
  proof possible_has_room(items, key, kinds, 2)
  spec dealt = places
  order = without_blanks(places)
  proof stretches_are_even(order, dealt, items, key, kinds, turns)
  proof short_runs_are_shortest(order, dealt, items, key, kinds, turns)
  proof tied_keys_take_turns(order, dealt, items, key, kinds, turns)
  spec widest = peak_of(kinds).widest_in(items.size) else 1
  proof widest_is_tried(order, dealt, items, key, kinds, turns, widest)
  order
}

// Like `arrange`, but meets any distance by adding as few blanks as it can. A blank is none.
//
// The result grows with the distance. If that comes from outside, ask `blanks_needed` first.
pub fn pad<T: Copy, K: Key + Copy>(items: [T], key: pure fn(T) -> K, distance: Int) -> List<T?>
    fails TooLong uses nothing {
  claim if succeeds {
    keeps_items(items_in(result), items, key) and is_padded_apart(result, key, distance)
  }

  claim if succeeds { is_earliest(result, items, key, distance) }
  claim if is_apart(items, key, distance) { succeeds and identical(result, as_places(items)) }
  claim if succeeds {
    needs_length(items, key, distance, result.size)
      and result.size == items.size + blanks_needed(items, key, distance)
  } else {
    needs_length(items, key, distance, (1 << 48) + 1)
  }

  claim if fails TooLong { distance: asked } {
    asked == distance and not (blanks_needed(items, key, distance) returns _)
  }

  claim never panics
  claim terminates

  kinds = group(items, key)
  proof possible_has_room(items, key, kinds, max(distance, 1))
  fill_places(
    [],
    [],
    items,
    key,
    kinds,
    distance,
    padded_length([], [], items, key, kinds, distance),
  )
}

// Returns how many blanks `pad` would add. It only counts keys, and builds no order.
pub fn blanks_needed<T, K: Key + Copy>(items: [T], key: pure fn(T) -> K, distance: Int) -> Size
    fails TooLong uses nothing {
  claim if succeeds {
    needs_length(items, key, distance, items.size + result) and items.size + result <= 1 << 48
  }

  claim if fails TooLong { distance: asked } {
    asked == distance and needs_length(items, key, distance, (1 << 48) + 1)
  }

  claim never panics
  claim terminates

  padded_length([], [], items, key, group(items, key), distance) - items.size
}

// Puts the items in a list of this length, with blanks in the places that are left over. They
// follow `played_turns`, which stands for the keys in `played_keys`.
fn fill_places<T: Copy, K: Key>(
  played_turns: [Size?],
  played_keys: [K?],
  items: [T],
  key: pure fn(T) -> K,
  kinds: [Kind],
  distance: Int,
  length: Size,
) -> List<T?> {
  from items
  proved require is_grouping(kinds, items, key),
    are_last_turns(played_turns, played_keys, items, key, kinds)
  proved require has_room_after(played_turns, kinds, max(distance, 1), length)
  claim result.size == length
  claim keeps_items(items_in(result), items, key) and is_padded_apart(result, key, distance)
  claim is_clear_of(played_keys, result, key, distance)
  claim is_earliest_after(played_keys, result, items, key, distance)
  claim if played_keys.size == 0 { is_earliest(result, items, key, distance) }
  claim if played_keys.size == 0 and length == items.size and is_apart(items, key, distance) {
    identical(result, as_places(items))
  }

  claim if length == items.size {
    every each in result { each is not none }
  }

  turns = space_out(played_turns, kinds, max(distance, 1), length)
  places = deal(items, kinds, turns)
  proof dealing_keeps_items(places, items, key, kinds, turns)
  proof earliest_turns_give_earliest(
    played_turns, played_keys, places, items, key, kinds, turns, distance,
  )
  proof good_order_stays(places, items, key, distance)
  places
}

fn padded_length<T, K: Key>(
  played_turns: [Size?],
  played_keys: [K?],
  items: [T],
  key: pure fn(T) -> K,
  kinds: [Kind],
  distance: Int,
) -> Size fails TooLong {
  proved require is_grouping(kinds, items, key),
    are_last_turns(played_turns, played_keys, items, key, kinds)
  claim if succeeds {
    has_room_after(played_turns, kinds, max(distance, 1), result)
      and needs_length_after(played_keys, items, key, distance, result)
      and result <= 1 << 48
  } else {
    needs_length_after(played_keys, items, key, distance, (1 << 48) + 1)
  }

  claim if fails TooLong { distance: asked } { asked == distance }
  claim if has_room_after(played_turns, kinds, max(distance, 1), items.size) {
    succeeds and result == items.size
  }

  proof room_at_one(kinds)
  length = max(length_after(played_turns, kinds, distance), items.size)
  proof room_is_needed(played_turns, played_keys, items, key, kinds, distance, length)
  if length > longest_list { fail TooLong { distance } }
  Size(length)
}

fn check_kinds<T, K: Key + Owned>(items: [T], key: pure fn(T) -> K, kinds: [Kind], distance: Int)
    fails TooCommon<K> {
  spec widest_if_any = peak_of(kinds).widest_in(items.size)

  proved require is_grouping(kinds, items, key), are_in_order(kinds)
  claim fails == is_beyond(distance, widest_if_any)
  claim if fails TooCommon(failure) {
    is_true_too_common(failure, items, key, distance, widest_if_any)
  }

  claim if succeeds { has_room(kinds, max(distance, 1), items.size) }

  widest = peak_of(kinds).widest_in(items.size) else return
  if distance <= widest { return }
  proof possible_has_room(items, key, kinds, distance)
  fail TooCommon { keys: keys_at_fault(items, key, kinds, distance), distance, widest }
}

fn keys_at_fault<T, K: Key + Owned>(
  items: [T],
  key: pure fn(T) -> K,
  kinds: [Kind],
  distance: Int,
) -> List<KeyCount<K>> {
  proved require is_grouping(kinds, items, key), are_in_order(kinds), distance >= 1
  proved require any kind in kinds { is_crowded(kinds, kind.size, distance, items.size) }
  claim is_true_tally(result, items, key)
  claim are_at_fault(result, items, key, distance)

  proof crowded_has_no_room(items, key, kinds, distance)
  numbers = too_common(kinds, items.size, distance)
  keys = numbers.map(number => {
    KeyCount { key: key(items[kinds[number][0]]), count: kinds[number].size }
  })

  prove every at, number in numbers {
    keys[at].key == key_of(kinds[number], items, key)
      and keys[at].count == kinds[number].size
      and keys[at].count == with_key(items, key, keys[at].key).size
      and indexes_of(items, key, keys[at].key).first() == Int(kinds[number][0])
  }

  keys
}
