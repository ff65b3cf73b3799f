// Decides which items to hold back, so that the rest make the longest order with no blanks. When a
// limit cuts that order off, it also adds what was cut off to the held items (`hold_too`).
//
// A list has room for only so many of a kind's items, whatever the other kinds do. In a longest
// order, each kind has all that there's room for, or else one more place could be filled. So every
// longest order has the same items, and they only have to be arranged.

part proofs/choosing, proofs/cutting, proofs/holding

import ./counting { common_kinds_add_up, fit_in_lists, has_room, last_is_late, peak_of }
import ./distance { PositiveDistance, as_positive }
import ./kinds {
  Kind, are_in, deal, dealing_keeps_items, group, is_grouping, is_plan, key_of, kind_is_found,
  kind_with, total, turns_of, without_blanks,
}
import ./lineup { Lineup }
import ./past { has_one_turn_each, has_room_after, last_is_late_after }
import ./proofs/list_facts { index_is_listed, indexes_are_ranked, keys_fix_order, same_start }
import ./rules {
  as_places, has_first_items, has_same_keys, indexes_of, is_apart, is_clear_of, is_earliest_after,
  is_earliest_partial, is_most_placed, is_partial_order, is_solution_after, keeps_items, left_over,
  rank_of, source_of, wait_for, with_key,
}

// A kind has `count` items, and the first can't go before position `wait`.
data Supply { count: Size, wait: Int }

// Says of each item whether a longest order has it.
internal fn choose_items<T, K: Key>(
  lineup: Lineup<K>,
  items: [T],
  key: pure fn(T) -> K,
  distance: PositiveDistance,
) -> List<Bool> {
  proved require lineup.is_for(items, key)
  claim result.size == items.size
    and is_best_choice(result, lineup.played_keys, items, key, distance)
  claim never panics

  supplies = supplies_of(lineup.played_turns, lineup.kinds, distance)
  length = longest_length(supplies, distance, items.size)
  counts = supplies.map(supply => supply.fitting(distance, length))
  proof kinds_are_ranked(items, key, lineup.kinds)
  chosen = first_of_each(lineup.kinds, counts, items.size)
  proof supplies_are_true(supplies, lineup, items, key, distance)
  proof choice_is_best(
    chosen, supplies, lineup.played_keys, items, key, lineup.kinds, distance, length,
  )
  chosen
}

// Returns the items that are chosen and those that aren't, each in their order.
internal fn split_items<T: Copy>(items: [T], chosen: [Bool]) -> (List<T>, List<T>) {
  from items
  proved require chosen.size == items.size
  claim identical(result.0, marked(items, chosen, true))
  claim identical(result.1, marked(items, chosen, false))
  claim never panics

  var placed = List<T>(), held = List<T>()
  for index, item in items {
    invariant identical(placed, marked(items[..index], chosen, true))
    invariant identical(held, marked(items[..index], chosen, false))

    if chosen[index] { placed.push(item) } else { held.push(item) }
  }

  (placed, held)
}

// Adds the items that a limit cut off to the end of those that are held. They came before any held
// item with their key, so each key's spots are dealt out again, to keep its items in order.
internal fn hold_too<T: Copy, K: Key + Copy>(
  take held: List<T>,
  take cut: List<T>,
  key: pure fn(T) -> K,
) -> List<T> {
  from held, cut
  proved require held.size + cut.size <= 1 << 48
  claim has_same_keys(result, old held + old cut, key)
  claim keeps_items(result, old cut + old held, key)
  claim never panics

  if held.is_empty() { return cut }
  if cut.is_empty() { return held }

  count = cut.size
  items = cut + held
  kinds = group(items, key)
  proof kinds_are_ranked(items, key, kinds)
  taken = turns_taken(kinds, items.size)
  proof taken_turns_are_plan(taken, items, key, kinds)

  // `items` has what was cut off first, since that's each key's true order. But the held list gives
  // those items the last spots, so their turns move to the end before the items are dealt.
  turns = taken[count..] + taken[..count]
  proof rotated_plan(taken, kinds, count)
  places = deal(items, kinds, turns)
  proof dealing_keeps_items(places, items, key, kinds, turns)
  without_blanks(places)
}

// The number of each item's kind.
fn turns_taken(kinds: [Kind], item_count: Size) -> List<Size?> {
  proved require are_in(kinds, item_count), are_disjoint(kinds)
  claim result.size == item_count and every number, kind in kinds {
    every index in kind { result[index] == number }
  }

  claim never panics

  var turns = List<Size?>.filled(item_count, none)
  for number, kind in kinds {
    for index in kind { turns[index] = number }
  }

  turns
}

// Marks the first few items of each kind.
fn first_of_each(kinds: [Kind], counts: [Size], item_count: Size) -> List<Bool> {
  proved require counts.size == kinds.size, are_in(kinds, item_count), are_disjoint(kinds)
  claim result.size == item_count and every number, kind in kinds {
    every rank, index in kind { result[index] == (rank < counts[number]) }
  }

  claim never panics

  var chosen = List.filled(item_count, false)
  for number, kind in kinds {
    for rank, index in kind { chosen[index] = rank < counts[number] }
  }

  chosen
}

fn supplies_of(played_turns: [Size?], kinds: [Kind], distance: PositiveDistance) -> List<Supply> {
  proved require has_one_turn_each(played_turns, kinds)
  claim follow_turns(result, played_turns, kinds, distance, played_turns.size)
  claim result.sum(supply => supply.count) == total(kinds)
  claim never panics

  var supplies = kinds.map(kind => Supply { count: kind.size, wait: 0 })
  for at, turn in played_turns {
    if turn is some(number) {
      supplies[number].wait = max(distance - (played_turns.size - at), 0)
    }
  }

  supplies
}

// Every opening part of an order is an order too, so this can be a binary search.
fn longest_length(supplies: [Supply], distance: PositiveDistance, item_count: Size) -> Size {
  proved require supplies.sum(supply => supply.count) == item_count <= 1 << 48
  proved require every supply in supplies { 0 <= supply.wait < distance }
  claim is_fillable(supplies, distance, result) and not is_fillable(supplies, distance, result + 1)
  claim never panics
  claim terminates

  var longest: Size = 0, too_long: Size = item_count + 1
  while longest + 1 < too_long {
    // The answer is always below `too_long`.
    invariant not is_fillable(supplies, distance, too_long)

    middle = (longest + too_long) / 2
    if can_fill(supplies, distance, middle) { longest = middle } else { too_long = middle }
  }

  longest
}

// Cut the places into rounds of `distance`. There have to be enough items for all of the places,
// and for the whole rounds alone, since an item that only fits after those can't fill a gap in
// them.
fn can_fill(supplies: [Supply], distance: PositiveDistance, length: Size) -> Bool {
  proved require supplies.sum(supply => supply.count) <= 1 << 48
  claim result == is_fillable(supplies, distance, length)
  claim never panics

  in_whole_rounds = length - length % distance
  all_fitting(supplies, distance, length) >= length
    and all_fitting(supplies, distance, in_whole_rounds) >= in_whole_rounds
}

fn all_fitting(supplies: [Supply], distance: PositiveDistance, length: Size) -> Int {
  proved require supplies.sum(supply => supply.count) <= 1 << 48
  claim result == total_fitting(supplies, distance, length)
  claim never panics

  supplies.sum(supply => supply.fitting(distance, length))
}

// How many of a kind's items a list of this length has room for. One fits in each whole round, and
// one in the rest if that reaches past the wait.
fn Supply.fitting(self, distance: PositiveDistance, length: Size) -> Size {
  claim result == min(@count, room_for(@wait, distance, length))

  min(@count, length / distance + Int(@wait < length % distance))
}
