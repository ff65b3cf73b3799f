// Gathers what a call has to know about its items, and about what has played before them.
//
// What has played comes in three forms. Each has one entry for a place, oldest first, and has the
// same name everywhere:
// - `played` is the caller's places.
// - `played_keys` is their keys, with none for a blank. `recent_keys` is just the end of that list,
//   for the places that are less than the distance back.
// - `played_turns` is the number of the kind that last played in each place, or else none.

import ./distance { as_positive, at_least_one }
import ./kinds { Kind, are_in_order, group, is_grouping }
import ./past { are_last_turns, has_room_after, last_turns }
import ./place { Place }
import ./proofs/recent { is_recent_part }
import ./rules { keys_in }

// The new items' kinds, and the played places that the call has read. If it read only the recent
// ones, its helpers work as if nothing older had played. proofs/recent.stet shows why they may.
//
// The items and the key function are passed beside a Lineup. A record can't hold a closure, and a
// result may borrow from the items but not from what has played.
internal data Lineup<K> { kinds: List<Kind>, played_keys: [K?], played_turns: List<Size?> }

internal spec fn Lineup.is_for<K: Key, T>(self, items: [T], key: pure fn(T) -> K) -> Bool {
  is_grouping(@kinds, items, key)
    and are_in_order(@kinds)
    and are_last_turns(@played_turns, @played_keys, items, key, @kinds)
}

// The counts and the waits allow the distance in a list of this length.
internal spec fn Lineup.has_room(self, distance: Int, length: Int) -> Bool {
  has_room_after(@played_turns, @kinds, as_positive(distance), length)
}

internal fn Lineup.with_nothing_played<K: Key + Copy, T>(
  items: [T],
  key: pure fn(T) -> K,
) -> Lineup<K> {
  claim result.is_for(items, key)

  Lineup { kinds: group(items, key), played_keys: [], played_turns: [] }
}

internal fn Lineup.after<K: Key + Copy, T>(
  played_keys: [K?],
  items: [T],
  key: pure fn(T) -> K,
) -> Lineup<K> {
  claim result.is_for(items, key)

  kinds = group(items, key)
  played_turns = last_turns(played_keys, items, key, kinds)
  Lineup { kinds, played_keys, played_turns }
}

// Reads every place, so it takes longer as a schedule grows. Use it only for a call that reports
// the widest distance, which any place can affect.
internal fn all_keys_in<T, K: Key + Copy>(
  played: [any Place of T],
  key: pure fn(T) -> K,
) -> List<K?> {
  claim result == keys_in(played, key)

  played.map(place => place.item().map(item => key(item)))
}

// Reads only the places that are less than `distance` back, since older ones are in no new item's
// way. That's what keeps a late hour of a station's loop as fast as an early one.
internal fn recent_keys_in<T, K: Key + Copy>(
  played: [any Place of T],
  key: pure fn(T) -> K,
  distance: Int,
) -> List<K?> {
  claim is_recent_part(result, keys_in(played, key), distance)

  all_keys_in(played.last_items(at_least_one(distance) - 1), key)
}
