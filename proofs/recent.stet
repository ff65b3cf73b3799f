// The proof that a batch which keeps the rules after the recent places keeps them after all that
// has played.

import ../rules {
  as_places, is_clear_of, is_earliest_after, is_earliest_partial, is_most_placed, is_partial_order,
  needs_length_after,
}

// `recent_keys` has just the keys of the places that are less than `distance` back.
pub spec fn is_recent_part<K: Key>(recent_keys: [K?], played_keys: [K?], distance: Int) -> Bool {
  recent_keys.size == min(played_keys.size, max(distance - 1, 0))
    and every at, place in recent_keys {
      place == played_keys[played_keys.size - recent_keys.size + at]
    }
}

proof fn old_places_are_clear<T, K: Key>(
  places: [T?],
  played_keys: [K?],
  recent_keys: [K?],
  key: pure fn(T) -> K,
  distance: Int,
) {
  require is_recent_part(recent_keys, played_keys, distance)
  claim is_clear_of(played_keys, places, key, distance)
    == is_clear_of(recent_keys, places, key, distance)
}

pub proof fn same_length_is_needed<T, K: Key>(
  played_keys: [K?],
  recent_keys: [K?],
  items: [T],
  key: pure fn(T) -> K,
  distance: Int,
) {
  require is_recent_part(recent_keys, played_keys, distance)
  claim every length: Int {
    needs_length_after(played_keys, items, key, distance, length)
      == needs_length_after(recent_keys, items, key, distance, length)
  }

  // The same lists are solutions after either list of keys.
  prove every places: List<T?> {
    is_clear_of(played_keys, places, key, distance)
      == is_clear_of(recent_keys, places, key, distance)
  } by {
    // No old place is in any list's way.
    old_places_are_clear(places, played_keys, recent_keys, key, distance)
  }
}

pub proof fn same_padding_is_best<T, K: Key>(
  places: [T?],
  played_keys: [K?],
  recent_keys: [K?],
  items: [T],
  key: pure fn(T) -> K,
  distance: Int,
) {
  require is_recent_part(recent_keys, played_keys, distance),
    is_clear_of(recent_keys, places, key, distance)
  require is_earliest_after(recent_keys, places, items, key, distance)
  claim is_clear_of(played_keys, places, key, distance)
  claim is_earliest_after(played_keys, places, items, key, distance)

  // No old place is in the way of this list.
  old_places_are_clear(places, played_keys, recent_keys, key, distance)

  // It has the same rivals after either list of keys.
  prove every other: List<T?> {
    is_clear_of(played_keys, other, key, distance) == is_clear_of(recent_keys, other, key, distance)
  } by {
    old_places_are_clear(other, played_keys, recent_keys, key, distance)  // Likewise.
  }
}

pub proof fn same_order_is_best<T, K: Key>(
  order: [T],
  played_keys: [K?],
  recent_keys: [K?],
  items: [T],
  key: pure fn(T) -> K,
  distance: Int,
) {
  require is_recent_part(recent_keys, played_keys, distance)
  require is_clear_of(recent_keys, as_places(order), key, distance)
  require is_most_placed(recent_keys, order.size, items, key, distance)
  require is_earliest_partial(recent_keys, order, items, key, distance)
  claim is_clear_of(played_keys, as_places(order), key, distance)
  claim is_most_placed(played_keys, order.size, items, key, distance)
  claim is_earliest_partial(played_keys, order, items, key, distance)

  // No old place is in the way of this order, or of any that it's compared with.
  old_places_are_clear(as_places(order), played_keys, recent_keys, key, distance)
  prove every other: List<T> {
    is_partial_order(played_keys, other, items, key, distance)
      == is_partial_order(recent_keys, other, items, key, distance)
  } by {
    old_places_are_clear(as_places(other), played_keys, recent_keys, key, distance)  // Likewise.
  }
}
