// The proof that a batch which keeps the rules after the recent places keeps them after all that
// has played.

import ../rules {
  as_places, is_clear_of, is_earliest_after, is_earliest_partial, is_most_placed, is_partial_order,
  needs_length_after,
}

// `recent` has just the played places that are less than `distance` back.
pub spec fn is_recent_part<K: Key>(recent: [K?], played: [K?], distance: Int) -> Bool {
  recent.size == min(played.size, max(distance - 1, 0))
    and every at, place in recent { place == played[played.size - recent.size + at] }
}

proof fn old_places_are_clear<T, K: Key>(
  places: [T?],
  played: [K?],
  recent: [K?],
  key: pure fn(T) -> K,
  distance: Int,
) {
  require is_recent_part(recent, played, distance)
  claim is_clear_of(played, places, key, distance) == is_clear_of(recent, places, key, distance)
}

pub proof fn same_length_is_needed<T, K: Key>(
  played: [K?],
  recent: [K?],
  items: [T],
  key: pure fn(T) -> K,
  distance: Int,
) {
  require is_recent_part(recent, played, distance)
  claim every length: Int {
    needs_length_after(played, items, key, distance, length)
      == needs_length_after(recent, items, key, distance, length)
  }

  // The same lists are solutions after either past.
  prove every places: List<T?> {
    is_clear_of(played, places, key, distance) == is_clear_of(recent, places, key, distance)
  } by {
    old_places_are_clear(places, played, recent, key, distance)
  }
}

pub proof fn same_padding_is_best<T, K: Key>(
  places: [T?],
  played: [K?],
  recent: [K?],
  items: [T],
  key: pure fn(T) -> K,
  distance: Int,
) {
  require is_recent_part(recent, played, distance), is_clear_of(recent, places, key, distance)
  require is_earliest_after(recent, places, items, key, distance)
  claim is_clear_of(played, places, key, distance)
  claim is_earliest_after(played, places, items, key, distance)

  old_places_are_clear(places, played, recent, key, distance)

  // It has the same rivals after either past.
  prove every other: List<T?> {
    is_clear_of(played, other, key, distance) == is_clear_of(recent, other, key, distance)
  } by {
    old_places_are_clear(other, played, recent, key, distance)
  }
}

pub proof fn same_order_is_best<T, K: Key>(
  order: [T],
  played: [K?],
  recent: [K?],
  items: [T],
  key: pure fn(T) -> K,
  distance: Int,
) {
  require is_recent_part(recent, played, distance)
  require is_clear_of(recent, as_places(order), key, distance)
  require is_most_placed(recent, order.size, items, key, distance)
  require is_earliest_partial(recent, order, items, key, distance)
  claim is_clear_of(played, as_places(order), key, distance)
  claim is_most_placed(played, order.size, items, key, distance)
  claim is_earliest_partial(played, order, items, key, distance)

  // No old place is in the way of this order, or of any that it's compared with.
  old_places_are_clear(as_places(order), played, recent, key, distance)
  prove every other: List<T> {
    is_partial_order(played, other, items, key, distance)
      == is_partial_order(recent, other, items, key, distance)
  } by {
    old_places_are_clear(as_places(other), played, recent, key, distance)  // Likewise.
  }
}
