part of past

// No order is shorter than the counts and the waits say.
pub proof fn room_is_needed<T, K: Key>(
  past: [Size?],
  played: [K?],
  items: [T],
  key: pure fn(T) -> K,
  kinds: [Kind],
  distance: Int,
  length: Int,
) {
  require is_grouping(kinds, items, key), is_past(past, played, items, key, kinds)
  require not has_room_after(past, kinds, max(distance, 1), length - 1)
  claim needs_length_after(played, items, key, distance, length)

  prove every places: List<T?> {
    if is_permutation(items_in(places), items)
        and is_padded_apart(places, key, distance)
        and is_clear_of(played, places, key, distance) {
      places.size >= length
    }
  } by {
    order_has_room(places, items, key, kinds, max(distance, 1))
    order_fits_waits(past, played, places, items, key, kinds, max(distance, 1))
  }
}

proof fn order_fits_waits<T, K: Key>(
  past: [Size?],
  played: [K?],
  places: [T?],
  items: [T],
  key: pure fn(T) -> K,
  kinds: [Kind],
  distance: Int,
) {
  require is_grouping(kinds, items, key), is_past(past, played, items, key, kinds), distance >= 1
  require is_permutation(items_in(places), items), is_padded_apart(places, key, distance)
  require is_clear_of(played, places, key, distance)
  claim waits_fit(past, kinds, distance, places.size)

  prove every at, turn in past {
    if turn is some(number) {
      kinds[number].size * distance - (past.size - at) < places.size
    }
  } by {
    if turn is some(taken) {
      wanted = key_of(kinds[taken], items, key)
      prove with_key(items, key, wanted).size == kinds[taken].size
      as_many_with_key(items_in(places), items, key, wanted)
      last_is_late_after(played, places, key, wanted, distance)
    }
  }
}

proof fn as_many_with_key<T, K: Key>(a: [T], b: [T], key: pure fn(T) -> K, wanted: K) {
  require is_permutation(a, b)
  claim with_key(a, key, wanted).size == with_key(b, key, wanted).size
}

// A key's first new item is `distance` after its last played one, and so on for the rest.
pub proof fn last_is_late_after<T, K: Key>(
  played: [K?],
  places: [T?],
  key: pure fn(T) -> K,
  wanted: K,
  distance: Int,
) {
  spec count = with_key(items_in(places), key, wanted).size
  spec at = last_played(played, wanted)

  require distance >= 1, is_padded_apart(places, key, distance)
  require is_clear_of(played, places, key, distance)

  claim if count > 0 and at >= 0 {
    last_place(places, key, wanted) >= count * distance - (played.size - at)
  }

  if places.size > 0 {
    last_is_late_after(played, places[..places.size - 1], key, wanted, distance)
    last_is_late(places[..places.size - 1], key, wanted, distance)
  }
}
