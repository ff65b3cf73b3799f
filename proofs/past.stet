part of past

// No order is shorter than the counts and the waits say.
pub proof fn room_is_needed<T, K: Key>(
  lineup: Lineup<K>,
  items: [T],
  key: pure fn(T) -> K,
  distance: Int,
  length: Int,
) {
  require lineup.is_for(items, key)
  require not lineup.has_room(distance, length - 1)
  claim needs_length_after(lineup.played_keys, items, key, distance, length)

  prove every places: List<T?> {
    if is_permutation(items_in(places), items)
        and is_padded_apart(places, key, distance)
        and is_clear_of(lineup.played_keys, places, key, distance) {
      places.size >= length
    }
  } by {
    order_has_room(places, items, key, lineup.kinds, as_positive(distance))
    order_fits_waits(
      lineup.played_turns,
      lineup.played_keys,
      places,
      items,
      key,
      lineup.kinds,
      as_positive(distance),
    )
  }
}

proof fn order_fits_waits<T, K: Key>(
  played_turns: [Size?],
  played_keys: [K?],
  places: [T?],
  items: [T],
  key: pure fn(T) -> K,
  kinds: [Kind],
  distance: Int,
) {
  require is_grouping(kinds, items, key),
    are_last_turns(played_turns, played_keys, items, key, kinds),
    distance >= 1
  require is_permutation(items_in(places), items), is_padded_apart(places, key, distance)
  require is_clear_of(played_keys, places, key, distance)
  claim waits_fit(played_turns, kinds, distance, places.size)

  prove every at, turn in played_turns {
    if turn is some(number) {
      kinds[number].size * distance - (played_turns.size - at) < places.size
    }
  } by {
    if turn is some(taken) {
      wanted = key_of(kinds[taken], items, key)
      as_many_with_key(items_in(places), items, key, wanted)
      last_is_late_after(played_keys, places, key, wanted, distance)
    }
  }
}

// A key's first new item is `distance` after its last played one, and so on for the rest.
pub proof fn last_is_late_after<T, K: Key>(
  played_keys: [K?],
  places: [T?],
  key: pure fn(T) -> K,
  wanted: K,
  distance: Int,
) {
  spec count = with_key(items_in(places), key, wanted).size
  spec at = last_played(played_keys, wanted)

  require distance >= 1, is_padded_apart(places, key, distance)
  require is_clear_of(played_keys, places, key, distance)

  claim if count > 0 and at >= 0 {
    last_place(places, key, wanted) >= count * distance - (played_keys.size - at)
  }

  if places.size > 0 {
    last_is_late_after(played_keys, places[..places.size - 1], key, wanted, distance)
    last_is_late(places[..places.size - 1], key, wanted, distance)
  }
}

// There's room at each distance up to the widest, and at none beyond it.
pub proof fn room_up_to_widest(
  widest: Int?,
  played_turns: [Size?],
  kinds: [Kind],
  length: Size,
  distance: Int,
) {
  spec alone = peak_of(kinds).widest_in(length)

  require has_one_turn_each(played_turns, kinds), are_in(kinds, length), total(kinds) == length
  require is_widest_so_far(widest, played_turns, kinds, length, played_turns.size)
  require (widest is none) == (alone is none and every turn in played_turns { turn is none })

  claim has_room_after(played_turns, kinds, as_positive(distance), length)
    == (distance <= (widest else distance))
}

// A kind that has waited long enough can only fail to fit by having too many items.
pub proof fn some_turn_is_late(played_turns: [Size?], kinds: [Kind], length: Int, distance: Int) {
  require has_one_turn_each(played_turns, kinds),
    every kind in kinds { kind.size > 0 },
    distance >= 1
  claim if has_room(kinds, distance, length)
      and not waits_fit(played_turns, kinds, distance, length) {
    any at in 0..played_turns.size { is_late(played_turns, kinds, length, distance, at) }
  }
}

// A key is too recent just if its last turn is late.
pub proof fn late_is_too_recent<T, K: Key>(
  lineup: Lineup<K>,
  items: [T],
  key: pure fn(T) -> K,
  distance: Int,
) {
  require lineup.is_for(items, key)
  claim every kind in lineup.kinds {
    wanted = key_of(kind, items, key)
    is_too_recent(lineup.played_keys, items, key, distance, wanted) == is_late(
      lineup.played_turns,
      lineup.kinds,
      items.size,
      distance,
      last_played(lineup.played_keys, wanted),
    )
  }
}

// No distance is too wide just if each key has one new item, and none has played.
pub proof fn every_distance_fits<T, K: Key>(lineup: Lineup<K>, items: [T], key: pure fn(T) -> K) {
  require lineup.is_for(items, key)
  claim (every turn in lineup.played_turns { turn is none })
    == every item in items { last_played(lineup.played_keys, key(item)) < 0 }
  claim (every kind in lineup.kinds { kind.size == 1 })
    == every item in items { with_key(items, key, key(item)).size == 1 }
}
