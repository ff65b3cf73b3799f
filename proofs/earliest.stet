part of spacing

// The proof that each place gets the earliest item that can go there. A kind that `may_go` rules
// out can't go there in any solution, so the earliest of the rest is the earliest of all.

pub proof fn earliest_turns_give_earliest<T, K: Key>(
  played_turns: [Size?],
  played_keys: [K?],
  places: [T?],
  items: [T],
  key: pure fn(T) -> K,
  kinds: [Kind],
  turns: [Size?],
  distance: Int,
) {
  require is_grouping(kinds, items, key),
    is_plan(turns, kinds),
    is_dealt(places, items, kinds, turns)
  require are_last_turns(played_turns, played_keys, items, key, kinds)
  require takes_earliest(played_turns, turns, kinds, as_positive(distance), turns.size)
  claim is_earliest_after(played_keys, places, items, key, distance)
  claim if played_keys.size == 0 { is_earliest(places, items, key, distance) }

  prove every other: List<T?> {
    every at in 0..places.size {
      if other.size == places.size
          and is_solution_after(played_keys, other, items, key, distance)
          and identical(other[..at], places[..at]) {
        source_of(places, at, items, key) <= source_of(other, at, items, key)
      }
    }
  } by {
    nothing_earlier_fits(
      played_turns,
      played_keys,
      places,
      other,
      items,
      key,
      kinds,
      turns,
      as_positive(distance),
      at,
    )
  }
}

proof fn nothing_earlier_fits<T, K: Key>(
  played_turns: [Size?],
  played_keys: [K?],
  places: [T?],
  other: [T?],
  items: [T],
  key: pure fn(T) -> K,
  kinds: [Kind],
  turns: [Size?],
  distance: Int,
  at: Int,
) {
  require is_grouping(kinds, items, key),
    is_plan(turns, kinds),
    is_dealt(places, items, kinds, turns)
  require distance >= 1, 0 <= at < turns.size, other.size == turns.size
  require are_last_turns(played_turns, played_keys, items, key, kinds),
    is_clear_of(played_keys, other, key, distance)
  require is_earliest_turn(turns[at], played_turns, kinds, turns[..at], distance, turns.size)
  require is_solution(other, items, key, distance), identical(other[..at], places[..at])
  claim source_of(places, at, items, key) <= source_of(other, at, items, key)

  dealing_keeps_items(places, items, key, kinds, turns)
  prove every number, kind in kinds {
    with_key(items_in(other[..at]), key, key_of(kind, items, key)).size
      == turns_of(turns[..at], number)
  } by {
    dealt_so_far(places, items, key, kinds, turns, number, at)
  }

  if other[at] is some(item) {
    count_around(other, key, key(item), at)
    rival = kind_with(kinds, items, key, key(item))
    kind_is_found(kinds, items, key, key(item))
    due_kinds_go_first(other, items, key, kinds, turns[..at], distance, rival)
    prove free_from(turns[..at], rival, distance) <= at
    prove may_go(played_turns, kinds, turns[..at], distance, turns.size, rival)
    prove source_of(other, at, items, key) == next_index(kinds, turns[..at], rival)
    prove turns[at] is some(number)
      and source_of(places, at, items, key) == next_index(kinds, turns[..at], number)
  }
}

// If a tight round's place went to a kind that isn't due, the due kinds wouldn't fit after it.
proof fn due_kinds_go_first<T, K: Key>(
  other: [T?],
  items: [T],
  key: pure fn(T) -> K,
  kinds: [Kind],
  turns: [Size?],
  distance: Int,
  rival: Int,
) {
  require is_grouping(kinds, items, key), distance >= 1, is_solution(other, items, key, distance)
  require turns.size < other.size, 0 <= rival < kinds.size
  require other[turns.size] is some(item) and key(item) == key_of(kinds[rival], items, key)
  require every number, kind in kinds {
    with_key(items_in(other[..turns.size]), key, key_of(kind, items, key)).size
      == turns_of(turns, number)
  }

  spec left = left_after(kinds, turns)
  spec rounds = rounds_in(other.size - turns.size, distance)
  spec places = first_round_in(other.size - turns.size, distance)

  claim left[rival] >= rounds or left.count_of(rounds) != places

  if left[rival] < rounds and left.count_of(rounds) == places {
    rest = other[turns.size + 1..]
    prove every number, kind in kinds {
      if left[number] >= rounds {
        with_key(items_in(rest), key, key_of(kind, items, key)).size >= rounds
      }
    } by {
      count_around(other, key, key_of(kind, items, key), turns.size)
    }

    last_items_need_room(rest, items, key, kinds, left, rounds, distance)
  }
}
