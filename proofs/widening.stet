part of spreading

// The proof that a spread only stops short of the widest distance to stay even. The positions of
// its turns are a grouping of its own items, so spacing them out is just what `arrange` would do to
// it.

pub proof fn widest_is_tried<T, K: Key>(
  order: [T],
  places: [T?],
  items: [T],
  key: pure fn(T) -> K,
  kinds: [Kind],
  turns: [Size?],
  widest: Int,
) {
  require is_grouping(kinds, items, key),
    is_plan(turns, kinds),
    is_dealt(places, items, kinds, turns)
  require order.size == places.size, order.size == items.size, order.size <= 1 << 48
  require every at, item in order { identical(places[at], some(item)) }
  claim if is_too_wide(widest, turns, kinds) { is_uneven_at(order, key, widest) }

  prove every positions: List<Kind> {
    every wider: List<Size?> {
      if is_failed_widening(wider, positions, widest, turns, kinds) {
        is_uneven_at(order, key, widest)
      }
    }
  } by {
    positions_are_grouping(order, places, items, key, kinds, turns, positions)
    earliest_is_uneven(order, key, positions, wider, widest)
  }
}

proof fn positions_are_grouping<T, K: Key>(
  order: [T],
  places: [T?],
  items: [T],
  key: pure fn(T) -> K,
  kinds: [Kind],
  turns: [Size?],
  positions: [Kind],
) {
  require is_grouping(kinds, items, key),
    is_plan(turns, kinds),
    is_dealt(places, items, kinds, turns)
  require order.size == places.size, order.size == items.size
  require every at, item in order { identical(places[at], some(item)) }
  require positions.size == kinds.size, are_positions(positions, turns)
  claim is_grouping(positions, order, key)

  dealing_keeps_items(places, items, key, kinds, turns)
  prove every number, kind in kinds { positions[number].size == kind.size }
  prove are_in(positions, order.size)
  prove every number, kind in kinds {
    key_of(positions[number], order, key) == key_of(kind, items, key)
  }

  prove every number, kind in kinds {
    lists(positions[number], indexes_of(order, key, key_of(kind, items, key)))
  } by {
    wanted = key_of(kind, items, key)
    indexes = indexes_of(order, key, wanted)
    opening_is_same(order, places, order.size)
    indexes_are_ranked(order, key, wanted)
    prove every rank, position in positions[number] { position == indexes[rank] } by {
      opening_is_same(order, places, position)
      dealt_so_far(places, items, key, kinds, turns, number, position)
      prove key(order[position]) == wanted and key(order[indexes[rank]]) == wanted
      later_has_more_before(order, key, position, indexes[rank])
      later_has_more_before(order, key, indexes[rank], position)
    }
  }
}

proof fn earliest_is_uneven<T, K: Key>(
  items: [T],
  key: pure fn(T) -> K,
  kinds: [Kind],
  turns: [Size?],
  distance: Int,
) {
  require is_grouping(kinds, items, key), is_plan(turns, kinds), turns.size == items.size <= 1 << 48
  require distance >= 1,
    is_spaced(turns, distance),
    takes_earliest([], turns, kinds, distance, turns.size)
  require not is_in_stretches(turns, kinds, turns.size)
  claim is_uneven_at(items, key, distance)

  places = range_list(0, turns.size).map(at => item_for(items, kinds, turns, at))
  dealing_keeps_items(places, items, key, kinds, turns)
  earliest_turns_give_earliest([], List<K?>(), places, items, key, kinds, turns, distance)
  prove every wider: List<T> {
    if wider.size == items.size
        and is_solution(as_places(wider), items, key, distance)
        and is_earliest(as_places(wider), items, key, distance) {
      not is_even(wider, key)
    }
  } by {
    earliest_is_unique(places, as_places(wider), items, key, distance)
    if is_even(wider, key) {
      even_is_in_stretches(wider, places, items, key, kinds, turns)
    }
  }
}

// The converse of `stretches_are_even`.
proof fn even_is_in_stretches<T, K: Key>(
  order: [T],
  places: [T?],
  items: [T],
  key: pure fn(T) -> K,
  kinds: [Kind],
  turns: [Size?],
) {
  require is_grouping(kinds, items, key),
    is_plan(turns, kinds),
    is_dealt(places, items, kinds, turns)
  require is_even(order, key), order.size == places.size
  require every at, item in order { identical(places[at], some(item)) }
  claim is_in_stretches(turns, kinds, turns.size)

  opening_is_same(order, places, order.size)
  prove every at, turn in turns {
    turn is some(number)
      and number < kinds.size
      and is_in_stretch(at, turns_of(turns[..at], number), kinds[number].size, turns.size)
  } by {
    if turn is some(taken) {
      count = kinds[taken].size
      before = turns_of(turns[..at], taken)
      opening_is_same(order, places, at)
      opening_is_same(order, places, at + 1)
      dealt_so_far(places, items, key, kinds, turns, taken, at)
      dealt_so_far(places, items, key, kinds, turns, taken, at + 1)
      dealt_so_far(places, items, key, kinds, turns, taken, turns.size)
      prove is_fair_share(before + 1, at + 1, count, turns.size)
    }
  }
}
