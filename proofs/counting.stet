part of counting

// The counts never rule out a distance that some order meets.
pub proof fn possible_has_room<T, K: Key>(
  items: [T],
  key: pure fn(T) -> K,
  kinds: [Kind],
  distance: Int,
) {
  require is_grouping(kinds, items, key), distance >= 1
  claim if is_possible(items, key, distance) { has_room(kinds, distance, items.size) }

  prove every order: List<T> {
    if is_permutation(order, items) and is_apart(order, key, distance) {
      has_room(kinds, distance, items.size)
    }
  } by {
    places = as_places(order)
    order_has_room(places, items, key, kinds, distance)
  }
}

// No order is shorter than the counts say.
pub proof fn room_is_needed<T, K: Key>(
  items: [T],
  key: pure fn(T) -> K,
  kinds: [Kind],
  distance: Int,
  length: Int,
) {
  require is_grouping(kinds, items, key), not has_room(kinds, max(distance, 1), length - 1)
  claim needs_length(items, key, distance, length)

  prove every places: List<T?> {
    if is_permutation(items_in(places), items) and is_padded_apart(places, key, distance) {
      places.size >= length
    }
  } by {
    order_has_room(places, items, key, kinds, max(distance, 1))
  }
}

// The commonest kinds' last items are all at or after (count - 1) * distance, in different places.
proof fn order_has_room<T, K: Key>(
  places: [T?],
  items: [T],
  key: pure fn(T) -> K,
  kinds: [Kind],
  distance: Int,
) {
  require is_grouping(kinds, items, key), distance >= 1
  require is_permutation(items_in(places), items), is_padded_apart(places, key, distance)
  claim has_room(kinds, distance, places.size)

  most = peak_of(kinds).count
  if most > 0 {
    lasts = range_list(0, kinds.size).map(number => last_of_kind(places, items, key, kinds, number))
    prove every number, kind in kinds {
      (kind.size - 1) * distance <= lasts[number] < places.size
    } by {
      wanted = key_of(kind, items, key)
      last_is_late(places, key, wanted, distance)
    }

    few_fit(kinds, kind => kind.size == most, lasts, (most - 1) * distance, places.size)
  }
}

spec fn last_of_kind<T, K: Key>(
  places: [T?],
  items: [T],
  key: pure fn(T) -> K,
  kinds: [Kind],
  number: Int,
) -> Int {
  kind = kinds.get(number) else return -1
  first = kind.first() else return -1
  item = items.get(first) else return -1
  last_place(places, key, key(item))
}

// The position of the last item with this key, or -1.
spec fn last_place<T, K: Key>(places: [T?], key: pure fn(T) -> K, wanted: K) -> Int {
  claim -1 <= result < places.size
  claim if result >= 0 { places[result] is some(item) and key(item) == wanted }

  last = places.last() else return -1
  if last is some(item) and key(item) == wanted { return places.size - 1 }
  last_place(places[..places.size - 1], key, wanted)
}

proof fn last_is_late<T, K: Key>(places: [T?], key: pure fn(T) -> K, wanted: K, distance: Int) {
  spec count = with_key(items_in(places), key, wanted).size

  require distance >= 1, is_padded_apart(places, key, distance)

  claim if count > 0 { last_place(places, key, wanted) >= (count - 1) * distance }

  if places.size > 0 {
    last_is_late(places[..places.size - 1], key, wanted, distance)
  }
}

spec fn as_places<T>(order: [T]) -> [T?] {
  claim result.size == order.size and identical(items_in(result), order)
  claim every at, item in order { identical(result[at], some(item)) }

  last = order.last() else return []
  as_places(order[..order.size - 1]) + [some(last)]
}

// Every list meets a distance of 1.
pub proof fn room_at_one(kinds: [Kind]) { claim has_room(kinds, 1, total(kinds)) }

// If the kinds of one count fit, so do the rarer ones.
proof fn rarer_kinds_fit(kinds: [Kind], count: Int, distance: Int, length: Int) {
  require total(kinds) <= length
  claim every rarer in 0..count {
    if is_crowded(kinds, rarer, distance, length) { is_crowded(kinds, count, distance, length) }
  } by {
    common_kinds_add_up(kinds, rarer)
  }
}

proof fn common_kinds_add_up(kinds: [Kind], count: Int) {
  claim count * count_as_common(kinds, count) <= total(kinds)

  if kinds.size > 0 { common_kinds_add_up(kinds[..kinds.size - 1], count) }
}
