part of counting

// The counts never rule out a distance that some order meets.
pub proof fn possible_has_room<T, K: Key>(
  items: [T],
  key: pure fn(T) -> K,
  kinds: [Kind],
  distance: Int,
) {
  require is_grouping(kinds, items, key), distance >= 1
  claim if is_possible(items, key, distance) { has_room(kinds, distance, items.size) }

  prove every order: List<T> {
    if is_permutation(order, items) and is_apart(order, key, distance) {
      has_room(kinds, distance, items.size)
    }
  } by {
    places = as_places(order)
    order_has_room(places, items, key, kinds, distance)
  }
}

pub proof fn order_has_room<T, K: Key>(
  places: [T?],
  items: [T],
  key: pure fn(T) -> K,
  kinds: [Kind],
  distance: Int,
) {
  require is_grouping(kinds, items, key), distance >= 1
  require is_permutation(items_in(places), items), is_padded_apart(places, key, distance)
  claim has_room(kinds, distance, places.size)

  most = peak_of(kinds).count
  if most > 0 {
    sizes = kinds.map(kind => Int(kind.size))
    last_items_need_room(places, items, key, kinds, sizes, most, distance)
  }
}

// If some kinds have `count` items each in `places`, their last items are all at or after
// (count - 1) * distance, in different places. `counts` says which kinds those are.
pub proof fn last_items_need_room<T, K: Key>(
  places: [T?],
  items: [T],
  key: pure fn(T) -> K,
  kinds: [Kind],
  counts: [Int],
  count: Int,
  distance: Int,
) {
  require is_grouping(kinds, items, key), distance >= 1, count >= 1, counts.size == kinds.size
  require is_padded_apart(places, key, distance), any each in counts { each >= count }
  require every number, kind in kinds {
    if counts[number] >= count {
      with_key(items_in(places), key, key_of(kind, items, key)).size >= count
    }
  }

  claim (count - 1) * distance + counts.count(each => each >= count) <= places.size

  lasts = range_list(0, kinds.size).map(number => last_of_kind(places, items, key, kinds, number))
  prove every number, kind in kinds {
    if counts[number] >= count { (count - 1) * distance <= lasts[number] < places.size }
  } by {
    wanted = key_of(kind, items, key)
    last_is_late(places, key, wanted, distance)
  }

  few_fit(counts, each => each >= count, lasts, (count - 1) * distance, places.size)
}

spec fn last_of_kind<T, K: Key>(
  places: [T?],
  items: [T],
  key: pure fn(T) -> K,
  kinds: [Kind],
  number: Int,
) -> Int {
  kind = kinds.get(number) else return -1
  first = kind.first() else return -1
  item = items.get(first) else return -1
  last_place(places, key, key(item))
}

// The position of the last item with this key, or -1.
pub spec fn last_place<T, K: Key>(places: [T?], key: pure fn(T) -> K, wanted: K) -> Int {
  claim -1 <= result < places.size
  claim if result >= 0 { places[result] is some(item) and key(item) == wanted }

  last = places.last() else return -1
  if last is some(item) and key(item) == wanted { return places.size - 1 }
  last_place(places[..places.size - 1], key, wanted)
}

pub proof fn last_is_late<T, K: Key>(places: [T?], key: pure fn(T) -> K, wanted: K, distance: Int) {
  spec count = with_key(items_in(places), key, wanted).size

  require distance >= 1, is_padded_apart(places, key, distance)

  claim if count > 0 { last_place(places, key, wanted) >= (count - 1) * distance }

  if places.size > 0 {
    last_is_late(places[..places.size - 1], key, wanted, distance)
  }
}

// Every list meets a distance of 1.
pub proof fn room_at_one(kinds: [Kind]) { claim has_room(kinds, 1, total(kinds)) }

// If the kinds of one count fit, so do the rarer ones.
proof fn rarer_kinds_fit(kinds: [Kind], count: Int, distance: Int, length: Int) {
  require total(kinds) <= length
  claim every rarer in 0..count {
    if is_crowded(kinds, rarer, distance, length) { is_crowded(kinds, count, distance, length) }
  } by {
    common_kinds_add_up(kinds, rarer)
  }
}

pub proof fn common_kinds_add_up(kinds: [Kind], count: Int) {
  claim count * count_as_common(kinds, count) <= total(kinds)

  if kinds.size > 0 { common_kinds_add_up(kinds[..kinds.size - 1], count) }
}

// The counts tell exactly which keys can't fit.
pub proof fn crowded_has_no_room<T, K: Key>(
  items: [T],
  key: pure fn(T) -> K,
  kinds: [Kind],
  distance: Int,
) {
  require is_grouping(kinds, items, key), distance >= 1, items.size <= 1 << 48
  claim every kind in kinds {
    is_crowded(kinds, kind.size, distance, items.size)
      != has_room_for(items, key, distance, kind.size)
  } by {
    if is_crowded(kinds, kind.size, distance, items.size) {
      no_places_suffice(items, key, kinds, distance, kind.size)
    } else {
      rounds_suffice(items, key, kinds, distance, kind.size)
    }
  }
}

proof fn no_places_suffice<T, K: Key>(
  items: [T],
  key: pure fn(T) -> K,
  kinds: [Kind],
  distance: Int,
  count: Int,
) {
  require is_grouping(kinds, items, key), distance >= 1, any kind in kinds { kind.size == count }
  require is_crowded(kinds, count, distance, items.size)
  claim not has_room_for(items, key, distance, count)

  sizes = kinds.map(kind => Int(kind.size))
  prove every places: List<T?> {
    if holds_apart(places, items, key, distance, count) { places.size > items.size }
  } by {
    last_items_need_room(places, items, key, kinds, sizes, count, distance)
  }
}

// The keys fit if they take turns, with enough blanks between the rounds.
proof fn rounds_suffice<T, K: Key>(
  items: [T],
  key: pure fn(T) -> K,
  kinds: [Kind],
  distance: Int,
  count: Int,
) {
  require is_grouping(kinds, items, key), distance >= 1, count >= 1, items.size <= 1 << 48
  require not is_crowded(kinds, count, distance, items.size)
  claim has_room_for(items, key, distance, count)

  round = one_of_each(items, kinds, count)
  prove has_different_keys(round, key) by {
    each_is_different(items, key, kinds, count, kinds.size)
  }

  width = max(distance, round.size)
  places = rounds_of(round, width, count)
  rounds_are_apart(round, key, width, count)
  common_kinds_add_up(kinds, count)
  prove holds_apart(places, items, key, distance, count)
}

// The first item of each kind that has at least `count`.
spec fn one_of_each<T>(items: [T], kinds: [Kind], count: Int) -> [T] {
  require are_in(kinds, items.size)
  claim result.size == count_as_common(kinds, count)
  claim every kind in kinds {
    if kind.size >= count {
      any item in result { identical(item, items[kind[0]]) }
    }
  }

  claim every item in result {
    any kind in kinds { identical(item, items[kind[0]]) }
  }

  last = kinds.last() else return []
  before = one_of_each(items, kinds[..kinds.size - 1], count)
  if last.size >= count { before + [items[last[0]]] } else { before }
}

spec fn has_different_keys<T, K: Key>(round: [T], key: pure fn(T) -> K) -> Bool {
  every a in 0..round.size {
    every b in 0..a { key(round[a]) != key(round[b]) }
  }
}

proof fn each_is_different<T, K: Key>(
  items: [T],
  key: pure fn(T) -> K,
  kinds: [Kind],
  count: Int,
  end: Int,
) {
  require is_grouping(kinds, items, key), 0 <= end <= kinds.size
  decreases end
  claim has_different_keys(one_of_each(items, kinds[..end], count), key)

  if end > 0 { each_is_different(items, key, kinds, count, end - 1) }
}

spec fn blanks<T>(size: Int) -> [T?] {
  claim result.size == max(size, 0) and every place in result { place is none }

  if size <= 0 { [] } else { blanks<T>(size - 1) + [none] }
}

// `count` copies of a round, which start `width` apart.
spec fn rounds_of<T>(round: [T], width: Int, count: Int) -> [T?] {
  require count >= 1, width >= round.size
  decreases count
  claim result.size == (count - 1) * width + round.size

  if count == 1 { return as_places(round) }
  rounds_of(round, width, count - 1) + blanks<T>(width - round.size) + as_places(round)
}

proof fn rounds_are_apart<T, K: Key>(round: [T], key: pure fn(T) -> K, width: Int, count: Int) {
  spec places = rounds_of(round, width, count)

  require count >= 1, width >= round.size, has_different_keys(round, key)
  decreases count

  claim is_padded_apart(places, key, width)
  claim every at, place in places {
    every slot, member in round {
      if place is some(item) and key(item) == key(member) { at <= places.size - round.size + slot }
    }
  }

  claim every member in round { with_key(items_in(places), key, key(member)).size >= count }

  if count > 1 {
    rounds_are_apart(round, key, width, count - 1)
    before = rounds_of(round, width, count - 1)
    gap = blanks<T>(width - round.size)
    items_in_joined(before + gap, as_places(round))
  }
}
