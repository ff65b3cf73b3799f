part of kinds

// Dealing out a plan gives each turn an item with its kind's key, and keeps the items.
pub proof fn dealing_keeps_items<T, K: Key>(
  places: [T?],
  items: [T],
  key: pure fn(T) -> K,
  kinds: [Kind],
  turns: [Size?],
) {
  require is_grouping(kinds, items, key),
    is_plan(turns, kinds),
    is_dealt(places, items, kinds, turns)
  claim every at in 0..turns.size { follows_turn(places[at], items, key, kinds, turns[at]) }

  claim keeps_items(items_in(places), items, key)

  prove every wanted: K {
    identical(with_key(items_in(places), key, wanted), with_key(items, key, wanted))
  } by {
    if kinds.find_where(
      kind => kind.size > 0 and kind[0] < items.size and key(items[kind[0]]) == wanted
    ) is some(number) {
      dealt_so_far(places, items, key, kinds, turns, number, turns.size)
    } else {
      none_dealt(places, items, key, kinds, turns, wanted, turns.size)
      filter_none(items, item => key(item) == wanted)
    }
  }
}

pub spec fn follows_turn<T, K: Key>(
  place: T?,
  items: [T],
  key: pure fn(T) -> K,
  kinds: [Kind],
  turn: Size?,
) -> Bool {
  require are_in(kinds, items.size)

  number = turn else return place is none
  number < kinds.size and place is some(item) and key(item) == key_of(kinds[number], items, key)
}

proof fn place_follows_turn<T, K: Key>(
  places: [T?],
  items: [T],
  key: pure fn(T) -> K,
  kinds: [Kind],
  turns: [Size?],
  at: Int,
) {
  require is_grouping(kinds, items, key),
    is_plan(turns, kinds),
    is_dealt(places, items, kinds, turns)
  require 0 <= at < turns.size
  claim follows_turn(places[at], items, key, kinds, turns[at])
  claim if turns[at] is some(number) {
    identical(
      places[at],
      with_key(items, key, key_of(kinds[number], items, key)).get(turns_of(turns[..at], number)),
    )
  }
}

pub proof fn dealt_so_far<T, K: Key>(
  places: [T?],
  items: [T],
  key: pure fn(T) -> K,
  kinds: [Kind],
  turns: [Size?],
  number: Int,
  end: Int,
) {
  require is_grouping(kinds, items, key),
    is_plan(turns, kinds),
    is_dealt(places, items, kinds, turns)
  require 0 <= number < kinds.size, 0 <= end <= turns.size
  decreases end

  spec wanted = key_of(kinds[number], items, key)

  claim turns_of(turns[..end], number) <= with_key(items, key, wanted).size
  claim identical(
    with_key(items_in(places[..end]), key, wanted),
    with_key(items, key, wanted)[..turns_of(turns[..end], number)],
  )

  if end > 0 {
    dealt_so_far(places, items, key, kinds, turns, number, end - 1)
    place_follows_turn(places, items, key, kinds, turns, end - 1)
  }
}

pub proof fn none_dealt<T, K: Key>(
  places: [T?],
  items: [T],
  key: pure fn(T) -> K,
  kinds: [Kind],
  turns: [Size?],
  wanted: K,
  end: Int,
) {
  require is_grouping(kinds, items, key),
    is_plan(turns, kinds),
    is_dealt(places, items, kinds, turns)
  require every kind in kinds { key_of(kind, items, key) != wanted }, 0 <= end <= turns.size
  decreases end
  claim with_key(items_in(places[..end]), key, wanted).size == 0

  if end > 0 {
    none_dealt(places, items, key, kinds, turns, wanted, end - 1)
  }
}

// The number of the kind that has this key, or -1.
pub spec fn kind_with<T, K: Key>(
  kinds: [Kind],
  items: [T],
  key: pure fn(T) -> K,
  wanted: K,
) -> Int {
  kinds.find_where(kind => kind.size > 0 and kind[0] < items.size and key(items[kind[0]]) == wanted)
    else -1
}

pub proof fn kind_is_found<T, K: Key>(kinds: [Kind], items: [T], key: pure fn(T) -> K, wanted: K) {
  require is_grouping(kinds, items, key), with_key(items, key, wanted).size > 0

  spec number = kind_with(kinds, items, key, wanted)

  claim 0 <= number < kinds.size and key_of(kinds[number], items, key) == wanted

  prove indexes_of(items, key, wanted).first() is some(index) and key(items[index]) == wanted
}
