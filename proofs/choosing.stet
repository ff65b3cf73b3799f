part of holding

// The proof that arranging the chosen items, and holding the rest, keeps the rules for all of them.

// The items whose flag has this value.
pub spec fn marked<T>(items: [T], flags: [Bool], value: Bool) -> [T] {
  last = items.last() else return []
  before = marked(items[..items.size - 1], flags, value)
  if flags.get(items.size - 1) == value { before + [last] } else { before }
}

// Of each key, the earliest items are chosen, and as many as `order` has.
spec fn chooses_like<T, K: Key>(
  chosen: [Bool],
  items: [T],
  key: pure fn(T) -> K,
  order: [T],
) -> Bool {
  chosen.size >= items.size and every index, item in items {
    chosen[index] == (rank_of(items, key, index) < with_key(order, key, key(item)).size)
  }
}

spec fn has_same_counts<T, K: Key>(a: [T], b: [T], key: pure fn(T) -> K) -> Bool {
  every wanted: K {
    with_key(a, key, wanted).size == with_key(b, key, wanted).size
  }
}

// The chosen items are the earliest of their keys, and fit. No order is longer, and one that's as
// long has as many of each key.
pub spec fn is_best_choice<T, K: Key>(
  chosen: [Bool],
  played_keys: [K?],
  items: [T],
  key: pure fn(T) -> K,
  distance: Int,
) -> Bool {
  require distance >= 1

  placed = marked(items, chosen, true)
  chooses_like(chosen, items, key, placed)
    and all_fit(played_keys, placed, key, distance)
    and every other: List<T> {
      if is_partial_order(played_keys, other, items, key, distance) {
        other.size < placed.size
          or (other.size == placed.size and has_same_counts(other, placed, key))
      }
    }
}

spec fn are_disjoint(kinds: [Kind]) -> Bool {
  every a, kind in kinds {
    every b, other in kinds {
      every i, index in kind {
        every j, same in other {
          if index == same { a == b and i == j }
        }
      }
    }
  }
}

proof fn kinds_are_ranked<T, K: Key>(items: [T], key: pure fn(T) -> K, kinds: [Kind]) {
  require is_grouping(kinds, items, key)
  claim are_disjoint(kinds)

  prove every kind in kinds {
    every rank, index in kind {
      key(items[index]) == key_of(kind, items, key) and rank_of(items, key, index) == rank
    }
  } by {
    indexes_are_ranked(items, key, key_of(kind, items, key))
  }
}

// Choosing a key's first `count` items cuts its list in two there.
proof fn marks_cut_key<T, K: Key>(
  chosen: [Bool],
  items: [T],
  key: pure fn(T) -> K,
  wanted: K,
  count: Int,
) {
  spec own = with_key(items, key, wanted)

  require count >= 0,
    chosen.size >= items.size,
    every index, item in items {
      if key(item) == wanted { chosen[index] == (rank_of(items, key, index) < count) }
    }

  decreases items.size

  claim identical(with_key(marked(items, chosen, true), key, wanted), own[..min(count, own.size)])
  claim identical(with_key(marked(items, chosen, false), key, wanted), own[min(count, own.size)..])

  if items.size > 0 {
    marks_cut_key(chosen, items[..items.size - 1], key, wanted, count)
  }
}

proof fn choice_is_best<T, K: Key>(
  chosen: [Bool],
  supplies: [Supply],
  played_keys: [K?],
  items: [T],
  key: pure fn(T) -> K,
  kinds: [Kind],
  distance: Int,
  length: Int,
) {
  require distance >= 1, length >= 0, is_grouping(kinds, items, key), chosen.size == items.size
  require are_supplies(supplies, played_keys, items, key, kinds, distance)
  require is_fillable(supplies, distance, length), not is_fillable(supplies, distance, length + 1)
  require every number, kind in kinds {
    every rank, index in kind {
      chosen[index]
        == (rank < min(supplies[number].count, room_for(supplies[number].wait, distance, length)))
    }
  }

  claim is_best_choice(chosen, played_keys, items, key, distance)

  placed = marked(items, chosen, true)
  prove every index, item in items {
    chosen[index]
      == (rank_of(items, key, index) < quota(played_keys, items, key, distance, length, key(item)))
  } by {
    index_is_listed(items, key, index)
    kind_is_found(kinds, items, key, key(item))
    prove kinds[kind_with(kinds, items, key, key(item))][rank_of(items, key, index)] == index
  }

  prove every wanted: K {
    with_key(placed, key, wanted).size == quota(played_keys, items, key, distance, length, wanted)
  } by {
    marks_cut_key(
      chosen,
      items,
      key,
      wanted,
      quota(played_keys, items, key, distance, length, wanted),
    )
  }

  longest_is_full(supplies, distance, length)
  quotas_fit(placed, supplies, played_keys, items, key, kinds, distance, length)
  prove every other: List<T> {
    if is_partial_order(played_keys, other, items, key, distance) {
      other.size < length or (other.size == length and has_same_counts(other, placed, key))
    }
  } by {
    if other.size > length {
      opening_is_order(played_keys, other, items, key, distance, length + 1)
      order_is_what_fits(other[..length + 1], supplies, played_keys, items, key, kinds, distance)
    } else {
      order_is_what_fits(other, supplies, played_keys, items, key, kinds, distance)
    }
  }
}

proof fn unmarked_are_left<T, K: Key>(
  chosen: [Bool],
  items: [T],
  key: pure fn(T) -> K,
  order: [T],
) {
  require chooses_like(chosen, items, key, order)
  decreases items.size
  claim identical(marked(items, chosen, false), left_over(items, key, order))

  if items.size > 0 {
    unmarked_are_left(chosen, items[..items.size - 1], key, order)
  }
}

pub proof fn best_choice_keeps_rules<T, K: Key>(
  order: [T],
  chosen: [Bool],
  played_keys: [K?],
  items: [T],
  key: pure fn(T) -> K,
  distance: Int,
) {
  spec placed = marked(items, chosen, true)
  spec held = marked(items, chosen, false)

  require is_best_choice(chosen, played_keys, items, key, as_positive(distance)),
    order.size == placed.size
  require keeps_items(order, placed, key)
  require is_earliest_after(played_keys, as_places(order), placed, key, distance)

  claim keeps_items(order + held, items, key) and identical(held, left_over(items, key, order))
  claim is_most_placed(played_keys, order.size, items, key, distance)
  claim is_earliest_partial(played_keys, order, items, key, distance)

  unmarked_are_left(chosen, items, key, order)
  prove every wanted: K {
    identical(with_key(order + held, key, wanted), with_key(items, key, wanted))
  } by {
    marks_cut_key(chosen, items, key, wanted, with_key(placed, key, wanted).size)
  }

  prove every other: List<T> {
    every at in 0..order.size {
      if other.size == order.size
          and is_partial_order(played_keys, other, items, key, distance)
          and has_first_items(other, items, key)
          and identical(other[..at], order[..at]) {
        source_of(as_places(order), at, items, key) <= source_of(as_places(other), at, items, key)
      }
    }
  } by {
    first_items_are_chosen(other, chosen, items, key)
    earliest_of_chosen(order, other, played_keys, placed, key, distance, at)
    source_keeps_its_rank(order, chosen, items, key, at)
    source_keeps_its_rank(other, chosen, items, key, at)
    marks_add_up(
      items,
      chosen,
      source_of(as_places(other), at, items, key),
      source_of(as_places(order), at, items, key),
    )
  }
}

proof fn first_items_are_chosen<T, K: Key>(
  other: [T],
  chosen: [Bool],
  items: [T],
  key: pure fn(T) -> K,
) {
  spec placed = marked(items, chosen, true)

  require chooses_like(chosen, items, key, placed), has_same_counts(other, placed, key)
  require has_first_items(other, items, key)

  claim keeps_items(other, placed, key)

  prove every wanted: K {
    identical(with_key(other, key, wanted), with_key(placed, key, wanted))
  } by {
    marks_cut_key(chosen, items, key, wanted, with_key(placed, key, wanted).size)
  }
}

proof fn earliest_of_chosen<T, K: Key>(
  order: [T],
  other: [T],
  played_keys: [K?],
  placed: [T],
  key: pure fn(T) -> K,
  distance: Int,
  at: Int,
) {
  require is_earliest_after(played_keys, as_places(order), placed, key, distance)
  require 0 <= at < order.size, other.size == order.size, other.size <= 1 << 48
  require keeps_items(other, placed, key), is_apart(other, key, distance)
  require is_clear_of(played_keys, as_places(other), key, distance),
    identical(other[..at], order[..at])
  claim source_of(as_places(order), at, placed, key) <= source_of(as_places(other), at, placed, key)

  prove is_solution_after(played_keys, as_places(other), placed, key, distance)
  prove identical(as_places(other)[..at], as_places(order)[..at])
}

// An item's index among the chosen is how many are chosen before it.
proof fn source_keeps_its_rank<T, K: Key>(
  order: [T],
  chosen: [Bool],
  items: [T],
  key: pure fn(T) -> K,
  at: Int,
) {
  spec placed = marked(items, chosen, true)

  require chooses_like(chosen, items, key, placed), keeps_items(order, placed, key)
  require 0 <= at < order.size

  spec source = source_of(as_places(order), at, items, key)

  claim 0 <= source < items.size
    and chosen[source]
    and source_of(as_places(order), at, placed, key) == marked(items[..source], chosen, true).size

  wanted = key(order[at])
  rank = rank_of(order, key, at)
  prove identical(as_places(order)[..at], as_places(order[..at]))
  index_is_listed(order, key, at)
  marks_cut_key(chosen, items, key, wanted, with_key(placed, key, wanted).size)
  marks_keep_indexes(chosen, items, key, wanted, with_key(placed, key, wanted).size, rank)
}

proof fn marks_keep_indexes<T, K: Key>(
  chosen: [Bool],
  items: [T],
  key: pure fn(T) -> K,
  wanted: K,
  count: Int,
  rank: Int,
) {
  require 0 <= rank < count, rank < with_key(items, key, wanted).size
  require chosen.size >= items.size,
    every index, item in items {
      if key(item) == wanted { chosen[index] == (rank_of(items, key, index) < count) }
    }

  decreases items.size

  spec source = indexes_of(items, key, wanted)[rank]

  claim chosen[source]
  claim indexes_of(marked(items, chosen, true), key, wanted).get(rank)
    == marked(items[..source], chosen, true).size

  before = items[..items.size - 1]
  marks_cut_key(chosen, before, key, wanted, count)
  if rank < with_key(before, key, wanted).size {
    marks_keep_indexes(chosen, before, key, wanted, count, rank)
  }
}

proof fn marks_add_up<T>(items: [T], chosen: [Bool], earlier: Int, later: Int) {
  require 0 <= earlier < items.size, 0 <= later <= items.size, chosen.get(earlier) == true
  decreases later
  claim if earlier < later {
    marked(items[..earlier], chosen, true).size < marked(items[..later], chosen, true).size
  }

  if earlier < later { marks_add_up(items, chosen, earlier, later - 1) }
}
