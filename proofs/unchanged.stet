// Only one solution of each length is the earliest. If the items already meet the distance, it's
// the items themselves.

import ../rules {
  as_places, indexes_of, is_apart, is_earliest, is_solution, items_in, source_of, with_key,
}
import ./list_facts { indexes_are_ranked, items_in_joined, later_has_more_before }

pub proof fn good_order_stays<T, K: Key>(
  places: [T?],
  items: [T],
  key: pure fn(T) -> K,
  distance: Int,
) {
  spec is_first = places.size == items.size and is_earliest(places, items, key, distance)

  require is_solution(places, items, key, distance), places.size <= 1 << 48

  claim if is_first and is_apart(items, key, distance) { identical(places, as_places(items)) }

  if is_first and is_apart(items, key, distance) {
    given_order_is_earliest(items, key, distance)
    earliest_is_unique(places, as_places(items), items, key, distance)
  }
}

pub proof fn earliest_is_unique<T, K: Key>(
  a: [T?],
  b: [T?],
  items: [T],
  key: pure fn(T) -> K,
  distance: Int,
) {
  require is_solution(a, items, key, distance), is_earliest(a, items, key, distance)
  require is_solution(b, items, key, distance), is_earliest(b, items, key, distance)
  require a.size == b.size, a.size <= 1 << 48
  claim identical(a, b)

  agree_up_to(a, b, items, key, distance, a.size)
}

proof fn agree_up_to<T, K: Key>(
  a: [T?],
  b: [T?],
  items: [T],
  key: pure fn(T) -> K,
  distance: Int,
  end: Int,
) {
  require is_solution(a, items, key, distance), is_earliest(a, items, key, distance)
  require is_solution(b, items, key, distance), is_earliest(b, items, key, distance)
  require a.size == b.size, 0 <= end <= a.size <= 1 << 48
  decreases end
  claim identical(a[..end], b[..end])

  if end > 0 {
    agree_up_to(a, b, items, key, distance, end - 1)

    // Both are the earliest, so their next items have the same source.
    source_is_true(a, items, key, distance, end - 1)
    source_is_true(b, items, key, distance, end - 1)
  }
}

// A place holds the item that's at its source, and as many of its key come before each.
proof fn source_is_true<T, K: Key>(
  places: [T?],
  items: [T],
  key: pure fn(T) -> K,
  distance: Int,
  at: Int,
) {
  require is_solution(places, items, key, distance), 0 <= at < places.size

  spec source = source_of(places, at, items, key)

  claim if places[at] is some(item) {
    0 <= source < items.size
      and identical(items[source], item)
      and with_key(items[..source], key, key(item)).size
        == with_key(items_in(places[..at]), key, key(item)).size
  } else {
    source == items.size
  }

  if places[at] is some(item) {
    items_in_joined(places[..at + 1], places[at + 1..])
    seen = with_key(items_in(places[..at]), key, key(item))
    prove identical(
      with_key(items_in(places), key, key(item)),
      seen + [item] + with_key(items_in(places[at + 1..]), key, key(item)),
    )
    indexes_are_ranked(items, key, key(item))
  }
}

proof fn given_order_is_earliest<T, K: Key>(items: [T], key: pure fn(T) -> K, distance: Int) {
  spec places = as_places(items)

  require is_apart(items, key, distance)

  claim is_solution(places, items, key, distance) and is_earliest(places, items, key, distance)

  prove every other: List<T?> {
    every at in 0..places.size {
      if other.size == places.size
          and is_solution(other, items, key, distance)
          and identical(other[..at], places[..at]) {
        source_of(places, at, items, key) <= source_of(other, at, items, key)
      }
    }
  } by {
    prove identical(places[..at], as_places(items[..at]))
    source_is_true(places, items, key, distance, at)
    later_has_more_before(items, key, at, source_of(places, at, items, key))
    later_has_more_before(items, key, source_of(other, at, items, key), at)
  }
}
