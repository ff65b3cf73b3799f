// The words in which the package's claims are stated. They speak only of the caller's items and
// keys, and call none of the package's code.

pub spec fn with_key<T, K: Key>(items: [T], key: pure fn(T) -> K, wanted: K) -> [T] {
  items.filter(item => key(item) == wanted)
}

// `order` has exactly these items, and those that share a key are still in order.
pub spec fn keeps_items<T, K: Key>(order: [T], items: [T], key: pure fn(T) -> K) -> Bool {
  every wanted: K {
    identical(with_key(order, key, wanted), with_key(items, key, wanted))
  }
}

// The items of a list that may have blanks.
pub spec fn items_in<T>(places: [T?]) -> [T] {
  claim result.size <= places.size

  last = places.last() else return []
  before = items_in(places[..places.size - 1])
  if last is some(item) { before + [item] } else { before }
}

// Any two items that share a key are at least `distance` apart.
pub spec fn is_apart<T, K: Key>(order: [T], key: pure fn(T) -> K, distance: Int) -> Bool {
  every later in 0..order.size {
    every earlier in 0..later {
      if key(order[earlier]) == key(order[later]) { later - earlier >= distance }
    }
  }
}

// The same for a list that may have blanks.
pub spec fn is_padded_apart<T, K: Key>(places: [T?], key: pure fn(T) -> K, distance: Int) -> Bool {
  every later in 0..places.size {
    every earlier in 0..later {
      if places[earlier] is some(a) and places[later] is some(b) and key(a) == key(b) {
        later - earlier >= distance
      }
    }
  }
}

// Some order of the items meets the distance, even if it changes the order within a key.
pub spec fn is_possible<T, K: Key>(items: [T], key: pure fn(T) -> K, distance: Int) -> Bool {
  any order: List<T> {
    is_permutation(order, items) and is_apart(order, key, distance)
  }
}

// No way of ordering and padding the items meets the distance in fewer places than `length`.
pub spec fn needs_length<T, K: Key>(
  items: [T],
  key: pure fn(T) -> K,
  distance: Int,
  length: Int,
) -> Bool {
  every places: List<T?> {
    if is_permutation(items_in(places), items) and is_padded_apart(places, key, distance) {
      places.size >= length
    }
  }
}

// Wherever the order is cut, the part before the cut is less than one item off each key's share.
pub spec fn is_even<T, K: Key>(order: [T], key: pure fn(T) -> K) -> Bool {
  every wanted: K {
    every cut in 1..=order.size {
      is_fair_share(
        with_key(order[..cut], key, wanted).size,
        cut,
        with_key(order, key, wanted).size,
        order.size,
      )
    }
  }
}

// `so_far` is `count * cut / length`, rounded up or down.
pub spec fn is_fair_share(so_far: Int, cut: Int, count: Int, length: Int) -> Bool {
  (so_far - 1) * length < count * cut < (so_far + 1) * length
}
