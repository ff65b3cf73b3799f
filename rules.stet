// The words in which the package's claims are stated. They speak only of what a caller passes in
// and gets back, and call none of the package's code, except to see whether a played place is a
// blank.

import ./apart { Batch, KeyCount, RecentKey, Refusal, TooCommon }
import ./place { Place }

pub spec fn with_key<T, K: Key>(items: [T], key: pure fn(T) -> K, wanted: K) -> [T] {
  items.filter(item => key(item) == wanted)
}

// Where the items with this key are, in rising order.
pub spec fn indexes_of<T, K: Key>(items: [T], key: pure fn(T) -> K, wanted: K) -> [Int] {
  claim result.size == with_key(items, key, wanted).size
  claim every at, index in result {
    0 <= index < items.size and identical(items[index], with_key(items, key, wanted)[at])
  }

  last = items.last() else return []
  before = indexes_of(items[..items.size - 1], key, wanted)
  if key(last) == wanted { before + [items.size - 1] } else { before }
}

// Both keys are there, and `a` is met first.
pub spec fn appears_first<T, K: Key>(items: [T], key: pure fn(T) -> K, a: K, b: K) -> Bool {
  indexes_of(items, key, a).first() is some(first_a)
    and indexes_of(items, key, b).first() is some(first_b)
    and first_a < first_b
}

// `order` has exactly these items, and those that share a key are still in order.
pub spec fn keeps_items<T, K: Key>(order: [T], items: [T], key: pure fn(T) -> K) -> Bool {
  every wanted: K {
    identical(with_key(order, key, wanted), with_key(items, key, wanted))
  }
}

// The two lists have the same key in each position.
pub spec fn has_same_keys<T, K: Key>(a: [T], b: [T], key: pure fn(T) -> K) -> Bool {
  a.size == b.size and every at in 0..a.size { key(a[at]) == key(b[at]) }
}

// The items of a list that may have blanks.
pub spec fn items_in<T>(places: [T?]) -> [T] {
  claim result.size <= places.size

  last = places.last() else return []
  before = items_in(places[..places.size - 1])
  if last is some(item) { before + [item] } else { before }
}

// A list with no blanks.
pub spec fn as_places<T>(order: [T]) -> [T?] {
  claim result.size == order.size and identical(items_in(result), order)
  claim every at, item in order { identical(result[at], some(item)) }

  last = order.last() else return []
  as_places(order[..order.size - 1]) + [some(last)]
}

// Any two items that share a key are at least `distance` apart.
pub spec fn is_apart<T, K: Key>(order: [T], key: pure fn(T) -> K, distance: Int) -> Bool {
  every later in 0..order.size {
    every earlier in 0..later {
      if key(order[earlier]) == key(order[later]) { later - earlier >= distance }
    }
  }
}

// The same for a list that may have blanks.
pub spec fn is_padded_apart<T, K: Key>(places: [T?], key: pure fn(T) -> K, distance: Int) -> Bool {
  every later in 0..places.size {
    every earlier in 0..later {
      if places[earlier] is some(a) and places[later] is some(b) and key(a) == key(b) {
        later - earlier >= distance
      }
    }
  }
}

// `places` has exactly these items, in order within each key, and meets the distance.
pub spec fn is_solution<T, K: Key>(
  places: [T?],
  items: [T],
  key: pure fn(T) -> K,
  distance: Int,
) -> Bool {
  keeps_items(items_in(places), items, key) and is_padded_apart(places, key, distance)
}

// Where in `items` the item in this place came from. A blank comes after them all.
pub spec fn source_of<T, K: Key>(places: [T?], at: Int, items: [T], key: pure fn(T) -> K) -> Int {
  require 0 <= at < places.size

  item = places[at] else return items.size
  seen = with_key(items_in(places[..at]), key, key(item)).size
  indexes_of(items, key, key(item)).get(seen) else items.size
}

// No solution of the same length starts in the same way, and then has an earlier item.
pub spec fn is_earliest<T, K: Key>(
  places: [T?],
  items: [T],
  key: pure fn(T) -> K,
  distance: Int,
) -> Bool {
  opaque

  every other: List<T?> {
    every at in 0..places.size {
      if other.size == places.size
          and is_solution(other, items, key, distance)
          and identical(other[..at], places[..at]) {
        source_of(places, at, items, key) <= source_of(other, at, items, key)
      }
    }
  }
}

// Some order of the items meets the distance, even if it changes the order within a key.
pub spec fn is_possible<T, K: Key>(items: [T], key: pure fn(T) -> K, distance: Int) -> Bool {
  any order: List<T> {
    is_permutation(order, items) and is_apart(order, key, distance)
  }
}

// A list as long as `items` has room for `count` items of every key that has that many or more, at
// the distance. If it hasn't, those keys are too common, whatever is done with the other items.
pub spec fn has_room_for<T, K: Key>(
  items: [T],
  key: pure fn(T) -> K,
  distance: Int,
  count: Int,
) -> Bool {
  opaque

  any places: List<T?> {
    places.size <= items.size and holds_apart(places, items, key, distance, count)
  }
}

// `places` meets the distance, and has `count` items of each key that has that many in `items`.
pub spec fn holds_apart<T, K: Key>(
  places: [T?],
  items: [T],
  key: pure fn(T) -> K,
  distance: Int,
  count: Int,
) -> Bool {
  opaque

  is_padded_apart(places, key, distance) and every item in items {
    if with_key(items, key, key(item)).size >= count {
      with_key(items_in(places), key, key(item)).size >= count
    }
  }
}

// There's at least one key, and each has its true count. The commonest come first, and those that
// tie are in the order in which they first appear, so none is there twice.
pub spec fn is_true_tally<T, K: Key + Owned>(
  keys: [KeyCount<K>],
  items: [T],
  key: pure fn(T) -> K,
) -> Bool {
  keys.size > 0
    and every each in keys { each.count == with_key(items, key, each.key).size }
    and every later in 0..keys.size {
      every earlier in 0..later {
        keys[earlier].count > keys[later].count
          or (keys[earlier].count == keys[later].count
            and appears_first(items, key, keys[earlier].key, keys[later].key))
      }
    }
}

// These are all the keys that can't fit, and no others.
pub spec fn are_at_fault<T, K: Key + Owned>(
  keys: [KeyCount<K>],
  items: [T],
  key: pure fn(T) -> K,
  distance: Int,
) -> Bool {
  every each in keys {
    each.count >= 2 and not has_room_for(items, key, distance, each.count)
  }
    and every item in items {
      keys.any(each => each.key == key(item))
        or has_room_for(items, key, distance, with_key(items, key, key(item)).size)
    }
}

// The distance is wider than the widest that works, which is none if they all do.
pub spec fn is_beyond(distance: Int, widest_if_any: Int?) -> Bool {
  widest_if_any is some(widest) and distance > widest
}

// No order meets the distance, and the failure gives both distances and the keys at fault.
pub spec fn is_true_too_common<T, K: Key + Owned>(
  failure: TooCommon<K>,
  items: [T],
  key: pure fn(T) -> K,
  distance: Int,
  widest: Int?,
) -> Bool {
  not is_possible(items, key, distance)
    and failure.distance == distance
    and failure.widest == widest
    and is_true_tally(failure.keys, items, key)
    and are_at_fault(failure.keys, items, key, distance)
}

// No way of ordering and padding the items meets the distance in fewer places than `length`.
pub spec fn needs_length<T, K: Key>(
  items: [T],
  key: pure fn(T) -> K,
  distance: Int,
  length: Int,
) -> Bool {
  every places: List<T?> {
    if is_permutation(items_in(places), items) and is_padded_apart(places, key, distance) {
      places.size >= length
    }
  }
}

// Wherever the order is cut, the part before the cut is less than one item off each key's share.
pub spec fn is_even<T, K: Key>(order: [T], key: pure fn(T) -> K) -> Bool {
  every wanted: K {
    every cut in 1..=order.size {
      is_fair_share(
        with_key(order[..cut], key, wanted).size,
        cut,
        with_key(order, key, wanted).size,
        order.size,
      )
    }
  }
}

// `so_far` is `count * cut / length`, rounded up or down.
pub spec fn is_fair_share(so_far: Int, cut: Int, count: Int, length: Int) -> Bool {
  (so_far - 1) * length < count * cut < (so_far + 1) * length
}

// Somewhere in the order, this many items in a row share a key.
pub spec fn has_run<T, K: Key>(order: [T], key: pure fn(T) -> K, length: Int) -> Bool {
  any start in 0..order.size { is_run(order, key, start, start + length) }
}

pub spec fn is_run<T, K: Key>(order: [T], key: pure fn(T) -> K, from: Int, to: Int) -> Bool {
  0 <= from < to <= order.size and every at in from..to { key(order[at]) == key(order[from]) }
}

// No order of the items has a shorter longest run.
pub spec fn has_shortest_runs<T, K: Key>(order: [T], items: [T], key: pure fn(T) -> K) -> Bool {
  opaque

  every other: List<T> {
    every length in 1..=order.size {
      if is_permutation(other, items) and has_run(order, key, length) {
        has_run(other, key, length)
      }
    }
  }
}

// Keys that are equally common take turns, in the order in which they first appear in `items`.
pub spec fn has_ties_in_order<T, K: Key>(order: [T], items: [T], key: pure fn(T) -> K) -> Bool {
  opaque

  every a: K {
    every b: K {
      if with_key(items, key, a).size == with_key(items, key, b).size
          and appears_first(items, key, a, b) {
        takes_turns(order, key, a, b)
      }
    }
  }
}

// Wherever the order is cut, the part before the cut has as many of `a` as of `b`, or one more.
pub spec fn takes_turns<T, K: Key>(order: [T], key: pure fn(T) -> K, a: K, b: K) -> Bool {
  every cut in 1..=order.size {
    0 <= with_key(order[..cut], key, a).size - with_key(order[..cut], key, b).size <= 1
  }
}

// Moving the order out to this distance, with each place getting the earliest item that can go
// there, would leave it uneven.
pub spec fn is_uneven_at<T, K: Key>(order: [T], key: pure fn(T) -> K, distance: Int) -> Bool {
  opaque

  every wider: List<T> {
    if wider.size == order.size
        and is_solution(as_places(wider), order, key, distance)
        and is_earliest(as_places(wider), order, key, distance) {
      not is_even(wider, key)
    }
  }
}

// The words below are about new items that follow what has played. `played` is the caller's list of
// places, oldest first, and `played_keys` has the key of each, or none for a blank.

pub spec fn keys_in<T, K: Key>(played: [any Place of T], key: pure fn(T) -> K) -> [K?] {
  claim result.size == played.size and every at, place in played {
    result[at] == if place.item() is some(item) { some(key(item)) } else { none }
  }

  last = played.last() else return []
  before = keys_in(played[..played.size - 1], key)
  before + [if last.item() is some(item) { some(key(item)) } else { none }]
}

// Where in `played_keys` this key last was, or -1.
pub spec fn last_played<K: Key>(played_keys: [K?], wanted: K) -> Int {
  claim -1 <= result < played_keys.size
  claim if result >= 0 { played_keys[result] is some(its_key) and its_key == wanted }
  claim every at, place in played_keys {
    if place is some(its_key) and its_key == wanted { at <= result }
  }

  last = played_keys.last() else return -1
  if last is some(its_key) and its_key == wanted { return played_keys.size - 1 }
  last_played(played_keys[..played_keys.size - 1], wanted)
}

// Each new item is at least `distance` from every played one with its key.
pub spec fn is_clear_of<T, K: Key>(
  played_keys: [K?],
  places: [T?],
  key: pure fn(T) -> K,
  distance: Int,
) -> Bool {
  every later in 0..places.size {
    every earlier in 0..played_keys.size {
      if places[later] is some(item)
          and played_keys[earlier] is some(its_key)
          and its_key == key(item) {
        played_keys.size + later - earlier >= distance
      }
    }
  }
}

pub spec fn is_solution_after<T, K: Key>(
  played_keys: [K?],
  places: [T?],
  items: [T],
  key: pure fn(T) -> K,
  distance: Int,
) -> Bool {
  is_solution(places, items, key, distance) and is_clear_of(played_keys, places, key, distance)
}

pub spec fn is_earliest_after<T, K: Key>(
  played_keys: [K?],
  places: [T?],
  items: [T],
  key: pure fn(T) -> K,
  distance: Int,
) -> Bool {
  opaque

  every other: List<T?> {
    every at in 0..places.size {
      if other.size == places.size
          and is_solution_after(played_keys, other, items, key, distance)
          and identical(other[..at], places[..at]) {
        source_of(places, at, items, key) <= source_of(other, at, items, key)
      }
    }
  }
}

pub spec fn needs_length_after<T, K: Key>(
  played_keys: [K?],
  items: [T],
  key: pure fn(T) -> K,
  distance: Int,
  length: Int,
) -> Bool {
  every places: List<T?> {
    if is_permutation(items_in(places), items)
        and is_padded_apart(places, key, distance)
        and is_clear_of(played_keys, places, key, distance) {
      places.size >= length
    }
  }
}

// The key still has to wait, and after that its last new item would be past the last new place.
pub spec fn is_too_recent<T, K: Key>(
  played_keys: [K?],
  items: [T],
  key: pure fn(T) -> K,
  distance: Int,
  wanted: K,
) -> Bool {
  count = with_key(items, key, wanted).size
  wait = wait_for(played_keys, wanted, distance)
  count > 0 and wait > 0 and wait + (count - 1) * distance >= items.size
}

// How many new places have to go by before one can have this key.
pub spec fn wait_for<K: Key>(played_keys: [K?], wanted: K, distance: Int) -> Int {
  at = last_played(played_keys, wanted)
  if at < 0 { 0 } else { max(distance - (played_keys.size - at), 0) }
}

// If there are any keys, they're those that the items alone are refused for.
pub spec fn are_too_common<T, K: Key + Owned>(
  keys: [KeyCount<K>],
  items: [T],
  key: pure fn(T) -> K,
  distance: Int,
) -> Bool {
  opaque

  keys.size == 0 or (is_true_tally(keys, items, key) and are_at_fault(keys, items, key, distance))
}

// These are all the keys that are too recent and no others, with true numbers, most recent first.
pub spec fn are_too_recent<T, K: Key + Owned>(
  keys: [RecentKey<K>],
  played_keys: [K?],
  items: [T],
  key: pure fn(T) -> K,
  distance: Int,
) -> Bool {
  opaque

  every each in keys {
    is_too_recent(played_keys, items, key, distance, each.key)
      and each.count == with_key(items, key, each.key).size
      and each.back == played_keys.size - last_played(played_keys, each.key)
  }
    and every later in 0..keys.size {
      every earlier in 0..later { keys[earlier].back < keys[later].back }
    }
    and every item in items {
      if is_too_recent(played_keys, items, key, distance, key(item)) {
        any each in keys { each.key == key(item) }
      }
    }
}

// Any order would need a blank, and the refusal gives both distances and the keys at fault. It has
// keys that are too common just if the new items would be refused with nothing played.
// `widest_alone` is their widest distance then.
pub spec fn is_true_refusal<T, K: Key + Owned>(
  refusal: Refusal<K>,
  played_keys: [K?],
  items: [T],
  key: pure fn(T) -> K,
  distance: Int,
  widest: Int?,
  widest_alone: Int?,
) -> Bool {
  needs_length_after(played_keys, items, key, distance, items.size + 1)
    and refusal.distance == distance
    and refusal.widest == widest
    and refusal.too_common.size + refusal.too_recent.size > 0
    and (refusal.too_common.size > 0) == is_beyond(distance, widest_alone)
    and are_too_common(refusal.too_common, items, key, distance)
    and are_too_recent(refusal.too_recent, played_keys, items, key, distance)
}

// How many earlier items have the same key as this one.
pub spec fn rank_of<T, K: Key>(items: [T], key: pure fn(T) -> K, index: Int) -> Int {
  require 0 <= index < items.size

  with_key(items[..index], key, key(items[index])).size
}

// The items that are left, in their order, when each key loses as many as `order` has from its
// start.
pub spec fn left_over<T, K: Key>(items: [T], key: pure fn(T) -> K, order: [T]) -> [T] {
  last = items.last() else return []
  before = left_over(items[..items.size - 1], key, order)
  is_left = rank_of(items, key, items.size - 1) >= with_key(order, key, key(last)).size
  if is_left { before + [last] } else { before }
}

// `order` meets the distance with no blanks, and has no more of any key than `items` has.
pub spec fn is_partial_order<T, K: Key>(
  played_keys: [K?],
  order: [T],
  items: [T],
  key: pure fn(T) -> K,
  distance: Int,
) -> Bool {
  is_apart(order, key, distance)
    and is_clear_of(played_keys, as_places(order), key, distance)
    and every wanted: K {
      with_key(order, key, wanted).size <= with_key(items, key, wanted).size
    }
}

// No order of any of the items is longer, whichever of each key it has.
pub spec fn is_most_placed<T, K: Key>(
  played_keys: [K?],
  count: Int,
  items: [T],
  key: pure fn(T) -> K,
  distance: Int,
) -> Bool {
  opaque

  every other: List<T> {
    if is_partial_order(played_keys, other, items, key, distance) { other.size <= count }
  }
}

// Of each key, `order` has the earliest items, in order.
pub spec fn has_first_items<T, K: Key>(order: [T], items: [T], key: pure fn(T) -> K) -> Bool {
  every wanted: K {
    own = with_key(order, key, wanted)
    own.size <= with_key(items, key, wanted).size
      and identical(own, with_key(items, key, wanted)[..own.size])
  }
}

// No order that's as long starts in the same way, and then has an earlier item.
pub spec fn is_earliest_partial<T, K: Key>(
  played_keys: [K?],
  order: [T],
  items: [T],
  key: pure fn(T) -> K,
  distance: Int,
) -> Bool {
  opaque

  every other: List<T> {
    every at in 0..order.size {
      if other.size == order.size
          and is_partial_order(played_keys, other, items, key, distance)
          and has_first_items(other, items, key)
          and identical(other[..at], order[..at]) {
        source_of(as_places(order), at, items, key) <= source_of(as_places(other), at, items, key)
      }
    }
  }
}

// The words below compare `batch`, which was cut off at a limit, with `whole`, which is what
// holding back gives with no limit.

// How many of its places the limit leaves.
pub spec fn cut_point<T>(whole: Batch<T>, limit: Int) -> Int {
  min(max(limit, 0), whole.order.size)
}

// What the distance held back, and then what was cut off, in the order in which it would have
// played.
pub spec fn left_waiting<T>(whole: Batch<T>, limit: Int) -> [T] {
  whole.held + whole.order[cut_point(whole, limit)..]
}

pub spec fn is_cut_at_limit<T>(batch: Batch<T>, whole: Batch<T>, limit: Int) -> Bool {
  identical(batch.order, whole.order[..cut_point(whole, limit)])
}

// The held list has the keys of what's left waiting, in that order.
pub spec fn holds_waiting_keys<T, K: Key>(
  batch: Batch<T>,
  whole: Batch<T>,
  limit: Int,
  key: pure fn(T) -> K,
) -> Bool {
  has_same_keys(batch.held, left_waiting(whole, limit), key)
}

// It has the very items in that order too, unless that would put a key's items out of order.
pub spec fn trades_only_if_needed<T, K: Key>(
  batch: Batch<T>,
  whole: Batch<T>,
  limit: Int,
  items: [T],
  key: pure fn(T) -> K,
) -> Bool {
  waiting = left_waiting(whole, limit)
  if keeps_items(batch.order + waiting, items, key) { identical(batch.held, waiting) }
}

pub spec fn is_unchanged_if_within<T>(batch: Batch<T>, whole: Batch<T>, limit: Int) -> Bool {
  if whole.order.size <= limit { identical(batch, whole) }
}
