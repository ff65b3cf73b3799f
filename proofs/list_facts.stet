// General facts about lists of items, in the words of rules.stet. None is about the package's code.

import ../rules { has_same_keys, indexes_of, items_in, keeps_items, rank_of, with_key }

// A key's first index has none of its items before it, the second has one, and so on.
pub proof fn indexes_are_ranked<T, K: Key>(items: [T], key: pure fn(T) -> K, wanted: K) {
  claim every rank, index in indexes_of(items, key, wanted) {
    with_key(items[..index], key, wanted).size == rank
  }

  if items.size > 0 { indexes_are_ranked(items[..items.size - 1], key, wanted) }
}

// Each item's index is among those of its key, at its rank.
pub proof fn index_is_listed<T, K: Key>(items: [T], key: pure fn(T) -> K, index: Int) {
  require 0 <= index < items.size
  decreases items.size
  claim indexes_of(items, key, key(items[index])).get(rank_of(items, key, index)) == index

  if index < items.size - 1 { index_is_listed(items[..items.size - 1], key, index) }
}

// More of an item's key come before any later position than before the item itself.
pub proof fn later_has_more_before<T, K: Key>(
  items: [T],
  key: pure fn(T) -> K,
  earlier: Int,
  later: Int,
) {
  claim if 0 <= earlier < later <= items.size {
    with_key(items[..earlier], key, key(items[earlier])).size
      < with_key(items[..later], key, key(items[earlier])).size
  }
}

pub proof fn as_many_with_key<T, K: Key>(a: [T], b: [T], key: pure fn(T) -> K, wanted: K) {
  require is_permutation(a, b)
  claim with_key(a, key, wanted).size == with_key(b, key, wanted).size
}

pub proof fn items_in_joined<T>(a: [T?], b: [T?]) {
  claim identical(items_in(a + b), items_in(a) + items_in(b))

  if b.size > 0 { items_in_joined(a, b[..b.size - 1]) }
}

// A key's items are before a place, in it or after it.
pub proof fn count_around<T, K: Key>(places: [T?], key: pure fn(T) -> K, wanted: K, at: Int) {
  require 0 <= at < places.size
  claim with_key(items_in(places), key, wanted).size
    == with_key(items_in(places[..at]), key, wanted).size
      + Int(places[at] is some(item) and key(item) == wanted)
      + with_key(items_in(places[at + 1..]), key, wanted).size
}

pub proof fn opening_is_same<T>(order: [T], places: [T?], cut: Int) {
  require order.size == places.size, 0 <= cut <= order.size
  require every at, item in order { identical(places[at], some(item)) }
  decreases cut
  claim identical(items_in(places[..cut]), order[..cut])

  if cut > 0 { opening_is_same(order, places, cut - 1) }
}

pub proof fn same_start<T, K: Key>(start: [T], a: [T], b: [T], key: pure fn(T) -> K) {
  claim keeps_items(start + a, start + b, key) == keeps_items(a, b, key)
}

// Only one order of the items has these keys, and keeps each key's items in order.
pub proof fn keys_fix_order<T, K: Key>(a: [T], b: [T], key: pure fn(T) -> K) {
  require has_same_keys(a, b, key), keeps_items(a, b, key)
  decreases a.size
  claim identical(a, b)

  if a.size > 0 {
    // Both lists start with the first item of one key.
    prove identical(with_key(a, key, key(a[0]))[0], a[0])
    prove identical(with_key(b, key, key(a[0]))[0], b[0])  // The same for `b`.
    keys_fix_order(a[1..], b[1..], key)
  }
}
