import ../rules { keeps_items, with_key }

// Lists that agree on each key's items are orders of the same items.
pub proof fn same_items<T, K: Key>(a: [T], b: [T], key: pure fn(T) -> K) {
  require keeps_items(a, b, key)
  claim is_permutation(a, b)

  prove every item in a + b { a.count_of(item) == b.count_of(item) } by {
    // In both lists, every copy of an item is among those with its key.
    counted_with_key(a, key, item)
    counted_with_key(b, key, item)  // The same for `b`.
  }
}

proof fn counted_with_key<T, K: Key>(items: [T], key: pure fn(T) -> K, item: T) {
  decreases items.size
  claim with_key(items, key, key(item)).count_of(item) == items.count_of(item)

  if items.size > 0 { counted_with_key(items[..items.size - 1], key, item) }
}
