// The calls for new items that follow what has played.
//
// `played` is a list of places, oldest first, and its last one is 1 back from the first new place.
// It can be a list of items, or of optional items in which a blank is none, so any earlier result
// will do (see place.stet). Played items that are too close to each other are ignored.

part of apart

// Like `widest_distance`, for items that follow `played`. It's none if no key repeats among the
// items, and none of their keys has played.
pub fn widest_distance_after<T, K: Key + Copy>(
  played: [any Place of T],
  items: [T],
  key: pure fn(T) -> K,
) -> Int? uses nothing {
  kinds = group(items, key)
  widest_after(last_turns(keys_played(played, key), items, key, kinds), kinds, items.size)
}

fn keys_played<T, K: Key + Copy>(played: [any Place of T], key: pure fn(T) -> K) -> List<K?> {
  played.map(place => place.item().map(item => key(item)))
}
