// The calls for new items that follow what has played.
//
// `played` is a list of places, oldest first, and its last one is 1 back from the first new place.
// It can be a list of items, or of optional items in which a blank is none, so any earlier result
// will do (see place.stet). Played items that are too close to each other are ignored.

part of apart

// A key with `count` new items, which last played `back` places before the first new one.
pub data RecentKey<K: Owned> { key: K, count: Size, back: Size }

// No order of the new items meets `distance` after what has played. One list may be empty.
pub data Refusal<K: Owned> {
  // The keys that the new items alone would be refused for, as in `TooCommon`.
  too_common: List<KeyCount<K>>,
  // Most recent first. A key is here if it last played less than `distance` back, and its own items
  // can't fit in the new places after that wait.
  too_recent: List<RecentKey<K>>,
  distance: Int,
  // The widest distance that works after what has played.
  widest: Int,
}

pub Refusal<K: Shown> is Shown {
  fn text(self) -> Text {
    var text = distances_text(@distance, @widest)
    if not @too_common.is_empty() { text.add(". {too_common_text(@too_common)}") }
    if not @too_recent.is_empty() { text.add(". {too_recent_text(@too_recent)}") }
    text
  }
}

fn too_recent_text<K: Shown + Owned>(keys: [RecentKey<K>]) -> Text {
  names = keys.map(each => {
    noun = if each.count == 1 { "item" } else { "items" }
    "{each.key} ({each.count} {noun}, {each.back} back)"
  })

  "Too recent: {names.join(", ")}"
}

pub data Batch<T> {
  order: List<T>,
  // The items that had no place, in their input order.
  held: List<T>,
}

// Like `arrange`, for items that follow `played`. It returns only the new places.
pub fn arrange_after<T: Copy, K: Key + Copy + Owned>(
  played: [any Place of T],
  items: [T],
  key: pure fn(T) -> K,
  distance: Int,
) -> List<T> fails Refusal<K> uses nothing {
  from items

  kinds = group(items, key)
  heard = keys_played(played, key)
  past = last_turns(heard, items, key, kinds)
  check_kinds_after(past, items, key, kinds, distance)
  without_blanks(place(past, heard, items, key, kinds, distance, items.size))
}

// Like `check`, for items that follow `played`.
pub fn check_after<T, K: Key + Copy + Owned>(
  played: [any Place of T],
  items: [T],
  key: pure fn(T) -> K,
  distance: Int,
) fails Refusal<K> uses nothing {
  kinds = group(items, key)
  heard = keys_played(played, key)
  past = last_turns(heard, items, key, kinds)
  check_kinds_after(past, items, key, kinds, distance)
}

// Like `widest_distance`, for items that follow `played`. It's none if no key repeats among the
// items, and none of their keys has played.
pub fn widest_distance_after<T, K: Key + Copy>(
  played: [any Place of T],
  items: [T],
  key: pure fn(T) -> K,
) -> Int? uses nothing {
  kinds = group(items, key)
  widest_after(last_turns(keys_played(played, key), items, key, kinds), kinds, items.size)
}

// Like `pad`, for items that follow `played`. It returns only the new places, which may start with
// blanks.
pub fn pad_after<T: Copy, K: Key + Copy>(
  played: [any Place of T],
  items: [T],
  key: pure fn(T) -> K,
  distance: Int,
) -> List<T?> fails TooLong uses nothing {
  from items

  kinds = group(items, key)
  heard = keys_played(played, key)
  past = last_turns(heard, items, key, kinds)
  length = padded_length(past, heard, items, key, kinds, distance)
  place(past, heard, items, key, kinds, distance, length)
}

// Returns how many blanks `pad_after` would add. It only counts keys, and builds no order.
pub fn blanks_needed_after<T, K: Key + Copy>(
  played: [any Place of T],
  items: [T],
  key: pure fn(T) -> K,
  distance: Int,
) -> Size fails TooLong uses nothing {
  kinds = group(items, key)
  heard = keys_played(played, key)
  past = last_turns(heard, items, key, kinds)
  padded_length(past, heard, items, key, kinds, distance) - items.size
}

// Like `arrange_after`, but meets any distance by holding back as few items as it can. Those are
// the latest of their keys, and may be all of them.
//
// Each place gets the earliest item that can go there without making the order shorter.
pub fn hold_back<T: Copy, K: Key + Copy>(
  played: [any Place of T],
  items: [T],
  key: pure fn(T) -> K,
  distance: Int,
) -> Batch<T> uses nothing {
  from items

  heard = keys_played(played, key)
  kinds = group(items, key)
  past = last_turns(heard, items, key, kinds)
  (placed, held) = split_items(items, choose_items(past, kinds, max(distance, 1), items.size))
  Batch { order: arrange_all(heard, placed, key, distance), held }
}

// Arranges items that are known to fit.
fn arrange_all<T: Copy, K: Key + Copy>(
  played: [K?],
  items: [T],
  key: pure fn(T) -> K,
  distance: Int,
) -> List<T> {
  from items

  kinds = group(items, key)
  past = last_turns(played, items, key, kinds)
  without_blanks(place(past, played, items, key, kinds, distance, items.size))
}

fn keys_played<T, K: Key + Copy>(played: [any Place of T], key: pure fn(T) -> K) -> List<K?> {
  played.map(place => place.item().map(item => key(item)))
}

fn check_kinds_after<T, K: Key + Owned>(
  past: [Size?],
  items: [T],
  key: pure fn(T) -> K,
  kinds: [Kind],
  distance: Int,
) fails Refusal<K> {
  widest = widest_after(past, kinds, items.size) else return
  if distance <= widest { return }

  var common = List<KeyCount<K>>()
  check_kinds(items, key, kinds, distance) catch e { common = e.keys }
  recent = too_recent(past, kinds, items.size, distance).map(((number, back)) => {
    RecentKey { key: key(items[kinds[number][0]]), count: kinds[number].size, back }
  })

  fail Refusal { too_common: common, too_recent: recent, distance, widest }
}
