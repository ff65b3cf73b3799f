// Builds the order that the calls return, with or without blanks, and works out how long it is.

import ./apart { TooLong }
import ./counting { room_at_one }
import ./holding { all_fit, fitting_items_have_room }
import ./kinds { Kind, deal, dealing_keeps_items, group, is_grouping, without_blanks }
import ./past { are_last_turns, has_room_after, last_turns, length_after, room_is_needed }
import ./proofs/unchanged { good_order_stays }
import ./rules {
  as_places, is_apart, is_clear_of, is_earliest, is_earliest_after, is_padded_apart, items_in,
  keeps_items, needs_length_after,
}
import ./spacing { earliest_turns_give_earliest, space_out }

// The most items that a List can hold. The claims spell it out, so that they check this number too.
const longest_list = 1 << 48

// Puts the items in a list of this length, with blanks in the places that are left over. They
// follow `played_turns`, which stands for the keys in `played_keys`.
internal fn fill_places<T: Copy, K: Key>(
  played_turns: [Size?],
  played_keys: [K?],
  items: [T],
  key: pure fn(T) -> K,
  kinds: [Kind],
  distance: Int,
  length: Size,
) -> List<T?> {
  from items
  proved require is_grouping(kinds, items, key),
    are_last_turns(played_turns, played_keys, items, key, kinds)
  proved require has_room_after(played_turns, kinds, max(distance, 1), length)
  claim result.size == length
  claim keeps_items(items_in(result), items, key) and is_padded_apart(result, key, distance)
  claim is_clear_of(played_keys, result, key, distance)
  claim is_earliest_after(played_keys, result, items, key, distance)
  claim if played_keys.size == 0 { is_earliest(result, items, key, distance) }
  claim if played_keys.size == 0 and length == items.size and is_apart(items, key, distance) {
    identical(result, as_places(items))
  }

  claim if length == items.size {
    every each in result { each is not none }
  }

  turns = space_out(played_turns, kinds, max(distance, 1), length)
  places = deal(items, kinds, turns)
  proof dealing_keeps_items(places, items, key, kinds, turns)
  proof earliest_turns_give_earliest(
    played_turns, played_keys, places, items, key, kinds, turns, distance,
  )
  proof good_order_stays(places, items, key, distance)
  places
}

internal fn padded_length<T, K: Key>(
  played_turns: [Size?],
  played_keys: [K?],
  items: [T],
  key: pure fn(T) -> K,
  kinds: [Kind],
  distance: Int,
) -> Size fails TooLong {
  proved require is_grouping(kinds, items, key),
    are_last_turns(played_turns, played_keys, items, key, kinds)
  claim if succeeds {
    has_room_after(played_turns, kinds, max(distance, 1), result)
      and needs_length_after(played_keys, items, key, distance, result)
      and result <= 1 << 48
  } else {
    needs_length_after(played_keys, items, key, distance, (1 << 48) + 1)
  }

  claim if fails TooLong { distance: asked } { asked == distance }
  claim if has_room_after(played_turns, kinds, max(distance, 1), items.size) {
    succeeds and result == items.size
  }

  proof room_at_one(kinds)
  length = max(length_after(played_turns, kinds, distance), items.size)
  proof room_is_needed(played_turns, played_keys, items, key, kinds, distance, length)
  if length > longest_list { fail TooLong { distance } }
  Size(length)
}

// Arranges items that are known to fit.
internal fn arrange_all<T: Copy, K: Key + Copy>(
  played_keys: [K?],
  items: [T],
  key: pure fn(T) -> K,
  distance: Int,
) -> List<T> {
  from items
  proved require all_fit(played_keys, items, key, max(distance, 1))
  claim result.size == items.size and keeps_items(result, items, key)
  claim is_apart(result, key, distance)
    and is_clear_of(played_keys, as_places(result), key, distance)
  claim is_earliest_after(played_keys, as_places(result), items, key, distance)
  claim never panics

  kinds = group(items, key)
  played_turns = last_turns(played_keys, items, key, kinds)
  proof fitting_items_have_room(played_turns, played_keys, items, key, kinds, max(distance, 1))
  places = fill_places(played_turns, played_keys, items, key, kinds, distance, items.size)
  order = without_blanks(places)
  order
}
