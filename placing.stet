// Builds the order that the calls return, with or without blanks, and works out how long it is.

import ./apart { TooLong }
import ./counting { room_at_one }
import ./distance { as_positive, at_least_one }
import ./holding { all_fit, fitting_items_have_room }
import ./kinds { deal, dealing_keeps_items, without_blanks }
import ./lineup { Lineup }
import ./past { length_after, room_is_needed }
import ./proofs/unchanged { good_order_stays }
import ./rules {
  as_places, is_apart, is_clear_of, is_earliest, is_earliest_after, is_padded_apart, items_in,
  keeps_items, needs_length_after,
}
import ./spacing { earliest_turns_give_earliest, space_out }

// The most items that a List can hold. The claims spell it out, so that they check this number too.
const longest_list = 1 << 48

// Puts the items in a list of this length, with blanks in the places that are left over.
internal fn fill_places<T: Copy, K: Key>(
  lineup: Lineup<K>,
  items: [T],
  key: pure fn(T) -> K,
  distance: Int,
  length: Size,
) -> List<T?> {
  from items
  proved require lineup.is_for(items, key)
  proved require lineup.has_room(distance, length)
  claim result.size == length
  claim keeps_items(items_in(result), items, key) and is_padded_apart(result, key, distance)
  claim is_clear_of(lineup.played_keys, result, key, distance)
  claim is_earliest_after(lineup.played_keys, result, items, key, distance)
  claim if lineup.played_keys.size == 0 { is_earliest(result, items, key, distance) }
  claim if lineup.played_keys.size == 0
      and length == items.size
      and is_apart(items, key, distance) {
    identical(result, as_places(items))
  }

  claim if length == items.size {
    every each in result { each is not none }
  }

  turns = space_out(lineup.played_turns, lineup.kinds, at_least_one(distance), length)
  places = deal(items, lineup.kinds, turns)
  proof dealing_keeps_items(places, items, key, lineup.kinds, turns)
  proof earliest_turns_give_earliest(
    lineup.played_turns, lineup.played_keys, places, items, key, lineup.kinds, turns, distance,
  )
  proof good_order_stays(places, items, key, distance)
  places
}

internal fn padded_length<T, K: Key>(
  lineup: Lineup<K>,
  items: [T],
  key: pure fn(T) -> K,
  distance: Int,
) -> Size fails TooLong {
  proved require lineup.is_for(items, key)
  claim if succeeds {
    lineup.has_room(distance, result)
      and needs_length_after(lineup.played_keys, items, key, distance, result)
      and result <= 1 << 48
  } else {
    needs_length_after(lineup.played_keys, items, key, distance, (1 << 48) + 1)
  }

  claim if fails TooLong { distance: asked } { asked == distance }
  claim if lineup.has_room(distance, items.size) { succeeds and result == items.size }

  proof room_at_one(lineup.kinds)
  length = max(length_after(lineup.played_turns, lineup.kinds, distance), items.size)
  proof room_is_needed(lineup, items, key, distance, length)
  if length > longest_list { fail TooLong { distance } }
  Size(length)
}

// Arranges items that are known to fit.
internal fn arrange_all<T: Copy, K: Key + Copy>(
  played_keys: [K?],
  items: [T],
  key: pure fn(T) -> K,
  distance: Int,
) -> List<T> {
  from items
  proved require all_fit(played_keys, items, key, as_positive(distance))
  claim result.size == items.size and keeps_items(result, items, key)
  claim is_apart(result, key, distance)
    and is_clear_of(played_keys, as_places(result), key, distance)
  claim is_earliest_after(played_keys, as_places(result), items, key, distance)
  claim never panics

  lineup = Lineup.after(played_keys, items, key)
  proof fitting_items_have_room(lineup, items, key, as_positive(distance))
  without_blanks(fill_places(lineup, items, key, distance, items.size))
}
