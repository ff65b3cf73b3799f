// Refuses a distance that's impossible, and names the keys that are at fault.

import ./apart { KeyCount, RecentKey, Refusal, TooCommon }
import ./counting {
  crowded_has_no_room, has_room, is_crowded, peak_of, possible_has_room, too_common,
}
import ./distance { as_positive }
import ./kinds { Kind, are_in_order, is_grouping, key_of }
import ./lineup { Lineup }
import ./past {
  is_late, late_is_too_recent, late_turns, room_is_needed, room_up_to_widest, some_turn_is_late,
  widest_after,
}
import ./rules {
  are_at_fault, are_too_recent, indexes_of, is_beyond, is_too_recent, is_true_refusal,
  is_true_tally, is_true_too_common, last_played, with_key,
}

internal fn check_kinds<T, K: Key + Owned>(
  items: [T],
  key: pure fn(T) -> K,
  kinds: [Kind],
  distance: Int,
) fails TooCommon<K> {
  spec widest_if_any = peak_of(kinds).widest_in(items.size)

  proved require is_grouping(kinds, items, key), are_in_order(kinds)
  claim fails == is_beyond(distance, widest_if_any)
  claim if fails TooCommon(failure) {
    is_true_too_common(failure, items, key, distance, widest_if_any)
  }

  claim if succeeds { has_room(kinds, as_positive(distance), items.size) }

  widest = peak_of(kinds).widest_in(items.size) else return
  if distance <= widest { return }
  proof possible_has_room(items, key, kinds, distance)
  fail TooCommon { keys: keys_at_fault(items, key, kinds, distance), distance, widest }
}

fn keys_at_fault<T, K: Key + Owned>(
  items: [T],
  key: pure fn(T) -> K,
  kinds: [Kind],
  distance: Int,
) -> List<KeyCount<K>> {
  proved require is_grouping(kinds, items, key), are_in_order(kinds), distance >= 1
  proved require any kind in kinds { is_crowded(kinds, kind.size, distance, items.size) }
  claim is_true_tally(result, items, key)
  claim are_at_fault(result, items, key, distance)

  proof crowded_has_no_room(items, key, kinds, distance)
  numbers = too_common(kinds, items.size, distance)
  keys = numbers.map(number => {
    KeyCount { key: key(items[kinds[number][0]]), count: kinds[number].size }
  })

  prove every at, number in numbers {
    keys[at].key == key_of(kinds[number], items, key)
      and keys[at].count == kinds[number].size
      and keys[at].count == with_key(items, key, keys[at].key).size
      and indexes_of(items, key, keys[at].key).first() == Int(kinds[number][0])
  }

  keys
}

internal fn check_kinds_after<T, K: Key + Owned>(
  lineup: Lineup<K>,
  items: [T],
  key: pure fn(T) -> K,
  distance: Int,
) fails Refusal<K> {
  spec widest_now = widest_after(lineup.played_turns, lineup.kinds, items.size)
  spec widest_alone = peak_of(lineup.kinds).widest_in(items.size)

  proved require lineup.is_for(items, key)
  claim fails == is_beyond(distance, widest_now)
  claim if fails Refusal(refusal) {
    is_true_refusal(refusal, lineup.played_keys, items, key, distance, widest_now, widest_alone)
  }

  claim if succeeds { lineup.has_room(distance, items.size) }
  claim never panics

  widest_if_any = widest_after(lineup.played_turns, lineup.kinds, items.size)
  proof room_up_to_widest(widest_if_any, lineup.played_turns, lineup.kinds, items.size, distance)
  widest = widest_if_any else return
  if distance <= widest { return }
  proof room_is_needed(lineup, items, key, distance, items.size + 1)

  var common = List<KeyCount<K>>()
  check_kinds(items, key, lineup.kinds, distance) catch e { common = e.keys }
  proof some_turn_is_late(lineup.played_turns, lineup.kinds, items.size, distance)
  recent = keys_too_recent(lineup, items, key, distance)
  fail Refusal { too_common: common, too_recent: recent, distance, widest }
}

fn keys_too_recent<T, K: Key + Owned>(
  lineup: Lineup<K>,
  items: [T],
  key: pure fn(T) -> K,
  distance: Int,
) -> List<RecentKey<K>> {
  proved require lineup.is_for(items, key)
  claim are_too_recent(result, lineup.played_keys, items, key, distance)
  claim if any at in 0..lineup.played_turns.size {
    is_late(lineup.played_turns, lineup.kinds, items.size, distance, at)
  } {
    result.size > 0
  }

  claim never panics

  proof late_is_too_recent(lineup, items, key, distance)
  late = late_turns(lineup.played_turns, lineup.kinds, items.size, distance)
  keys = late.map(((number, back)) => {
    RecentKey { key: key(items[lineup.kinds[number][0]]), count: lineup.kinds[number].size, back }
  })

  prove every at, each in late {
    keys[at].key == key_of(lineup.kinds[each.0], items, key)
      and keys[at].count == with_key(items, key, keys[at].key).size
      and keys[at].back == each.1
      and keys[at].back == lineup.played_keys.size - last_played(lineup.played_keys, keys[at].key)
  }

  prove every kind in lineup.kinds {
    if is_too_recent(lineup.played_keys, items, key, distance, key_of(kind, items, key)) {
      any at in 0..keys.size { keys[at].key == key_of(kind, items, key) }
    }
  }

  keys
}
