part of holding

// The proof that the counts which the search finds are those of every longest order, and fit.

spec fn room_for(wait: Int, distance: Int, length: Int) -> Int {
  require distance >= 1

  length / distance + Int(wait < length % distance)
}

spec fn total_fitting(supplies: [Supply], distance: Int, length: Int) -> Int {
  require distance >= 1

  supplies.sum(supply => min(supply.count, room_for(supply.wait, distance, length)))
}

spec fn is_fillable(supplies: [Supply], distance: Int, length: Int) -> Bool {
  require distance >= 1

  in_whole_rounds = length - length % distance
  total_fitting(supplies, distance, length) >= length
    and total_fitting(supplies, distance, in_whole_rounds) >= in_whole_rounds
}

// Each kind has its count, and a wait only if it has a turn before `end`.
spec fn follow_turns(
  supplies: [Supply],
  played_turns: [Size?],
  kinds: [Kind],
  distance: Int,
  end: Int,
) -> Bool {
  require 0 <= end <= played_turns.size

  supplies.size == kinds.size
    and every number, supply in supplies {
      supply.count == kinds[number].size
        and 0 <= supply.wait < distance
        and (supply.wait == 0
          or any at in 0..end { played_turns[at] is some(taken) and taken == number })
    }
    and every at in 0..end {
      if played_turns[at] is some(number) {
        number < supplies.size
          and supplies[number].wait == max(distance - (played_turns.size - at), 0)
      }
    }
}

spec fn are_supplies<T, K: Key>(
  supplies: [Supply],
  played_keys: [K?],
  items: [T],
  key: pure fn(T) -> K,
  kinds: [Kind],
  distance: Int,
) -> Bool {
  require are_in(kinds, items.size)

  supplies.size == kinds.size and every number, kind in kinds {
    supplies[number].count == with_key(items, key, key_of(kind, items, key)).size
      and supplies[number].wait == wait_for(played_keys, key_of(kind, items, key), distance)
  }
}

proof fn supplies_are_true<T, K: Key>(
  supplies: [Supply],
  lineup: Lineup<K>,
  items: [T],
  key: pure fn(T) -> K,
  distance: Int,
) {
  require lineup.is_for(items, key)
  require follow_turns(
    supplies, lineup.played_turns, lineup.kinds, distance, lineup.played_turns.size,
  )
  claim are_supplies(supplies, lineup.played_keys, items, key, lineup.kinds, distance)
}

// At the longest length, all that fits is needed, and no more would fit in one more place.
proof fn longest_is_full(supplies: [Supply], distance: Int, length: Int) {
  require distance >= 1, length >= 0
  require is_fillable(supplies, distance, length), not is_fillable(supplies, distance, length + 1)
  claim total_fitting(supplies, distance, length) == length
  claim total_fitting(supplies, distance, length + 1) == length
}

// How many items come after the first `count` of their keys.
spec fn count_beyond<T, K: Key>(items: [T], key: pure fn(T) -> K, count: Int) -> Int {
  if items.size == 0 { return 0 }
  count_beyond(items[..items.size - 1], key, count)
    + Int(rank_of(items, key, items.size - 1) >= count)
}

// `counts` says how many items `order` has of each kind, and it has no others.
spec fn are_counts<T, K: Key>(
  counts: [Int],
  order: [T],
  items: [T],
  key: pure fn(T) -> K,
  kinds: [Kind],
) -> Bool {
  require are_in(kinds, items.size)

  counts.size == kinds.size
    and every number, kind in kinds {
      counts[number] == with_key(order, key, key_of(kind, items, key)).size
    }
    and every item in order { with_key(items, key, key(item)).size > 0 }
}

proof fn counts_add_up<T, K: Key>(
  counts: [Int],
  order: [T],
  items: [T],
  key: pure fn(T) -> K,
  kinds: [Kind],
  first: Int,
) {
  require is_grouping(kinds, items, key), are_counts(counts, order, items, key, kinds), first >= 0
  decreases order.size
  claim counts.sum() == order.size
  claim counts.sum(count => max(count - first, 0)) == count_beyond(order, key, first)

  if order.last() is some(last) {
    number = kind_with(kinds, items, key, key(last))
    fewer = counts.with_item_at(number, counts[number] - 1)
    counts_add_up(fewer, order[..order.size - 1], items, key, kinds, first)
  }
}

// No order has more of a key than there's room for.
proof fn key_is_in_room<T, K: Key>(
  played_keys: [K?],
  order: [T],
  key: pure fn(T) -> K,
  wanted: K,
  distance: Int,
) {
  spec count = with_key(order, key, wanted).size
  spec wait = wait_for(played_keys, wanted, distance)

  require distance >= 1, is_apart(order, key, distance)
  require is_clear_of(played_keys, as_places(order), key, distance)

  claim count <= room_for(wait, distance, order.size)

  if count > 0 {
    last_is_late(as_places(order), key, wanted, distance)
    last_is_late_after(played_keys, as_places(order), key, wanted, distance)
  }
}

// How many of a key's items a list of this length has room for.
spec fn quota<T, K: Key>(
  played_keys: [K?],
  items: [T],
  key: pure fn(T) -> K,
  distance: Int,
  length: Int,
  wanted: K,
) -> Int {
  require distance >= 1

  room = room_for(wait_for(played_keys, wanted, distance), distance, length)
  min(with_key(items, key, wanted).size, room)
}

spec fn has_quotas<T, K: Key>(
  order: [T],
  played_keys: [K?],
  items: [T],
  key: pure fn(T) -> K,
  distance: Int,
  length: Int,
) -> Bool {
  require distance >= 1

  every wanted: K {
    with_key(order, key, wanted).size == quota(played_keys, items, key, distance, length, wanted)
  }
}

spec fn counts_in<T, K: Key>(order: [T], items: [T], key: pure fn(T) -> K, kinds: [Kind]) -> [Int] {
  require are_in(kinds, items.size)
  claim result.size == kinds.size
  claim every number, kind in kinds {
    result[number] == with_key(order, key, key_of(kind, items, key)).size
  }

  last = kinds.last() else return []
  counts_in(order, items, key, kinds[..kinds.size - 1])
    + [with_key(order, key, key_of(last, items, key)).size]
}

// An order is no longer than what fits, and if it's as long, it has all that fits.
proof fn order_is_what_fits<T, K: Key>(
  order: [T],
  supplies: [Supply],
  played_keys: [K?],
  items: [T],
  key: pure fn(T) -> K,
  kinds: [Kind],
  distance: Int,
) {
  require distance >= 1, is_grouping(kinds, items, key)
  require are_supplies(supplies, played_keys, items, key, kinds, distance)
  require is_partial_order(played_keys, order, items, key, distance)
  claim order.size <= total_fitting(supplies, distance, order.size)
  claim if order.size == total_fitting(supplies, distance, order.size) {
    has_quotas(order, played_keys, items, key, distance, order.size)
  }

  counts = counts_in(order, items, key, kinds)
  quotas = supplies.map(supply => min(supply.count, room_for(supply.wait, distance, order.size)))
  counts_add_up(counts, order, items, key, kinds, 0)
  prove every number, kind in kinds { counts[number] <= quotas[number] } by {
    key_is_in_room(played_keys, order, key, key_of(kind, items, key), distance)
  }

  sums_are_ordered(counts, quotas)
  if order.size == total_fitting(supplies, distance, order.size) {
    prove every wanted: K {
      with_key(order, key, wanted).size
        == quota(played_keys, items, key, distance, order.size, wanted)
    } by {
      if with_key(items, key, wanted).size > 0 { kind_is_found(kinds, items, key, wanted) }
    }
  }
}

proof fn sums_are_ordered(low: [Int], high: [Int]) {
  require low.size == high.size, every at, each in low { each <= high[at] }
  claim low.sum() <= high.sum()
  claim if low.sum() == high.sum() {
    every at, each in low { each == high[at] }
  }

  if low.size > 0 { sums_are_ordered(low[..low.size - 1], high[..high.size - 1]) }
}

proof fn opening_is_order<T, K: Key>(
  played_keys: [K?],
  order: [T],
  items: [T],
  key: pure fn(T) -> K,
  distance: Int,
  end: Int,
) {
  require is_partial_order(played_keys, order, items, key, distance), 0 <= end <= order.size
  claim is_partial_order(played_keys, order[..end], items, key, distance)

  prove every wanted: K {
    with_key(order[..end], key, wanted).size <= with_key(order, key, wanted).size
  }
}

// Each key fits after its wait, and the places after the whole rounds suffice for what has to go
// there.
pub spec fn all_fit<T, K: Key>(
  played_keys: [K?],
  items: [T],
  key: pure fn(T) -> K,
  distance: Int,
) -> Bool {
  opaque

  require distance >= 1

  count_beyond(items, key, items.size / distance) <= items.size % distance and every wanted: K {
    with_key(items, key, wanted).size
      <= room_for(wait_for(played_keys, wanted, distance), distance, items.size)
  }
}

proof fn quotas_fit<T, K: Key>(
  placed: [T],
  supplies: [Supply],
  played_keys: [K?],
  items: [T],
  key: pure fn(T) -> K,
  kinds: [Kind],
  distance: Int,
  length: Int,
) {
  require distance >= 1, length >= 0, is_grouping(kinds, items, key)
  require are_supplies(supplies, played_keys, items, key, kinds, distance)
  require is_fillable(supplies, distance, length),
    total_fitting(supplies, distance, length) == length
  require has_quotas(placed, played_keys, items, key, distance, length)
  claim placed.size == length and all_fit(played_keys, placed, key, distance)

  counts = supplies.map(supply => min(supply.count, room_for(supply.wait, distance, length)))
  counts_add_up(counts, placed, items, key, kinds, length / distance)
  beyond_whole_rounds(supplies, distance, length)
}

proof fn beyond_whole_rounds(supplies: [Supply], distance: Int, length: Int) {
  spec counts = supplies.map(supply => min(supply.count, room_for(supply.wait, distance, length)))
  spec rounds = length / distance

  require distance >= 1, length >= 0, every supply in supplies { supply.wait >= 0 }

  claim counts.sum() == total_fitting(supplies, distance, length)
  claim counts.sum(count => max(count - rounds, 0))
    == counts.sum() - total_fitting(supplies, distance, length - length % distance)

  if supplies.size > 0 {
    beyond_whole_rounds(supplies[..supplies.size - 1], distance, length)
  }
}

pub proof fn fitting_items_have_room<T, K: Key>(
  lineup: Lineup<K>,
  items: [T],
  key: pure fn(T) -> K,
  distance: Int,
) {
  require distance >= 1, lineup.is_for(items, key)
  require all_fit(lineup.played_keys, items, key, distance)
  claim has_room_after(lineup.played_turns, lineup.kinds, distance, items.size)

  prove every kind in lineup.kinds {
    wait = wait_for(lineup.played_keys, key_of(kind, items, key), distance)
    kind.size <= items.size / distance + 1 and wait + (kind.size - 1) * distance < items.size
  }

  counts_add_up(
    lineup.kinds.map(kind => Int(kind.size)),
    items,
    items,
    key,
    lineup.kinds,
    items.size / distance,
  )
  short_last_round_has_room(lineup.kinds, distance, items.size)
}

proof fn short_last_round_has_room(kinds: [Kind], distance: Int, length: Int) {
  require distance >= 1, length >= 0, fit_in_lists(kinds), total(kinds) == length

  spec rounds = length / distance

  require every kind in kinds { kind.size <= rounds + 1 }
  require kinds.map(kind => Int(kind.size)).sum(count => max(count - rounds, 0))
    <= length % distance

  claim has_room(kinds, distance, length)

  peak = peak_of(kinds)
  if 0 < peak.count <= rounds { common_kinds_add_up(kinds, peak.count) }
}
