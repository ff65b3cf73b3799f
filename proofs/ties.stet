part of spreading

// The proof that equally common kinds take turns in order. When two have had as many turns, the
// leader is free to go if the other is, and it wins the tie. So the other only ever catches up.

proof fn turn_keeps_ties(turns: [Size?], kinds: [Kind], number: Size) {
  require ties_are_in_order(turns, kinds), number < kinds.size
  require every other in 0..number {
    if kinds[other].size == kinds[number].size { turns_of(turns, other) != turns_of(turns, number) }
  }

  claim ties_are_in_order(turns + [some(number)], kinds)
}

proof fn tied_leader_is_free(turns: [Size?], kinds: [Kind], a: Int, b: Int, distance: Int) {
  require ties_are_in_order(turns, kinds),
    0 <= a < b < kinds.size,
    kinds[a].size == kinds[b].size,
    distance >= 1
  claim if turns_of(turns, a) == turns_of(turns, b) {
    free_from(turns, a, distance) <= free_from(turns, b, distance)
  }
}

proof fn spacing_keeps_ties(
  wider: [Size?],
  even: [Size?],
  kinds: [Kind],
  positions: [Kind],
  distance: Int,
) {
  require distance >= 1,
    takes_earliest([], wider, positions, distance, wider.size),
    is_plan(even, kinds)
  require are_positions(positions, even),
    positions.size == kinds.size,
    ties_are_in_order(even, kinds)
  claim ties_are_in_order(wider, kinds)

  spacing_keeps_ties_up_to(wider, even, kinds, positions, distance, wider.size)
}

proof fn spacing_keeps_ties_up_to(
  wider: [Size?],
  even: [Size?],
  kinds: [Kind],
  positions: [Kind],
  distance: Int,
  end: Int,
) {
  require distance >= 1,
    takes_earliest([], wider, positions, distance, wider.size),
    is_plan(even, kinds)
  require are_positions(positions, even),
    positions.size == kinds.size,
    ties_are_in_order(even, kinds)
  require 0 <= end <= wider.size
  decreases end
  claim ties_are_in_order(wider[..end], kinds)

  if end > 0 {
    spacing_keeps_ties_up_to(wider, even, kinds, positions, distance, end - 1)
    turns = wider[..end - 1]
    if wider[end - 1] is some(number) {
      prove every other in 0..number {
        if kinds[other].size == kinds[number].size {
          turns_of(turns, other) != turns_of(turns, number)
        }
      } by {
        tied_leader_is_free(turns, kinds, other, number, distance)
        leader_is_earlier(even, positions, other, number, turns_of(turns, number))
      }
    }
  }
}

proof fn leader_is_earlier(turns: [Size?], positions: [Kind], a: Int, b: Int, rank: Int) {
  require are_positions(positions, turns), leads(turns, a, b), 0 <= a < b < positions.size
  require 0 <= rank < positions[a].size, rank < positions[b].size
  claim positions[a][rank] < positions[b][rank]
}

pub proof fn tied_keys_take_turns<T, K: Key>(
  order: [T],
  places: [T?],
  items: [T],
  key: pure fn(T) -> K,
  kinds: [Kind],
  turns: [Size?],
) {
  require is_grouping(kinds, items, key),
    is_plan(turns, kinds),
    is_dealt(places, items, kinds, turns)
  require are_in_order(kinds),
    ties_are_in_order(turns, kinds),
    is_in_stretches(turns, kinds, turns.size)
  require order.size == places.size, every at, item in order { identical(places[at], some(item)) }
  claim has_ties_in_order(order, items, key)

  prove every a: K {
    every b: K {
      if with_key(items, key, a).size == with_key(items, key, b).size
          and appears_first(items, key, a, b) {
        takes_turns(order, key, a, b)
      }
    }
  } by {
    first = kind_with(kinds, items, key, a)
    second = kind_with(kinds, items, key, b)

    // Both keys appear, so each has a kind.
    kind_is_found(kinds, items, key, a)
    kind_is_found(kinds, items, key, b)
    prove first < second and kinds[first].size == kinds[second].size
    prove leads(turns, first, second)
    prove every cut in 1..=order.size {
      0 <= with_key(order[..cut], key, a).size - with_key(order[..cut], key, b).size <= 1
    } by {
      opening_is_same(order, places, cut)
      dealt_so_far(places, items, key, kinds, turns, first, cut)
      dealt_so_far(places, items, key, kinds, turns, second, cut)
      not_ahead(turns, kinds, first, cut)
      not_behind(turns, kinds, second, cut)
      prove turns_of(turns[..cut], first) <= turns_of(turns[..cut], second) + 1
    }
  }
}
