// Works out what the played places ask of the new ones.
//
// Only a kind's last played item matters. If that's `back` places before the first new one, then
// the kind's `count` new items can't end before position count * distance - back. No two kinds last
// played in the same place, so their waits end in different places, and never add to each other.
// So the new items fit just if they would by themselves, and each kind fits after its own wait.

part proofs/past

import ./counting { has_room, last_is_late, last_place, order_has_room, peak_of }
import ./distance { as_positive }
import ./kinds { Kind, are_in, is_grouping, key_of, total }
import ./lineup { Lineup }
import ./proofs/list_facts { as_many_with_key }
import ./rules {
  is_clear_of, is_padded_apart, is_too_recent, items_in, last_played, needs_length_after, with_key,
}

// Each kind that has played has one turn, in the place where its key last did.
pub spec fn are_last_turns<T, K: Key>(
  played_turns: [Size?],
  played_keys: [K?],
  items: [T],
  key: pure fn(T) -> K,
  kinds: [Kind],
) -> Bool {
  require are_in(kinds, items.size)

  played_turns.size == played_keys.size
    and has_one_turn_each(played_turns, kinds)
    and every at, turn in played_turns {
      if turn is some(number) {
        last_played(played_keys, key_of(kinds[number], items, key)) == at
      }
    }
    and every number, kind in kinds {
      at = last_played(played_keys, key_of(kind, items, key))
      at < 0 or (played_turns[at] is some(taken) and taken == number)
    }
}

// Every turn is of one of the kinds, and none has two.
pub spec fn has_one_turn_each(played_turns: [Size?], kinds: [Kind]) -> Bool {
  every turn in played_turns {
    if turn is some(number) { number < kinds.size }
  }
    and every later in 0..played_turns.size {
      every earlier in 0..later {
        played_turns[later] is none or played_turns[later] != played_turns[earlier]
      }
    }
}

// Each kind's own items fit in a list of this length, after its wait.
pub spec fn waits_fit(played_turns: [Size?], kinds: [Kind], distance: Int, length: Int) -> Bool {
  every at, turn in played_turns {
    if turn is some(number) {
      number < kinds.size and kinds[number].size * distance - (played_turns.size - at) < length
    }
  }
}

pub spec fn has_room_after(
  played_turns: [Size?],
  kinds: [Kind],
  distance: Int,
  length: Int,
) -> Bool {
  has_room(kinds, distance, length) and waits_fit(played_turns, kinds, distance, length)
}

// The kind that last played here is still waiting, and its items don't fit after that.
pub spec fn is_late(
  played_turns: [Size?],
  kinds: [Kind],
  length: Int,
  distance: Int,
  at: Int,
) -> Bool {
  0 <= at < played_turns.size
    and played_turns.size - at < distance
    and played_turns[at] is some(number)
    and number < kinds.size
    and kinds[number].size * distance - (played_turns.size - at) >= length
}

// These are the late turns from `start` on, as kinds with how far back they are, latest first.
pub spec fn are_late_turns(
  found: [(Size, Size)],
  played_turns: [Size?],
  kinds: [Kind],
  length: Int,
  distance: Int,
  start: Int,
) -> Bool {
  every each in found {
    at = played_turns.size - each.1
    at >= start
      and is_late(played_turns, kinds, length, distance, at)
      and played_turns[at] == each.0
  }
    and every later in 0..found.size {
      every earlier in 0..later { found[earlier].1 < found[later].1 }
    }
    and every at in start..played_turns.size {
      if is_late(played_turns, kinds, length, distance, at) {
        any each in found { each.1 == played_turns.size - at }
      }
    }
}

// The counts, and each wait before `end`, allow the distance `widest`. One of them allows no more.
pub spec fn is_widest_so_far(
  widest_if_any: Int?,
  played_turns: [Size?],
  kinds: [Kind],
  length: Size,
  end: Int,
) -> Bool {
  require 0 <= end <= played_turns.size

  alone = peak_of(kinds).widest_in(length)
  widest = widest_if_any else return true
  widest >= 1
    and widest <= (alone else widest)
    and (alone == widest or not waits_fit(played_turns, kinds, widest + 1, length))
    and every at in 0..end {
      if played_turns[at] is some(number) {
        number < kinds.size and kinds[number].size * widest - (played_turns.size - at) < length
      }
    }
}

// Returns the played turns, which are one for each played place. That's the kind that last played
// there, or none if no kind did.
internal fn last_turns<T, K: Key + Copy>(
  played_keys: [K?],
  items: [T],
  key: pure fn(T) -> K,
  kinds: [Kind],
) -> List<Size?> {
  proved require is_grouping(kinds, items, key)
  claim are_last_turns(result, played_keys, items, key, kinds)
  claim never panics

  var last_places = Map<K, Size>()
  for at, place in played_keys {
    invariant every wanted: K {
      (last_places.get(wanted) else -1) == last_played(played_keys[..at], wanted)
    }

    if place is some(its_key) { last_places[its_key] = at }
  }

  var played_turns: List<Size?> = List.filled(played_keys.size, none)
  for number, kind in kinds {
    invariant played_turns.size == played_keys.size and every at, turn in played_turns {
      if turn is some(taken) {
        taken < number and last_played(played_keys, key_of(kinds[taken], items, key)) == at
      }
    }

    invariant every other in 0..number {
      at = last_played(played_keys, key_of(kinds[other], items, key))
      at < 0 or (played_turns[at] is some(taken) and taken == other)
    }

    if last_places.get(key(items[kind[0]])) is some(at) { played_turns[at] = number }
  }

  played_turns
}

// Returns the widest distance at which these kinds fit in a list of this length, or none if they
// fit at any.
internal fn widest_after(played_turns: [Size?], kinds: [Kind], length: Size) -> Int? {
  spec alone = peak_of(kinds).widest_in(length)

  proved require has_one_turn_each(played_turns, kinds),
    are_in(kinds, length),
    total(kinds) == length
  claim (result is none) == (alone is none and every turn in played_turns { turn is none })
  claim is_widest_so_far(result, played_turns, kinds, length, played_turns.size)
  claim never panics

  var widest = peak_of(kinds).widest_in(length)
  for at, turn in played_turns {
    invariant (widest is none)
      == (alone is none and every earlier in 0..at { played_turns[earlier] is none })
    invariant is_widest_so_far(widest, played_turns, kinds, length, at)

    number = turn else continue
    own = widest_for(kinds[number].size, played_turns.size - at, length)
    widest = min(own, widest else own)
  }

  widest
}

// Returns the length of the shortest list in which these kinds are `distance` apart.
internal fn length_after(played_turns: [Size?], kinds: [Kind], distance: Int) -> i128 {
  spec alone = peak_of(kinds).length_at(distance)

  proved require has_one_turn_each(played_turns, kinds)
  claim result >= alone and waits_fit(played_turns, kinds, distance, result)
  claim result == alone or not waits_fit(played_turns, kinds, distance, result - 1)
  claim never panics

  var length = peak_of(kinds).length_at(distance)
  for at, turn in played_turns {
    invariant length >= alone and every earlier in 0..at {
      if played_turns[earlier] is some(taken) {
        kinds[taken].size * distance - (played_turns.size - earlier) < length
      }
    }

    number = turn else continue
    length = max(length, i128(kinds[number].size) * distance - (played_turns.size - at) + 1)
  }

  length
}

// Returns each kind that still has to wait, and can't fit in a list of this length after that, with
// how far back it last played. The most recent come first.
internal fn late_turns(
  played_turns: [Size?],
  kinds: [Kind],
  length: Size,
  distance: Int,
) -> List<(Size, Size)> {
  proved require has_one_turn_each(played_turns, kinds), are_in(kinds, length)
  claim are_late_turns(result, played_turns, kinds, length, distance, 0)
  claim never panics

  var found = List<(Size, Size)>()
  for at, turn in reverse played_turns {
    number = turn else continue
    back = played_turns.size - at
    if back < distance and distance > widest_for(kinds[number].size, back, length) {
      found.push((number, back))
    }
  }

  found
}

// Returns the widest distance at which one kind's items fit after its wait.
fn widest_for(count: Size, back: Size, length: Size) -> Int {
  proved require count >= 1, back >= 1
  claim count * result - back < length <= count * (result + 1) - back

  (length + back - 1) / count
}
