// Works out what the played places ask of the new ones.
//
// Only a kind's last played item matters. If that's `back` places before the first new one, then
// the kind's `count` new items can't end before position count * distance - back. No two kinds last
// played in the same place, so their waits end in different places, and never add to each other.
// So the new items fit just if they would by themselves, and each kind fits after its own wait.

import ./counting { peak_of }
import ./kinds { Kind }

// Returns the *past*, which has a turn for each played place. That's the kind that last played
// there, or none if no kind did.
pub fn last_turns<T, K: Key + Copy>(
  played: [K?],
  items: [T],
  key: pure fn(T) -> K,
  kinds: [Kind],
) -> List<Size?> {
  var last_places = Map<K, Size>()
  for at, place in played {
    if place is some(heard) { last_places[heard] = at }
  }

  var past: List<Size?> = List.filled(played.size, none)
  for number, kind in kinds {
    if last_places.get(key(items[kind[0]])) is some(at) { past[at] = number }
  }

  past
}

// Returns the widest distance at which these kinds fit in a list of this length, or none if they
// fit at any.
pub fn widest_after(past: [Size?], kinds: [Kind], length: Size) -> Int? {
  var widest = peak_of(kinds).widest_in(length)
  for at, turn in past {
    number = turn else continue
    own = widest_for(kinds[number].size, past.size - at, length)
    widest = min(own, widest else own)
  }

  widest
}

// Returns the length of the shortest list in which these kinds are `distance` apart.
pub fn length_after(past: [Size?], kinds: [Kind], distance: Int) -> i128 {
  var length = peak_of(kinds).length_at(distance)
  for at, turn in past {
    number = turn else continue
    length = max(length, i128(kinds[number].size) * distance - (past.size - at) + 1)
  }

  length
}

// Returns each kind that still has to wait, and can't fit in a list of this length after that, with
// how far back it last played. The most recent come first.
pub fn too_recent(past: [Size?], kinds: [Kind], length: Size, distance: Int) -> List<(Size, Size)> {
  var found = List<(Size, Size)>()
  for at, turn in reverse past {
    number = turn else continue
    back = past.size - at
    if back < distance and distance > widest_for(kinds[number].size, back, length) {
      found.push((number, back))
    }
  }

  found
}

// Returns the widest distance at which one kind's items fit after its wait.
fn widest_for(count: Size, back: Size, length: Size) -> Int { (length + back - 1) / count }
