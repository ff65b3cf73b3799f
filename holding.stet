// Decides which items to hold back, so that the rest make the longest order with no blanks.
//
// A list has room for only so many of a kind's items, whatever the other kinds do. In a longest
// order, each kind has all that there's room for, or else one more place could be filled. So every
// longest order has the same items, and they only have to be arranged.

import ./kinds { Kind }

// A kind has `count` items, and the first can't go before position `wait`.
data Supply { count: Size, wait: Int }

// Says of each item whether a longest order has it.
pub fn choose_items(past: [Size?], kinds: [Kind], distance: Int, item_count: Size) -> List<Bool> {
  require distance >= 1

  supplies = supplies_of(past, kinds, distance)
  length = longest_length(supplies, distance, item_count)
  var chosen = List.filled(item_count, false)
  for number, kind in kinds {
    for index in kind[..supplies[number].fitting(distance, length)] { chosen[index] = true }
  }

  chosen
}

// Returns the items that are chosen and those that aren't, each in their order.
pub fn split_items<T: Copy>(items: [T], chosen: [Bool]) -> (List<T>, List<T>) {
  var placed = List<T>(), held = List<T>()
  for index, item in items {
    if chosen[index] { placed.push(item) } else { held.push(item) }
  }

  (placed, held)
}

fn supplies_of(past: [Size?], kinds: [Kind], distance: Int) -> List<Supply> {
  var supplies = kinds.map(kind => Supply { count: kind.size, wait: 0 })
  for at, turn in past {
    if turn is some(number) { supplies[number].wait = max(distance - (past.size - at), 0) }
  }

  supplies
}

// Every opening part of an order is an order too, so this can be a binary search.
fn longest_length(supplies: [Supply], distance: Int, item_count: Size) -> Size {
  var longest: Size = 0, too_long: Size = item_count + 1
  while longest + 1 < too_long {
    middle = (longest + too_long) / 2
    if can_fill(supplies, distance, middle) { longest = middle } else { too_long = middle }
  }

  longest
}

// Cut the places into rounds of `distance`. There have to be enough items for all of the places,
// and for the whole rounds alone, since an item that only fits after those can't fill a gap in
// them.
fn can_fill(supplies: [Supply], distance: Int, length: Size) -> Bool {
  in_whole_rounds = length - length % distance
  all_fitting(supplies, distance, length) >= length
    and all_fitting(supplies, distance, in_whole_rounds) >= in_whole_rounds
}

fn all_fitting(supplies: [Supply], distance: Int, length: Size) -> Int {
  supplies.sum(supply => supply.fitting(distance, length))
}

// How many of a kind's items a list of this length has room for. One fits in each whole round, and
// one in the rest if that reaches past the wait.
fn Supply.fitting(self, distance: Int, length: Size) -> Size {
  min(@count, length / distance + Int(@wait < length % distance))
}
