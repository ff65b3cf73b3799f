// Items that are themselves optionals, which mustn't be taken for blanks.

import apart

test "an item that is itself none isn't taken for a blank" {
  items: List<Int?> = [none, none, 1]
  expect apart.arrange(items, item => item, 2) == [none, 1, none]
  expect apart.pad(items, item => item, 3).map(place => place is none)
    == [false, false, true, false]
}

test "an item that is itself none is spread like any other" {
  items: List<Int?> = [none, none, 1, 1, 2]
  expect apart.spread(items, item => item) == [none, 1, 2, none, 1]
}

test "a played item that is itself none isn't taken for a blank" {
  items: List<Int?> = [none, 1]
  after_blank: List<Int??> = [none]
  expect apart.blanks_needed_after(after_blank, items, item => item, 3) == 0

  played = apart.pad(items.reversed(), item => item, 3)
  expect apart.blanks_needed_after(played, items, item => item, 3) == 1
  expect apart.arrange_after(items[..1].map(item => some(item)), items, item => item, 2)
    == [1, none]
}

test "optional items are passed as what has played by wrapping them" {
  items: List<Int?> = [none, 1, none, 2]
  first = apart.hold_back_with_limit(List<Int??>(), items, item => item, 3, 1)
  second =
    apart.hold_back_with_limit(first.order.map(item => some(item)), first.held, item => item, 3, 2)
  expect first.order == [none] and second.order == [1, 2] and second.held == [none]
}

fn next<T: Key + Copy + Owned>(played: [T], items: [T], distance: Int) -> apart.Batch<T> {
  recent = played.last_items(max(distance, 0)).map(item => some(item))
  apart.hold_back(recent, items, item => item, distance)
}

test "a generic function wraps what has played, whether or not its items are optional" {
  expect next([1], [1, 2], 2) == apart.Batch { order: [2, 1], held: [] }

  // The none that played is an item, and not a blank.
  items: List<Int?> = [none, 2]
  expect next(items[..1], items, 2).order == [2, none]
}

test "a generic function can drop the old places, even if the distance is negative" {
  distance = each(1, 0, -5, Int.min_value())
  expect next([1], [1, 2], distance) == apart.Batch { order: [1, 2], held: [] }
}
