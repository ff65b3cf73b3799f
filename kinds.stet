// Sorts items into kinds. Items are of one kind if they have the same key.
//
// The other modules know a kind only by its number, and an item by its index in the caller's list.

// The indexes of one kind's items, in rising order.
pub type Kind = List<Size>

// Returns the kinds in the order in which they first appear.
pub fn group<T, K: Key + Copy>(items: [T], key: pure fn(T) -> K) -> List<Kind> {
  var kinds = List<Kind>(), numbers = Map<K, Size>()
  for index, item in items {
    number = numbers.get_or_insert(key(item), kinds.size)
    if number == kinds.size { kinds.push([]) }
    kinds[number].push(index)
  }

  kinds
}

// Gives each turn the next item of its kind. A turn that's none stays a blank.
pub fn deal<T: Copy>(items: [T], kinds: [Kind], turns: [Size?]) -> List<T?> {
  var dealt = List<T?>(), used = List.filled(kinds.size, 0)
  for turn in turns {
    if turn is some(number) {
      dealt.push(some(items[kinds[number][used[number]]]))
      used[number] += 1
    } else {
      dealt.push(none)
    }
  }

  dealt
}

// Unwraps a list that has no blanks.
pub fn without_blanks<T>(take places: List<T?>) -> List<T> {
  var items = List<T>()
  for place in take places { items.push(place else panic("no blank was planned")) }
  items
}
