// Sorts items into kinds. Items are of one kind if they have the same key.
//
// The other modules know a kind only by its number, and an item by its index in the caller's list.

part proofs/kinds

import ./rules { indexes_of, items_in, keeps_items, with_key }

// The indexes of one kind's items, in rising order.
pub type Kind = List<Size>

pub spec fn key_of<T, K>(kind: Kind, items: [T], key: pure fn(T) -> K) -> K {
  require kind.size > 0, kind[0] < items.size

  key(items[kind[0]])
}

pub spec fn total(kinds: [Kind]) -> Int { kinds.sum(kind => kind.size) }

// Each key of the items has one kind, which lists just the items that have it.
pub spec fn is_grouping<T, K: Key>(kinds: [Kind], items: [T], key: pure fn(T) -> K) -> Bool {
  are_in(kinds, items.size)
    and total(kinds) == items.size
    and every kind in kinds {
      lists(kind, indexes_of(items, key, key_of(kind, items, key)))
    }
    and every a in 0..kinds.size {
      every b in 0..a { key_of(kinds[a], items, key) != key_of(kinds[b], items, key) }
    }
    and every item in items {
      any kind in kinds { key_of(kind, items, key) == key(item) }
    }
}

pub spec fn are_in(kinds: [Kind], item_count: Int) -> Bool {
  every kind in kinds {
    kind.size > 0 and every index in kind { index < item_count }
  }
}

pub spec fn lists(kind: Kind, indexes: [Int]) -> Bool {
  kind.size == indexes.size and every at, index in kind { index == indexes[at] }
}

// The kinds are numbered in the order in which they first appear.
pub spec fn are_in_order(kinds: [Kind]) -> Bool {
  every kind in kinds { kind.size > 0 } and every later in 0..kinds.size {
    every earlier in 0..later { kinds[earlier][0] < kinds[later][0] }
  }
}

pub spec fn turns_of(turns: [Size?], number: Int) -> Int {
  turns.count(turn => turn is some(taken) and taken == number)
}

// Each kind has one turn for each of its items, and the other turns are blanks.
pub spec fn is_plan(turns: [Size?], kinds: [Kind]) -> Bool {
  every turn in turns {
    if turn is some(number) { number < kinds.size }
  } and every number, kind in kinds { turns_of(turns, number) == kind.size }
}

// Each turn has the next item of its kind.
pub spec fn is_dealt<T>(places: [T?], items: [T], kinds: [Kind], turns: [Size?]) -> Bool {
  places.size == turns.size
    and every at in 0..turns.size { identical(places[at], item_for(items, kinds, turns, at)) }
}

pub spec fn item_for<T>(items: [T], kinds: [Kind], turns: [Size?], at: Int) -> T? {
  number = try try turns.get(at)
  kind = try kinds.get(number)
  items.get(try kind.get(turns_of(turns[..at], number)))
}

// Returns the kinds in the order in which they first appear.
pub fn group<T, K: Key + Copy>(items: [T], key: pure fn(T) -> K) -> List<Kind> {
  claim is_grouping(result, items, key) and are_in_order(result)

  var kinds = List<Kind>(), numbers = Map<K, Size>()
  for index, item in items {
    invariant are_in(kinds, index) and total(kinds) == index and are_in_order(kinds)
    invariant every at, kind in kinds { numbers.get(key_of(kind, items, key)) == at }
    invariant every wanted: K {
      if numbers.get(wanted) is some(at) {
        at < kinds.size
          and key_of(kinds[at], items, key) == wanted
          and lists(kinds[at], indexes_of(items[..index], key, wanted))
      } else {
        indexes_of(items[..index], key, wanted).size == 0
      }
    }

    invariant every at in 0..index { numbers.has(key(items[at])) }

    number = numbers.get_or_insert(key(item), kinds.size)
    if number == kinds.size { kinds.push([]) }
    kinds[number].push(index)
  }

  kinds
}

// Gives each turn the next item of its kind. A turn that's none stays a blank.
internal fn deal<T: Copy>(items: [T], kinds: [Kind], turns: [Size?]) -> List<T?> {
  from items
  proved require are_in(kinds, items.size), is_plan(turns, kinds)
  claim is_dealt(result, items, kinds, turns)
  claim never panics

  var dealt = List<T?>(), used = List.filled(kinds.size, 0)
  for at, turn in turns {
    invariant every number, count in used { count == turns_of(turns[..at], number) }

    if turn is some(number) {
      dealt.push(some(items[kinds[number][used[number]]]))
      used[number] += 1
    } else {
      dealt.push(none)
    }
  }

  dealt
}

// Unwraps a list that has no blanks.
internal fn without_blanks<T>(take places: List<T?>) -> List<T> {
  proved require every place in places { place is not none }
  claim identical(result, items_in(old places))
  claim never panics
  claim result.size == old places.size
  claim every at, item in result { identical((old places)[at], some(item)) }

  var items = List<T>()
  for place in take places { items.push(place else panic("no blank was planned")) }

  items
}
