part of holding

// The proof that cutting an order off, and holding the rest too, keeps each key's items in order.

// Each turn is that of the kind which has the key of the item in its position.
spec fn follow_items<T, K: Key>(
  turns: [Size?],
  items: [T],
  key: pure fn(T) -> K,
  kinds: [Kind],
) -> Bool {
  require are_in(kinds, items.size)

  turns.size == items.size and every at, turn in turns {
    turn is some(number)
      and number < kinds.size
      and key_of(kinds[number], items, key) == key(items[at])
  }
}

proof fn taken_turns_are_plan<T, K: Key>(
  turns: [Size?],
  items: [T],
  key: pure fn(T) -> K,
  kinds: [Kind],
) {
  require is_grouping(kinds, items, key), turns.size == items.size
  require every number, kind in kinds {
    every index in kind { turns[index] == number }
  }

  claim follow_items(turns, items, key, kinds) and is_plan(turns, kinds)

  prove every at, turn in turns {
    turn is some(number)
      and number < kinds.size
      and key_of(kinds[number], items, key) == key(items[at])
  } by {
    index_is_listed(items, key, at)
  }

  prove every number, kind in kinds { turns_of(turns, number) == kind.size } by {
    turns_count_items(turns, items, key, kinds, number, items.size)
  }
}

proof fn turns_count_items<T, K: Key>(
  turns: [Size?],
  items: [T],
  key: pure fn(T) -> K,
  kinds: [Kind],
  number: Int,
  end: Int,
) {
  require is_grouping(kinds, items, key), follow_items(turns, items, key, kinds)
  require 0 <= number < kinds.size, 0 <= end <= items.size
  decreases end
  claim turns_of(turns[..end], number)
    == with_key(items[..end], key, key_of(kinds[number], items, key)).size

  if end > 0 { turns_count_items(turns, items, key, kinds, number, end - 1) }
}

proof fn rotated_plan(turns: [Size?], kinds: [Kind], count: Int) {
  require is_plan(turns, kinds), 0 <= count <= turns.size
  claim is_plan(turns[count..] + turns[..count], kinds)
}

// `dealt` is what's held once `order` is cut off after `count` places. If the items could have kept
// their spots and stayed in order, they did.
pub proof fn cutting_keeps_items<T, K: Key>(
  order: [T],
  held: [T],
  count: Int,
  dealt: [T],
  items: [T],
  key: pure fn(T) -> K,
) {
  require 0 <= count <= order.size, keeps_items(order + held, items, key)

  spec waiting = held + order[count..]

  require keeps_items(dealt, order[count..] + held, key), has_same_keys(dealt, waiting, key)

  claim keeps_items(order[..count] + dealt, items, key)
  claim if keeps_items(order[..count] + waiting, items, key) { identical(dealt, waiting) }

  prove identical(order[..count] + (order[count..] + held), order + held)
  if keeps_items(order[..count] + waiting, items, key) {
    same_start(order[..count], dealt, waiting, key)
    keys_fix_order(dealt, waiting, key)
  }
}
