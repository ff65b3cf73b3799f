// What the scripts in test/ share: their items, the checks on a result, and a way to time a call.

// `id` tells the items of one key apart.
pub data Item { key: Int, id: Int }
pub data Wrong { what: Text }

pub fn key_of(item: Item) -> Int { item.key }

pub fn items_by(count: Size, key_at: fn(Int) -> Int) -> List<Item> {
  List.filled_by(count, id => Item { key: key_at(id), id })
}

pub fn confirm(holds: Bool, what: Str) {
  if not holds { fail Wrong { what } }
}

// `kept` has exactly these items, and those that share a key are still in order.
pub fn confirm_items(kept: [Item], items: [Item]) {
  confirm(kept.group_by(key_of) == items.group_by(key_of), "the items have changed")
}

// No new item is closer than the distance to one with its key, played or new.
pub fn confirm_apart(places: [Item?], distance: Int, played: [Item] = []) {
  var last_seen = Map<Int, Int>()
  for position, item in played { last_seen[item.key] = position - played.size }
  for position, place in places {
    item = place else continue
    if last_seen.get(item.key) is some(last) { confirm(position - last >= distance, "too close") }
    last_seen[item.key] = position
  }
}

// The same for an order with no blanks.
pub fn confirm_order_apart(order: [Item], distance: Int, played: [Item] = []) {
  confirm_apart(order.map(item => some(item)), distance, played)
}

// Makes the call, and prints how long it took.
pub fn timed<R, E>(name: Str, call: fn() -> R fails E) -> R {
  start = Clock.monotonic()
  answer = call()
  Console.print("  {name}: {(Clock.monotonic() - start).ms()} ms")
  answer
}
