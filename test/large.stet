// Runs each call on a million items, in mixes that strain different parts, and checks the results.
import apart { KeyCount }
import random

const size = 1_000_000

data Item { key: Int, id: Int }
data Wrong { what: Text }

fn key_of(item: Item) -> Int { item.key }

fn confirm(holds: Bool, what: Str) {
  if not holds { fail Wrong { what } }
}

fn confirm_order(places: [Item?], items: [Item], distance: Int) {
  kept = places.filter_map(place => place)
  confirm(kept.group_by(key_of) == items.group_by(key_of), "the items have changed")

  var last_seen = Map<Int, Int>()
  for position, place in places {
    item = place else continue
    if last_seen.get(item.key) is some(last) { confirm(position - last >= distance, "too close") }
    last_seen[item.key] = position
  }
}

fn confirm_even(order: [Item]) {
  var counts = Map<Int, Int>(), seen = Map<Int, Int>()
  for item in order { counts.increment(item.key) }
  for position, item in order {
    before = seen.get(item.key) else 0
    confirm(before * size < (position + 1) * counts[item.key], "an item is early")
    confirm((before + 1) * size > position * counts[item.key], "an item is late")
    seen.increment(item.key)
  }
}

fn confirm_short_runs(order: [Item]) {
  groups = order.group_by(key_of)
  for run in order.chunks_by(key_of) {
    count = groups[run[0].key].size
    confirm(run.size <= count.ceil_div(size - count + 1), "a run is too long")
  }
}

fn try_mix(name: Str, key_at: fn(Int) -> Int) {
  items = List.filled_by(size, id => Item { key: key_at(id), id })
  widest = apart.widest_distance(items, key_of) else size

  start = Clock.monotonic()
  arranged = apart.arrange(items, key_of, widest)
  after_arrange = Clock.monotonic()
  padded = apart.pad(items, key_of, widest + 1)
  after_pad = Clock.monotonic()
  spread = apart.spread(items, key_of)
  Console.print(
    "{name}: arrange {(after_arrange - start).ms()} ms, pad {(after_pad - after_arrange).ms()} ms, "
      + "spread {(Clock.monotonic() - after_pad).ms()} ms"
  )

  confirm_order(arranged.map(item => some(item)), items, widest)
  confirm_order(padded, items, widest + 1)
  confirm_order(spread.map(item => some(item)), items, min(widest, 2))
  confirm_even(spread)
  confirm_short_runs(spread)

  backward = arranged.reversed()
  confirm(apart.arrange(backward, key_of, widest) == backward, "a good order was changed")

  // Every key that repeats is too common for this distance.
  repeated = items.group_by(key_of).filter_map((key, group) => {
    if group.size > 1 { KeyCount { key, count: group.size } } else { none }
  })

  var named = List<KeyCount<Int>>()
  apart.check(items, key_of, size) catch e { named = e.keys }
  confirm(named == repeated.sorted_by(each => -each.count), "the wrong keys are named")
}

fn main() {
  try_mix("one key", _ => 0)
  try_mix("ten keys in blocks", id => id * 10 / size)
  try_mix("a thousand counts", id => id.isqrt())
  try_mix("a long tail", id => size / (id * 7919 % size + 1))
  try_mix("one majority", id => if id % 5 < 3 { -1 } else { id })
  try_mix("pairs", id => id / 2)
  try_mix("no repeats", id => id)

  // Keys in no order miss the cache most, so this is the slowest.
  var rng = random.new(1)
  try_mix("shuffled", _ => rng.below(300_000))
}
