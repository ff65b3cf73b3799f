// Runs each call on a million items, in mixes that strain different parts, and checks the results.
import apart { KeyCount }
import random
import ./support/checks {
  Item, confirm, confirm_apart, confirm_items, confirm_order_apart, items_by, key_of, timed,
}

const size = 1_000_000

fn confirm_even(order: [Item]) {
  var counts = Map<Int, Int>(), seen = Map<Int, Int>()
  for item in order { counts.increment(item.key) }
  for position, item in order {
    before = seen.get(item.key) else 0
    confirm(before * size < (position + 1) * counts[item.key], "an item is early")
    confirm((before + 1) * size > position * counts[item.key], "an item is late")
    seen.increment(item.key)
  }
}

fn confirm_short_runs(order: [Item]) {
  groups = order.group_by(key_of)
  for run in order.chunks_by(key_of) {
    count = groups[run[0].key].size
    confirm(run.size <= count.ceil_div(size - count + 1), "a run is too long")
  }
}

fn try_mix(name: Str, key_at: fn(Int) -> Int) {
  items = items_by(size, key_at)
  widest = apart.widest_distance(items, key_of) else size
  Console.print(name)

  arranged = timed("arrange", () => apart.arrange(items, key_of, widest))
  confirm_items(arranged, items)
  confirm_order_apart(arranged, widest)

  padded = timed("pad", () => apart.pad(items, key_of, widest + 1))
  confirm_items(padded.filter_map(place => place), items)
  confirm_apart(padded, widest + 1)

  spread = timed("spread", () => apart.spread(items, key_of))
  confirm_items(spread, items)
  confirm_order_apart(spread, min(widest, 2))
  confirm_even(spread)
  confirm_short_runs(spread)

  backward = arranged.reversed()
  confirm(apart.arrange(backward, key_of, widest) == backward, "a good order was changed")

  // Every key that repeats is too common for this distance.
  repeated = items.group_by(key_of).filter_map((key, group) => {
    if group.size > 1 { KeyCount { key, count: group.size } } else { none }
  })

  var named = List<KeyCount<Int>>()
  apart.check(items, key_of, size) catch e { named = e.keys }
  confirm(named == repeated.sorted_by(each => -each.count), "the wrong keys are named")
}

fn main() {
  try_mix("one key", _ => 0)
  try_mix("ten keys in blocks", id => id * 10 / size)
  try_mix("a thousand counts", id => id.isqrt())
  try_mix("a long tail", id => size / (id * 7919 % size + 1))
  try_mix("one majority", id => if id % 5 < 3 { -1 } else { id })
  try_mix("pairs", id => id / 2)
  try_mix("no repeats", id => id)

  // Keys in no order miss the cache most, so this is the slowest.
  var rng = random.new(1)
  try_mix("shuffled", _ => rng.below(300_000))
}
