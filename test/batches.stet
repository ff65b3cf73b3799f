// Runs each call on a million new items after a million played, and checks the results. It prints
// their times beside that of arranging all two million at once.
import apart
import random

const size = 1_000_000

data Item { key: Int, id: Int }
data Wrong { what: Text }

fn key_of(item: Item) -> Int { item.key }

fn confirm(holds: Bool, what: Str) {
  if not holds { fail Wrong { what } }
}

fn confirm_items(kept: [Item], items: [Item]) {
  confirm(kept.group_by(key_of) == items.group_by(key_of), "the items have changed")
}

fn confirm_apart(played: [Item], places: [Item?], distance: Int) {
  var last_seen = Map<Int, Int>()
  for position, item in played { last_seen[item.key] = position - played.size }
  for position, place in places {
    item = place else continue
    if last_seen.get(item.key) is some(last) { confirm(position - last >= distance, "too close") }
    last_seen[item.key] = position
  }
}

fn timed<R, E>(name: Str, call: fn() -> R fails E) -> R {
  start = Clock.monotonic()
  answer = call()
  Console.print("  {name}: {(Clock.monotonic() - start).ms()} ms")
  answer
}

// `whole` is what holding back gives with no limit.
fn try_limit(name: Str, played: [Item], items: [Item], distance: Int, whole: apart.Batch<Item>) {
  hour = timed(name, () => apart.hold_back_with_limit(played, items, key_of, distance, 15))
  confirm(hour.order == whole.order.first_items(15), "the order isn't cut off at the limit")
  confirm_items(hour.order + hour.held, items)

  waiting = whole.held + whole.order[hour.order.size..]
  confirm(hour.held.map(key_of) == waiting.map(key_of), "the held keys are out of order")
}

// Most items have to be held back at `too_far`.
fn try_mix(name: Str, too_far: Int, key_at: fn(Int) -> Int) {
  played = List.filled_by(size, id => Item { key: key_at(id), id })
  items = List.filled_by(size, id => Item { key: key_at(id), id })
  Console.print(name)

  widest = timed("widest", () => apart.widest_distance_after(played, items, key_of)) else size
  both = played + items
  _ = timed("both at once", () => apart.arrange(both, key_of, 1))

  order = timed("arrange", () => apart.arrange_after(played, items, key_of, widest))
  confirm_items(order, items)
  confirm_apart(played, order.map(item => some(item)), widest)

  padded = timed("pad", () => apart.pad_after(played, items, key_of, widest + 1))
  blanks = apart.blanks_needed_after(played, items, key_of, widest + 1)
  confirm(blanks > 0 and padded.size == size + blanks, "the blanks are miscounted")
  confirm_items(padded.filter_map(place => place), items)
  confirm_apart(played, padded, widest + 1)

  all = timed("hold none", () => apart.hold_back(played, items, key_of, widest))
  confirm(all.order == order and all.held.is_empty(), "items that fit were held")

  few = timed("hold most", () => apart.hold_back(played, items, key_of, too_far))
  confirm(few.held.size > size / 2, "too few were held")
  confirm_items(few.order + few.held, items)
  confirm_apart(played, few.order.map(item => some(item)), too_far)

  some_held = timed("hold some", () => apart.hold_back(played, items, key_of, widest + 1))
  try_limit("hold none, cut to 15", played, items, widest, all)
  try_limit("hold some, cut to 15", played, items, widest + 1, some_held)
  try_limit("hold most, cut to 15", played, items, too_far, few)

  var reported: Int? = none
  timed("refuse", () => apart.check_after(played, items, key_of, too_far) catch e {
    reported = e.widest
  })

  confirm(reported == widest, "the refusal is wrong")
}

fn main() {
  try_mix("one key", 2, _ => 0)
  try_mix("a thousand counts", 1000, id => id.isqrt())
  try_mix("one majority", 5, id => if id % 5 < 4 { -1 } else { id })
  try_mix("no repeats", size + 1, id => id)

  var rng = random.new(1)
  try_mix("shuffled", 300_000, _ => rng.below(300_000))
}
