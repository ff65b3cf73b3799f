// Runs each call on a million new items after a million played, and checks the results. It prints
// their times beside that of arranging all two million at once.
import apart
import random
import ./support/checks {
  Item, confirm, confirm_apart, confirm_items, confirm_order_apart, items_by, key_of, timed,
}

const size = 1_000_000

// `whole` is what holding back gives with no limit.
fn try_limit(name: Str, played: [Item], items: [Item], distance: Int, whole: apart.Batch<Item>) {
  hour = timed(name, () => apart.hold_back_with_limit(played, items, key_of, distance, 15))
  confirm(hour.order == whole.order.first_items(15), "the order isn't cut off at the limit")
  confirm_items(hour.order + hour.held, items)

  waiting = whole.held + whole.order[hour.order.size..]
  confirm(hour.held.map(key_of) == waiting.map(key_of), "the held keys are out of order")
}

// Most items have to be held back at `too_far`.
fn try_mix(name: Str, too_far: Int, key_at: fn(Int) -> Int) {
  played = items_by(size, key_at)
  items = items_by(size, key_at)
  Console.print(name)

  widest = timed("widest", () => apart.widest_distance_after(played, items, key_of)) else size
  both = played + items
  _ = timed("both at once", () => apart.arrange(both, key_of, 1))

  order = timed("arrange", () => apart.arrange_after(played, items, key_of, widest))
  confirm_items(order, items)
  confirm_order_apart(order, widest, played)

  padded = timed("pad", () => apart.pad_after(played, items, key_of, widest + 1))
  blanks = apart.blanks_needed_after(played, items, key_of, widest + 1)
  confirm(blanks > 0 and padded.size == size + blanks, "the blanks are miscounted")
  confirm_items(padded.filter_map(place => place), items)
  confirm_apart(padded, widest + 1, played)

  all = timed("hold none", () => apart.hold_back(played, items, key_of, widest))
  confirm(all.order == order and all.held.is_empty(), "items that fit were held")

  few = timed("hold most", () => apart.hold_back(played, items, key_of, too_far))
  confirm(few.held.size > size / 2, "too few were held")
  confirm_items(few.order + few.held, items)
  confirm_order_apart(few.order, too_far, played)

  some_held = timed("hold some", () => apart.hold_back(played, items, key_of, widest + 1))
  try_limit("hold none, cut to 15", played, items, widest, all)
  try_limit("hold some, cut to 15", played, items, widest + 1, some_held)
  try_limit("hold most, cut to 15", played, items, too_far, few)

  var reported: Int? = none
  timed("refuse", () => apart.check_after(played, items, key_of, too_far) catch e {
    reported = e.widest
  })

  confirm(reported == widest, "the refusal is wrong")
}

fn main() {
  try_mix("one key", 2, _ => 0)
  try_mix("a thousand counts", 1000, id => id.isqrt())
  try_mix("one majority", 5, id => if id % 5 < 4 { -1 } else { id })
  try_mix("no repeats", size + 1, id => id)

  var rng = random.new(1)
  try_mix("shuffled", 300_000, _ => rng.below(300_000))
}
