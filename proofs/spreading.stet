part of spreading

// The proof that no item is late. It keeps one fact true: for every later position, the items whose
// stretches end by then are no more than the places that are left for them.

spec fn start_of(stretch: Int, count: Int, length: Int) -> Int {
  opaque

  claim if count > 0 { result * count <= stretch * length < (result + 1) * count }

  if count > 0 { (stretch * length).floor_div(count) } else { 0 }
}

spec fn end_of(stretch: Int, count: Int, length: Int) -> Int {
  opaque

  claim if count > 0 {
    (result - 1) * count < (stretch + 1) * length <= result * count
  }

  if count > 0 { ((stretch + 1) * length + count - 1).floor_div(count) } else { 0 }
}

// With no majority, every place counts as a break.
spec fn breaks_up_to(position: Int, breaks: Int, length: Int) -> Int {
  opaque

  claim if length >= 0 {
    result * (length + 1) <= (breaks + 1) * position < (result + 1) * (length + 1)
  }

  if length >= 0 { ((breaks + 1) * position).floor_div(length + 1) } else { 0 }
}

// How many items each kind puts in the breaks.
spec fn shares_of(kinds: [Kind], majority: Int?) -> [Int] {
  claim result.size == kinds.size

  sizes = kinds.map(kind => Int(kind.size))
  if majority is some(number) and 0 <= number < kinds.size {
    sizes.with_item_at(number, 0)
  } else {
    sizes
  }
}

// No share is over half of the list, and with a majority they aren't even together.
spec fn are_small(shares: [Int], length: Int) -> Bool {
  (shares.sum() == length or 2 * shares.sum() < length)
    and shares.sum() >= 0
    and every share in shares { 0 <= 2 * share <= length }
}

proof fn shares_are_small(kinds: [Kind], majority: Int?, length: Int) {
  spec shares = shares_of(kinds, majority)

  require total(kinds) == length, majority == kinds.find_where(kind => 2 * kind.size > length)

  claim are_small(shares, length)
  claim shares.sum() == if majority is some(number) { length - kinds[number].size } else { length }
  claim every number, kind in kinds {
    shares[number] == if majority == number { 0 } else { kind.size }
  }
}

// How many of a kind's unplaced items have stretches that end by `horizon`.
spec fn owed_by(share: Int, placed: Int, horizon: Int, length: Int) -> Int {
  opaque

  claim result >= 0
  claim if length > 0 { horizon * share < (placed + result + 1) * length }
  claim if result > 0 { (placed + result) * length <= horizon * share }

  if length > 0 { max((horizon * share).floor_div(length) - placed, 0) } else { 0 }
}

spec fn owed(shares: [Int], placed: [Int], horizon: Int, length: Int, end: Int) -> Int {
  require 0 <= end <= shares.size, placed.size == shares.size
  decreases end
  claim result >= 0
  claim every number in 0..end {
    owed_by(shares[number], placed[number], horizon, length) <= result
  }

  if end == 0 { return 0 }
  owed(shares, placed, horizon, length, end - 1)
    + owed_by(shares[end - 1], placed[end - 1], horizon, length)
}

spec fn fits_by(shares: [Int], placed: [Int], horizon: Int, length: Int) -> Bool {
  placed.size == shares.size
    and placed.sum() + owed(shares, placed, horizon, length, shares.size)
      <= breaks_up_to(horizon, shares.sum(), length)
}

spec fn is_on_time(shares: [Int], placed: [Int], turns: [Size?], length: Int) -> Bool {
  are_small(shares, length)
    and placed.size == shares.size
    and turns.size <= length
    and placed.sum() == breaks_up_to(turns.size, shares.sum(), length)
    and every number, share in shares {
      0 <= placed[number] <= share and (share == 0 or placed[number] == turns_of(turns, number))
    }
    and every horizon in turns.size..=length { fits_by(shares, placed, horizon, length) }
    and last_was_on_time(shares, placed, turns, length)
}

spec fn last_was_on_time(shares: [Int], placed: [Int], turns: [Size?], length: Int) -> Bool {
  require placed.size == shares.size

  last = turns.last() else return true
  number = last else return true
  number >= shares.size
    or shares[number] == 0
    or ((turns.size - 1) * shares[number] < placed[number] * length
      and breaks_up_to(turns.size - 1, shares.sum(), length) < placed.sum())
}

spec fn opens_at(shares: [Int], placed: [Int], turns: [Size?], length: Int, number: Int) -> Int {
  require 0 <= number < shares.size, placed.size == shares.size

  max(start_of(placed[number], shares[number], length), free_from(turns, number, 2))
}

// The kind may take the next turn.
spec fn is_open(shares: [Int], placed: [Int], turns: [Size?], length: Int, number: Int) -> Bool {
  0 <= number < shares.size
    and placed.size == shares.size
    and placed[number] < shares[number]
    and opens_at(shares, placed, turns, length, number) <= turns.size
}

spec fn is_queued(
  waiting: Queue<Int>,
  ready: Queue<(Int, Int)>,
  shares: [Int],
  placed: [Int],
  turns: [Size?],
  length: Int,
) -> Bool {
  waiting.kind_count() == shares.size
    and ready.kind_count() == shares.size
    and placed.size == shares.size
    and every number, share in shares {
      if placed[number] == share {
        waiting.score(number) is none and ready.score(number) is none
      } else if waiting.score(number) is some(opens) {
        ready.score(number) is none and opens == opens_at(shares, placed, turns, length, number)
      } else {
        ready.score(number) is some((end, rarity))
          and end == end_of(placed[number], share, length)
          and rarity == -share
          and is_open(shares, placed, turns, length, number)
      }
    }
}

spec fn still_waiting(waiting: Queue<Int>, end: Int) -> Int {
  claim result >= 0

  if end <= 0 {
    0
  } else {
    still_waiting(waiting, end - 1) + Int(waiting.score(end - 1) is not none)
  }
}

proof fn one_less_waiting(before: Queue<Int>, after: Queue<Int>, number: Int, end: Int) {
  require number >= 0, before.score(number) is not none, after.score(number) is none
  require every other in 0..end { other == number or after.score(other) == before.score(other) }
  claim still_waiting(after, end) == still_waiting(before, end) - Int(number < end)

  if end > 0 { one_less_waiting(before, after, number, end - 1) }
}

proof fn breaks_step(position: Int, breaks: Int, length: Int) {
  spec before = breaks_up_to(position, breaks, length)
  spec after = breaks_up_to(position + 1, breaks, length)

  require 0 <= breaks <= length, 0 <= position < length

  claim before <= after <= before + 1
  claim if breaks == length { after == before + 1 }
  claim if 2 * breaks < length { after <= breaks_up_to(position - 1, breaks, length) + 1 }
  claim if 2 * breaks + 1 == length { before == position / 2 and after == (position + 1) / 2 }
}

// Each kind that's owed anything is owed no more than its share of the places in from..horizon,
// except that the kind numbered `lagging` may be short by `slack` more.
proof fn owed_at_most(
  shares: [Int],
  placed: [Int],
  horizon: Int,
  length: Int,
  from: Int,
  lagging: Int,
  slack: Int,
  end: Int,
) {
  require 0 <= end <= shares.size, placed.size == shares.size, from <= horizon, slack >= 0
  require every number, share in shares {
    share >= 0
      and (owed_by(share, placed[number], horizon, length) == 0
        or from * share <= placed[number] * length + if number == lagging { slack } else { 0 })
  }

  decreases end
  claim owed(shares, placed, horizon, length, end) * length
    <= (horizon - from) * shares[..end].sum() + if 0 <= lagging < end { slack } else { 0 }

  if end > 0 {
    owed_at_most(shares, placed, horizon, length, from, lagging, slack, end - 1)
  }
}

// The breaks are at least as dense as the items that go in them.
proof fn breaks_suffice(count: Int, from: Int, to: Int, breaks: Int, length: Int) {
  require 0 <= breaks <= length, length > 0, from <= to, count >= 0
  require count * length <= (to - from) * breaks + if breaks == length { length - 1 } else { 0 }
  claim breaks_up_to(from, breaks, length) + count <= breaks_up_to(to, breaks, length)
}

proof fn starts_on_time(shares: [Int], placed: [Int], length: Int) {
  require are_small(shares, length),
    placed.size == shares.size,
    every count in placed { count == 0 }
  claim is_on_time(shares, placed, [], length)
  claim every share in shares { start_of(0, share, length) == 0 }

  prove every horizon in 0..=length { fits_by(shares, placed, horizon, length) } by {
    if length > 0 {
      owed_at_most(shares, placed, horizon, length, 0, -1, 0, shares.size)
      breaks_suffice(
        owed(shares, placed, horizon, length, shares.size),
        0,
        horizon,
        shares.sum(),
        length,
      )
    }
  }
}

spec fn is_at_break(shares: [Int], position: Int, length: Int) -> Bool {
  position < length
    and breaks_up_to(position + 1, shares.sum(), length)
      == breaks_up_to(position, shares.sum(), length) + 1
}

// If no open kind is owed anything by a horizon, this break isn't needed to meet it.
proof fn break_is_spare(shares: [Int], placed: [Int], turns: [Size?], length: Int, horizon: Int) {
  require is_on_time(shares, placed, turns, length), is_at_break(shares, turns.size, length)
  require turns.size < horizon <= length
  require every number, share in shares {
    if is_open(shares, placed, turns, length, number) {
      owed_by(share, placed[number], horizon, length) == 0
    }
  }

  claim placed.sum() + 1 + owed(shares, placed, horizon, length, shares.size)
    <= breaks_up_to(horizon, shares.sum(), length)

  from = turns.size + 1
  lagging = if turns.last() is some(some(number)) { Int(number) } else { -1 }
  slack = if shares.sum() == length { length - 1 } else { 0 }

  // A kind that isn't open has had its share so far. The one exception is the kind that's sitting
  // out, which was on time a place ago, and so is short by less than one item.
  prove every number, share in shares {
    if not is_open(shares, placed, turns, length, number) {
      from * share <= placed[number] * length + if number == lagging { slack } else { 0 }
    }
  }

  owed_at_most(shares, placed, horizon, length, from, lagging, slack, shares.size)
  breaks_suffice(
    owed(shares, placed, horizon, length, shares.size),
    from,
    horizon,
    shares.sum(),
    length,
  )
}

proof fn all_owed_at_end(shares: [Int], placed: [Int], length: Int, end: Int) {
  require 0 <= end <= shares.size, placed.size == shares.size, length > 0
  claim owed(shares, placed, length, length, end) >= shares[..end].sum() - placed[..end].sum()

  if end > 0 { all_owed_at_end(shares, placed, length, end - 1) }
}

proof fn some_kind_is_open(shares: [Int], placed: [Int], turns: [Size?], length: Int) {
  require is_on_time(shares, placed, turns, length), is_at_break(shares, turns.size, length)
  claim any number in 0..shares.size { is_open(shares, placed, turns, length, number) }

  if every number in 0..shares.size { not is_open(shares, placed, turns, length, number) } {
    break_is_spare(shares, placed, turns, length, length)
    all_owed_at_end(shares, placed, length, shares.size)
  }
}

proof fn placing_pays(
  shares: [Int],
  placed: [Int],
  horizon: Int,
  length: Int,
  number: Int,
  end: Int,
) {
  spec was_owed = owed_by(shares[number], placed[number], horizon, length) > 0

  require 0 <= end <= shares.size, placed.size == shares.size, 0 <= number < shares.size, length > 0
  decreases end

  claim owed(shares, placed.with_item_at(number, placed[number] + 1), horizon, length, end)
    == owed(shares, placed, horizon, length, end) - Int(number < end and was_owed)

  if end > 0 {
    placing_pays(shares, placed, horizon, length, number, end - 1)
  }
}

proof fn owed_once_ended(share: Int, placed: Int, horizon: Int, length: Int) {
  require share > 0, length > 0
  claim (owed_by(share, placed, horizon, length) > 0) == (end_of(placed, share, length) <= horizon)
}

proof fn soonest_takes_turn(
  shares: [Int],
  placed: [Int],
  turns: [Size?],
  length: Int,
  number: Size,
) {
  require is_on_time(shares, placed, turns, length), is_at_break(shares, turns.size, length)
  require is_open(shares, placed, turns, length, number)
  require every other, share in shares {
    if is_open(shares, placed, turns, length, other) {
      end_of(placed[number], shares[number], length) <= end_of(placed[other], share, length)
    }
  }

  claim is_in_stretch(turns.size, placed[number], shares[number], length)
  claim is_on_time(
    shares,
    placed.with_item_at(number, placed[number] + 1),
    turns + [some(number)],
    length,
  )

  next = placed.with_item_at(number, placed[number] + 1)
  prove every horizon in turns.size + 1..=length { fits_by(shares, next, horizon, length) } by {
    // Either this turn pays what's owed by the horizon, or no open kind was owed anything by then.
    placing_pays(shares, placed, horizon, length, number, shares.size)
    owed_once_ended(shares[number], placed[number], horizon, length)
    if horizon < end_of(placed[number], shares[number], length) {
      break_is_spare(shares, placed, turns, length, horizon)
    }
  }
}

proof fn majority_takes_turn(
  shares: [Int],
  placed: [Int],
  turns: [Size?],
  length: Int,
  number: Size,
) {
  require is_on_time(shares, placed, turns, length), turns.size < length
  require breaks_up_to(turns.size + 1, shares.sum(), length) == placed.sum()
  require number < shares.size, shares[number] == 0
  claim is_in_stretch(turns.size, turns.size - placed.sum(), length - shares.sum(), length)
  claim is_on_time(shares, placed, turns + [some(number)], length)
}

proof fn ends_on_time(shares: [Int], placed: [Int], turns: [Size?], length: Int) {
  require is_on_time(shares, placed, turns, length), turns.size == length
  claim placed == shares
}

// The rest carries that over from kinds and stretches to the caller's items and their shares.

proof fn same_counts_have_room(kinds: [Kind], copies: [Kind], distance: Int, length: Int) {
  require has_room(kinds, distance, length), copies.size == kinds.size
  require every number, kind in kinds { copies[number].size == kind.size }
  claim has_room(copies, distance, length) and total(copies) == total(kinds)
}

proof fn not_ahead(turns: [Size?], kinds: [Kind], number: Int, cut: Int) {
  require is_in_stretches(turns, kinds, turns.size), 0 <= number < kinds.size
  require 0 <= cut <= turns.size, turns.size > 0
  decreases cut
  claim (turns_of(turns[..cut], number) - 1) * turns.size < kinds[number].size * cut

  if cut > 0 { not_ahead(turns, kinds, number, cut - 1) }
}

proof fn not_behind(turns: [Size?], kinds: [Kind], number: Int, cut: Int) {
  require is_in_stretches(turns, kinds, turns.size), is_plan(turns, kinds), 0 <= number < kinds.size
  require 0 <= cut <= turns.size, turns.size > 0
  decreases turns.size - cut
  claim kinds[number].size * cut < (turns_of(turns[..cut], number) + 1) * turns.size

  if cut < turns.size { not_behind(turns, kinds, number, cut + 1) }
}

pub proof fn stretches_are_even<T, K: Key>(
  order: [T],
  places: [T?],
  items: [T],
  key: pure fn(T) -> K,
  kinds: [Kind],
  turns: [Size?],
) {
  require is_grouping(kinds, items, key),
    is_plan(turns, kinds),
    is_dealt(places, items, kinds, turns)
  require is_in_stretches(turns, kinds, turns.size), order.size == places.size
  require every at, item in order { identical(places[at], some(item)) }
  claim is_even(order, key)

  opening_is_same(order, places, order.size)
  prove every wanted: K {
    every cut in 1..=order.size {
      is_fair_share(
        with_key(order[..cut], key, wanted).size,
        cut,
        with_key(order, key, wanted).size,
        order.size,
      )
    }
  } by {
    opening_is_same(order, places, cut)
    if kinds.find_where(
      kind => kind.size > 0 and kind[0] < items.size and key(items[kind[0]]) == wanted
    ) is some(number) {
      dealt_so_far(places, items, key, kinds, turns, number, cut)
      dealt_so_far(places, items, key, kinds, turns, number, turns.size)
      not_ahead(turns, kinds, number, cut)
      not_behind(turns, kinds, number, cut)
    } else {
      none_dealt(places, items, key, kinds, turns, wanted, turns.size)
    }
  }
}
