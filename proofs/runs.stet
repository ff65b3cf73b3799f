part of spreading

// The proof that no order has shorter runs than a spread.

// No other kind has two turns in a row, and the majority has none at a break.
spec fn only_majority_repeats(turns: [Size?], majority: Int?, breaks: Int, length: Int) -> Bool {
  every at, turn in turns {
    if turn is some(number) and majority == Int(number) {
      breaks_up_to(at + 1, breaks, length) <= breaks_up_to(at, breaks, length)
    } else {
      at == 0 or turns[at - 1] != turn
    }
  }
}

proof fn breaks_keep_runs_short(turns: [Size?], kinds: [Kind], majority: Int?, breaks: Int) {
  require only_majority_repeats(turns, majority, breaks, turns.size), breaks >= 0
  require every number, kind in kinds {
    kind.size > 0 and (majority != number or kind.size + breaks == turns.size)
  }

  claim runs_are_short(turns, kinds)

  prove every from in 0..turns.size {
    every to in from + 1..=turns.size {
      if turns[from] is some(number) and number < kinds.size and repeats(turns, from, to) {
        (to - from - 1) * (turns.size - kinds[number].size + 1) < kinds[number].size
      }
    }
  } by {
    if turns[from] is some(taken) and majority == Int(taken) {
      run_has_no_break(turns, majority, breaks, from, to)
    }
  }
}

proof fn run_has_no_break(turns: [Size?], majority: Int?, breaks: Int, from: Int, to: Int) {
  require only_majority_repeats(turns, majority, breaks, turns.size), repeats(turns, from, to)
  require turns[from] is some(number) and majority == Int(number)
  decreases to
  claim breaks_up_to(to, breaks, turns.size) <= breaks_up_to(from, breaks, turns.size)

  if to > from + 1 { run_has_no_break(turns, majority, breaks, from, to - 1) }
}

proof fn spaced_runs_are_short(turns: [Size?], kinds: [Kind], distance: Int) {
  require is_spaced(turns, distance), distance >= 2, every kind in kinds { kind.size > 0 }
  require every turn in turns { turn is not none }
  claim runs_are_short(turns, kinds)
}

pub proof fn short_runs_are_shortest<T, K: Key>(
  order: [T],
  places: [T?],
  items: [T],
  key: pure fn(T) -> K,
  kinds: [Kind],
  turns: [Size?],
) {
  require is_grouping(kinds, items, key),
    is_plan(turns, kinds),
    is_dealt(places, items, kinds, turns)
  require runs_are_short(turns, kinds), order.size == places.size, order.size == items.size
  require every at, item in order { identical(places[at], some(item)) }
  claim has_shortest_runs(order, items, key)

  dealing_keeps_items(places, items, key, kinds, turns)
  prove every other: List<T> {
    every length in 1..=order.size {
      if is_permutation(other, items) and has_run(order, key, length) {
        has_run(other, key, length)
      }
    }
  } by {
    prove every start in 0..order.size {
      if is_run(order, key, start, start + length) { has_run(other, key, length) }
    } by {
      prove repeats(turns, start, start + length)
      if turns[start] is some(number) {
        wanted = key_of(kinds[number], items, key)
        count = kinds[number].size
        prove (length - 1) * (turns.size - count + 1) < count
        permutation_filter(other, items, item => key(item) == wanted)
        run_is_needed(other, key, wanted, length)
      }
    }
  }
}

// How many items at the end of the order have this key.
spec fn last_run<T, K: Key>(order: [T], key: pure fn(T) -> K, wanted: K) -> Int {
  claim 0 <= result <= order.size
  claim every at in order.size - result..order.size { key(order[at]) == wanted }

  last = order.last() else return 0
  if key(last) == wanted { last_run(order[..order.size - 1], key, wanted) + 1 } else { 0 }
}

// Without a run of this length, each other item can only close a shorter one.
proof fn run_is_needed<T, K: Key>(order: [T], key: pure fn(T) -> K, wanted: K, length: Int) {
  spec count = with_key(order, key, wanted).size

  require length >= 1, (length - 1) * (order.size - count + 1) < count

  claim has_run(order, key, length)

  if not has_run(order, key, length) { runs_add_up(order, key, wanted, length, order.size) }
}

proof fn runs_add_up<T, K: Key>(
  order: [T],
  key: pure fn(T) -> K,
  wanted: K,
  length: Int,
  end: Int,
) {
  spec count = with_key(order[..end], key, wanted).size

  require length >= 1, not has_run(order, key, length), 0 <= end <= order.size
  decreases end

  claim last_run(order[..end], key, wanted) < length
  claim count <= (length - 1) * (end - count) + last_run(order[..end], key, wanted)

  if end > 0 {
    runs_add_up(order, key, wanted, length, end - 1)
    prove not is_run(order, key, end - length, end)
  }
}
