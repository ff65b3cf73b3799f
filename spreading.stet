// Decides which kind goes in each place, so that each is spread over the whole list.
//
// A kind with n items cuts the list into n equal stretches, one for each item. Each place goes to
// the kind whose stretch has begun and ends soonest, which gets every item into its own stretch.
// Sorting the items by their ideal positions wouldn't do, as it puts all the rare kinds in the
// middle, and pushes the common ones out to the ends.
//
// Neighboring stretches touch, so a kind also sits out the place after each of its turns. That
// never makes it late if it has at most half of the items. A kind that has more can't sit out, so
// it takes fixed places instead, in runs that are as short as they can be.

part proofs/runs, proofs/spreading, proofs/ties, proofs/widening

import ./counting { has_room, peak_of }
import ./kinds {
  Kind, are_in, are_in_order, dealing_keeps_items, dealt_so_far, is_dealt, is_grouping, is_plan,
  item_for, key_of, kind_is_found, kind_with, lists, none_dealt, total, turns_of,
}
import ./proofs/list_facts { indexes_are_ranked, later_has_more_before, opening_is_same }
import ./proofs/unchanged { earliest_is_unique }
import ./queue { Queue }
import ./rules {
  appears_first, as_places, has_run, has_shortest_runs, has_ties_in_order, indexes_of, is_earliest,
  is_even, is_fair_share, is_run, is_solution, is_uneven_at, items_in, takes_turns, with_key,
}
import ./spacing {
  earliest_turns_give_earliest, free_from, is_earliest_turn, is_spaced, may_go, space_out,
  takes_earliest, turn_moves_one,
}

// There are no blanks, and each turn is in its own stretch.
pub spec fn is_in_stretches(turns: [Size?], kinds: [Kind], length: Int) -> Bool {
  every at, turn in turns {
    turn is some(number)
      and number < kinds.size
      and is_in_stretch(at, turns_of(turns[..at], number), kinds[number].size, length)
  }
}

pub spec fn is_in_stretch(position: Int, stretch: Int, count: Int, length: Int) -> Bool {
  stretch * length < (position + 1) * count and position * count < (stretch + 1) * length
}

// No kind has so many items that two of them have to touch.
pub spec fn can_alternate(kinds: [Kind], length: Int) -> Bool {
  every kind in kinds { 2 * kind.size <= length + 1 }
}

// The other kinds' items can cut a kind's into one more run than there are of them. No run is
// longer than an equal share of that, rounded up.
pub spec fn runs_are_short(turns: [Size?], kinds: [Kind]) -> Bool {
  opaque

  every from in 0..turns.size {
    every to in from + 1..=turns.size {
      if turns[from] is some(number) and number < kinds.size and repeats(turns, from, to) {
        (to - from - 1) * (turns.size - kinds[number].size + 1) < kinds[number].size
      }
    }
  }
}

spec fn repeats(turns: [Size?], from: Int, to: Int) -> Bool {
  0 <= from < to <= turns.size and every at in from..to { turns[at] == turns[from] }
}

// Of two kinds with the same count, the one with the lower number is never behind.
pub spec fn ties_are_in_order(turns: [Size?], kinds: [Kind]) -> Bool {
  opaque

  every b in 0..kinds.size {
    every a in 0..b {
      if kinds[a].size == kinds[b].size { leads(turns, a, b) }
    }
  }
}

spec fn leads(turns: [Size?], a: Int, b: Int) -> Bool {
  every cut in 0..=turns.size { turns_of(turns[..cut], b) <= turns_of(turns[..cut], a) }
}

// Each kind lists the positions of its turns, in rising order.
spec fn are_positions(positions: [Kind], turns: [Size?]) -> Bool {
  every number, kind in positions {
    kind.size == turns_of(turns, number) and every rank, position in kind {
      turns.get(position) is some(some(taken))
        and taken == number
        and turns_of(turns[..position], number) == rank
    }
  }
}

// Spacing these turns out to the distance would push one out of its stretch.
pub spec fn is_too_wide(distance: Int, turns: [Size?], kinds: [Kind]) -> Bool {
  any positions: List<Kind> {
    any wider: List<Size?> { is_failed_widening(wider, positions, distance, turns, kinds) }
  }
}

spec fn is_failed_widening(
  wider: [Size?],
  positions: [Kind],
  distance: Int,
  turns: [Size?],
  kinds: [Kind],
) -> Bool {
  opaque

  distance >= 1
    and positions.size == kinds.size
    and are_positions(positions, turns)
    and wider.size == turns.size
    and is_plan(wider, positions)
    and is_spaced(wider, distance)
    and takes_earliest([], wider, positions, distance, wider.size)
    and not is_in_stretches(wider, kinds, wider.size)
}

// Returns the number of the kind for each place, with no blanks. `length` counts all the items.
internal fn spread_out(kinds: [Kind], length: Size) -> List<Size?> {
  proved require are_in(kinds, length), total(kinds) == length
  claim result.size == length
  claim is_plan(result, kinds) and is_in_stretches(result, kinds, length)
  claim if can_alternate(kinds, length) { is_spaced(result, 2) }
  claim runs_are_short(result, kinds) and ties_are_in_order(result, kinds)
  claim if peak_of(kinds).widest_in(length) is some(widest) {
    is_spaced(result, widest) or is_too_wide(widest, result, kinds)
  }

  claim never panics

  even = fill_stretches(kinds, length)

  // Items go early in their stretches, as in ababacd. Moving them out to the widest distance gives
  // abcabda, which reaches the end of the list too. But it can push an item out of its stretch.
  widest = peak_of(kinds).widest_in(length) else return even
  if widest <= 2 { return even }
  positions = positions_in(even, kinds.size)
  proof same_counts_have_room(kinds, positions, widest, length)
  wider = space_out([], positions, widest, length)
  proof spaced_runs_are_short(wider, kinds, widest)
  proof spacing_keeps_ties(wider, even, kinds, positions, widest)
  if stays_in_stretches(wider, kinds) { return wider }
  prove is_failed_widening(wider, positions, widest, even, kinds)
  even
}

fn positions_in(turns: [Size?], kind_count: Size) -> List<Kind> {
  proved require every turn in turns {
    if turn is some(number) { number < kind_count }
  }

  claim never panics
  claim result.size == kind_count
  claim are_positions(result, turns)

  var positions = List.filled(kind_count, List<Size>())
  for position, turn in turns {
    if turn is some(number) { positions[number].push(position) }
  }

  positions
}

fn stays_in_stretches(turns: [Size?], kinds: [Kind]) -> Bool {
  proved require is_plan(turns, kinds)
  claim result == is_in_stretches(turns, kinds, turns.size)
  claim never panics

  var placed = List.filled(kinds.size, 0)
  for position, turn in turns {
    invariant placed.size == kinds.size and is_in_stretches(turns[..position], kinds, turns.size)
    invariant every number, count in placed { count == turns_of(turns[..position], number) }

    number = turn else return false
    count = kinds[number].size
    if position < stretch_start(placed[number], count, turns.size) { return false }
    if position >= stretch_end(placed[number], count, turns.size) { return false }
    placed[number] += 1
  }

  true
}

fn fill_stretches(kinds: [Kind], length: Size) -> List<Size?> {
  proved require are_in(kinds, length), total(kinds) == length
  claim result.size == length
  claim is_plan(result, kinds) and is_in_stretches(result, kinds, length)
  claim if can_alternate(kinds, length) { is_spaced(result, 2) }
  claim runs_are_short(result, kinds) and ties_are_in_order(result, kinds)
  claim never panics

  var placed = List.filled(kinds.size, 0)
  var waiting = Queue<Int>.new(kinds.size), ready = Queue<(Int, Int)>.new(kinds.size)
  majority = kinds.find_where(kind => 2 * kind.size > length)
  spec shares = shares_of(kinds, majority)
  proof shares_are_small(kinds, majority, length)
  for number, _ in kinds {
    invariant waiting.kind_count() == kinds.size
    invariant every other in 0..kinds.size {
      waiting.score(other) == if other < number and shares[other] > 0 { some(0) } else { none }
    }

    if number != majority { waiting.put(number, 0) }
  }

  var turns = List<Size?>()
  proof starts_on_time(shares, placed, length)
  for position in 0..length {
    invariant turns.size == position and is_on_time(shares, placed, turns, length)
    invariant is_queued(waiting, ready, shares, placed, turns, length)
    invariant if majority is some(number) { turns_of(turns, number) == position - placed.sum() }
    invariant if can_alternate(kinds, length) { is_spaced(turns, 2) }
    invariant if majority is some(number) and can_alternate(kinds, length) {
      2 * shares.sum() + 1 == length and free_from(turns, number, 2) <= position + position % 2
    }

    invariant only_majority_repeats(turns, majority, shares.sum(), length)

    // Tied kinds get equal scores in `ready`, where the lower number wins.
    invariant ties_are_in_order(turns, kinds)

    proof breaks_step(position, shares.sum(), length)
    if majority is some(number) and not is_break(position, length - kinds[number].size, length) {
      proof majority_takes_turn(shares, placed, turns, length, number)
      proof turn_moves_one(turns, number, 2)
      proof turn_keeps_ties(turns, kinds, number)
      turns.push(number)
      continue
    }

    while waiting.first_up_to(position) is some(number) {
      invariant is_queued(waiting, ready, shares, placed, turns, length)
      decreases still_waiting(waiting, kinds.size)

      spec before = waiting
      count = kinds[number].size
      waiting.remove(number)

      // The commoner kind wins a tie, since a delay upsets its short gaps more.
      ready.put(number, (stretch_end(placed[number], count, length), -count))
      proof one_less_waiting(before, waiting, number, kinds.size)
    }

    prove every other in 0..kinds.size {
      is_open(shares, placed, turns, length, other) == (ready.score(other) is not none)
    }

    proof some_kind_is_open(shares, placed, turns, length)
    prove ready.first() is some(first) and is_open(shares, placed, turns, length, first)
    number = ready.first() else panic("some kind is behind its share, so its stretch has begun")
    prove 0 <= placed[number] < kinds[number].size
    proof soonest_takes_turn(shares, placed, turns, length, number)
    proof turn_moves_one(turns, number, 2)
    prove every other in 0..number {
      if kinds[other].size == kinds[number].size {
        turns_of(turns, other) != turns_of(turns, number)
      }
    } by {
      tied_leader_is_free(turns, kinds, other, number, 2)
      prove if placed[other] == placed[number] { ready.score(other) == ready.score(number) }
    }

    turns.push(number)
    ready.remove(number)
    placed[number] += 1
    count = kinds[number].size
    if placed[number] < count {
      waiting.put(number, max(stretch_start(placed[number], count, length), position + 2))
    }
  }

  proof ends_on_time(shares, placed, turns, length)
  proof breaks_keep_runs_short(turns, kinds, majority, shares.sum())
  turns
}

// Says whether a place is one of the `breaks` that cut the majority into nearly equal runs. Imagine
// one more break just past the end, so that every run ends with one, and share those out evenly.
fn is_break(position: Size, breaks: Size, length: Size) -> Bool {
  proved require position < length

  breaks_before(position + 1, breaks, length) > breaks_before(position, breaks, length)
}

fn breaks_before(position: Int, breaks: Size, length: Size) -> Int {
  proved require 0 <= position <= length
  claim result == breaks_up_to(position, breaks, length)
  claim never panics

  (breaks + 1).mul_div(position, length + 1, :floor) else panic("the place is inside the list")
}

// A place that two stretches share belongs to both.
fn stretch_start(stretch: Int, count: Size, length: Size) -> Int {
  proved require 0 <= stretch < count
  claim result == start_of(stretch, count, length)
  claim never panics

  length.mul_div(stretch, count, :floor) else panic("a stretch is inside the list")
}

fn stretch_end(stretch: Int, count: Size, length: Size) -> Int {
  proved require 0 <= stretch < count
  claim result == end_of(stretch, count, length)
  claim never panics

  length.mul_div(stretch + 1, count, :ceiling) else panic("a stretch is inside the list")
}
