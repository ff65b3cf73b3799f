// Decides which kind goes in each place, so that no kind comes back too soon.
//
// Cut the places that are left into rounds of `distance`, counting from the end, so that only the
// current round may be short. A kind can appear once in a round, so one that has an item left for
// every round is *due* in this one. While the round has more places than due kinds, any kind that
// has waited long enough can go next, and the rest will still fit. Otherwise a due kind has to.
// Within that rule the earliest item goes first, so the caller's order changes only where it must.

part proofs/earliest, proofs/spacing

import ./counting { fit_in_lists, last_items_need_room, peak_of }
import ./distance { PositiveDistance, as_positive }
import ./kinds {
  Kind, dealing_keeps_items, dealt_so_far, is_dealt, is_grouping, is_plan, key_of, kind_is_found,
  kind_with, total, turns_of,
}
import ./past { are_last_turns, has_one_turn_each, has_room_after }
import ./proofs/list_facts { count_around }
import ./proofs/pigeonhole { few_fit }
import ./queue { Queue }
import ./rules {
  is_clear_of, is_earliest, is_earliest_after, is_solution, is_solution_after, items_in, source_of,
  with_key,
}

// The kinds that have an item left, and have waited long enough to go next.
type Ready { by_index: Queue<Int>, by_need: Queue<(Int, Int)> }

fn Ready.add(edit self, number: Size, kind: Kind, left: Size) {
  next = kind[kind.size - left]
  @by_index.put(number, next)
  @by_need.put(number, (-left, next))
}

fn Ready.remove(edit self, number: Size) {
  @by_index.remove(number)
  @by_need.remove(number)
}

pub spec fn is_spaced(turns: [Size?], distance: Int) -> Bool {
  every later in 0..turns.size {
    every earlier in 0..later {
      if turns[later] is not none and turns[later] == turns[earlier] { later - earlier >= distance }
    }
  }
}

// How many items each kind has left after these turns.
pub spec fn left_after(kinds: [Kind], turns: [Size?]) -> [Int] {
  claim result.size == kinds.size
  claim every number, kind in kinds { result[number] == kind.size - turns_of(turns, number) }

  range_list(0, kinds.size)
    .map(number => (kinds.get(number)?.size else 0) - turns_of(turns, number))
}

// The index of a kind's next item after these turns.
pub spec fn next_index(kinds: [Kind], turns: [Size?], number: Int) -> Int {
  kind = kinds.get(number) else return -1
  kind.get(turns_of(turns, number)) else -1
}

// The kind has an item left and has waited long enough, and it's due if the round is tight.
pub spec fn may_go(
  played_turns: [Size?],
  kinds: [Kind],
  turns: [Size?],
  distance: Int,
  length: Int,
  number: Int,
) -> Bool {
  require distance >= 1

  left = left_after(kinds, turns)
  rounds = rounds_in(length - turns.size, distance)
  0 <= number < kinds.size
    and left[number] > 0
    and free_from(played_turns + turns, number, distance) <= played_turns.size + turns.size
    and (left[number] >= rounds
      or left.count_of(rounds) != first_round_in(length - turns.size, distance))
}

// Of the kinds that may go after these turns, this is the one with the earliest item.
pub spec fn is_earliest_turn(
  turn: Size?,
  played_turns: [Size?],
  kinds: [Kind],
  turns: [Size?],
  distance: Int,
  length: Int,
) -> Bool {
  opaque

  require distance >= 1

  (if turn is some(number) {
    may_go(played_turns, kinds, turns, distance, length, number)
  } else {
    true
  })
    and every other in 0..kinds.size {
      if may_go(played_turns, kinds, turns, distance, length, other) {
        turn is some(number) and next_index(kinds, turns, number) <= next_index(kinds, turns, other)
      }
    }
}

pub spec fn takes_earliest(
  played_turns: [Size?],
  turns: [Size?],
  kinds: [Kind],
  distance: Int,
  length: Int,
) -> Bool {
  require distance >= 1

  every at, turn in turns {
    is_earliest_turn(turn, played_turns, kinds, turns[..at], distance, length)
  }
}

// Returns the number of the kind for each place, or none for a blank. The places follow
// `played_turns`, in which a kind has at most one turn. The counts and the waits have to allow the
// distance in a list of this length.
internal fn space_out(
  played_turns: [Size?],
  kinds: [Kind],
  distance: PositiveDistance,
  length: Size,
) -> List<Size?> {
  proved require has_room_after(played_turns, kinds, distance, length),
    has_one_turn_each(played_turns, kinds)
  proved require every kind in kinds { kind.size > 0 }
  claim result.size == length
  claim is_plan(result, kinds)
    and is_spaced(result, distance)
    and is_spaced(played_turns + result, distance)
  claim takes_earliest(played_turns, result, kinds, distance, length)
  claim if total(kinds) == length {
    every turn in result { turn is not none }
  }

  claim never panics

  var left = kinds.map(kind => kind.size)
  var kinds_by_left = List.filled(peak_of(kinds).count + 1, 0)
  var ready = Ready { by_index: Queue.new(kinds.size), by_need: Queue.new(kinds.size) }
  for number, kind in kinds {
    invariant is_tally(kinds_by_left, left[..number])
      and every count in left { count < kinds_by_left.size }
    invariant ready.is_for(kinds.size)
    invariant every other in 0..kinds.size {
      ready.holds(other, kinds[other], if other < number { left[other] } else { 0 })
    }

    kinds_by_left[kind.size] += 1
    ready.add(number, kind, kind.size)
  }

  // A kind that played in the last `distance` places becomes ready in the loop, as any other does.
  resting = played_turns.last_items(distance)
  for at, turn in resting {
    invariant ready.is_for(kinds.size)
    invariant every other in 0..kinds.size {
      ready.holds(
        other,
        kinds[other],
        if last_is_among(played_turns, other, distance, played_turns.size - resting.size, at) {
          0
        } else {
          left[other]
        },
      )
    }

    prove played_turns[played_turns.size - resting.size + at] == turn
    if turn is some(number) { ready.remove(number) }
  }

  var turns = List<Size?>()
  proof starts_on_track(played_turns, kinds, left, distance, length)
  for position in 0..length {
    invariant turns.size == position and left.size == kinds.size and ready.is_for(kinds.size)
    invariant is_tally(kinds_by_left, left)
      and every count in left { 0 <= count < kinds_by_left.size }
    invariant every turn in turns {
      if turn is some(number) { number < kinds.size }
    }

    invariant every number, kind in kinds { turns_of(turns, number) + left[number] == kind.size }
    invariant is_spaced(played_turns + turns, distance)
      and takes_earliest(played_turns, turns, kinds, distance, length)
    invariant every number in 0..kinds.size {
      ready.holds(
        number,
        kinds[number],
        if free_from(played_turns + turns, number, distance)
            < max(played_turns.size + position, 1) {
          left[number]
        } else {
          0
        },
      )
    }

    invariant is_on_track(left, played_turns + turns, distance, played_turns.size + length)
    invariant if total(kinds) == length {
      left.sum() == length - position and every turn in turns { turn is not none }
    }

    spec history = played_turns + turns
    if turn_at(position - distance, played_turns, turns) is some(rested) and left[rested] > 0 {
      ready.add(rested, kinds[rested], left[rested])
    }

    prove every number in 0..kinds.size {
      ready.holds(
        number,
        kinds[number],
        if free_from(history, number, distance) <= history.size { left[number] } else { 0 },
      )
    }

    rounds = (length - position - 1) / distance + 1
    places_in_round = (length - position - 1) % distance + 1
    is_tight = kinds_by_left.get(rounds) == places_in_round
    prove is_tight == (left.count_of(rounds) == places_in_round)
    turn = if is_tight { ready.by_need.first() } else { ready.by_index.first() }
    prove is_good_turn(turn, left, history, distance, is_tight)
    proof stays_on_track(turn, left, history, distance, played_turns.size + length)
    prove is_first_in_line(turn, played_turns, kinds, left, turns, distance, is_tight)
    proof first_in_line_is_earliest(turn, played_turns, kinds, left, turns, distance, length)
    proof turn_moves_one(history, turn, distance)
    turns.push(turn)
    prove played_turns + turns == history + [turn]

    number = turn else continue
    ready.remove(number)
    kinds_by_left[left[number]] -= 1
    left[number] -= 1
    kinds_by_left[left[number]] += 1
  }

  proof rest_is_spaced(played_turns, turns, distance)
  turns
}

// The turn at a position, which is negative for a played place.
fn turn_at(position: Int, played_turns: [Size?], turns: [Size?]) -> Size? {
  proved require position < turns.size
  claim result
    == if played_turns.size + position >= 0 {
      (played_turns + turns)[played_turns.size + position]
    } else {
      none
    }

  if position >= 0 { turns[position] } else { try played_turns.get(played_turns.size + position) }
}
