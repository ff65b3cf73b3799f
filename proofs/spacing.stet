part of spacing

spec fn Ready.is_for(self, kind_count: Int) -> Bool {
  @by_index.kind_count() == kind_count and @by_need.kind_count() == kind_count
}

// The kind is ready with this many items left. With 0, it isn't ready.
spec fn Ready.holds(self, number: Int, kind: Kind, left: Int) -> Bool {
  if left == 0 {
    @by_index.score(number) is none and @by_need.score(number) is none
  } else {
    kind.get(kind.size - left) is some(next)
      and @by_index.score(number) is some(index)
      and @by_need.score(number) is some((need, tie_break))
      and index == next
      and need == -left
      and tie_break == next
  }
}

spec fn is_tally(kinds_by_left: [Int], left: [Int]) -> Bool {
  every count, kinds in kinds_by_left { kinds == left.count_of(count) }
}

// The first position that's far enough from all of a kind's turns.
pub spec fn free_from(turns: [Size?], number: Int, distance: Int) -> Int {
  require distance >= 1
  claim result == 0
    or (distance <= result < turns.size + distance
      and turns[result - distance] is some(taken)
      and taken == number)
  claim every at, turn in turns {
    if turn is some(taken) and taken == number { at + distance <= result }
  }

  last = turns.last() else return 0
  if last is some(taken) and taken == number { return turns.size - 1 + distance }
  free_from(turns[..turns.size - 1], number, distance)
}

pub proof fn turn_moves_one(turns: [Size?], turn: Size?, distance: Int) {
  require distance >= 1
  claim every number: Int {
    free_from(turns + [turn], number, distance)
      == if turn is some(taken) and taken == number {
        turns.size + distance
      } else {
        free_from(turns, number, distance)
      }
  }
}

// The kind's last turn is one of the `count` that start at `from`.
spec fn last_is_among(
  played_turns: [Size?],
  number: Int,
  distance: Int,
  from: Int,
  count: Int,
) -> Bool {
  require distance >= 1

  from + distance <= free_from(played_turns, number, distance) < from + count + distance
}

proof fn rest_is_spaced(played_turns: [Size?], turns: [Size?], distance: Int) {
  require is_spaced(played_turns + turns, distance)
  claim is_spaced(turns, distance)
}

spec fn rounds_in(places: Int, distance: Int) -> Int {
  require distance >= 1

  (places - 1) / distance + 1
}

spec fn first_round_in(places: Int, distance: Int) -> Int {
  require distance >= 1

  (places - 1) % distance + 1
}

// What's left still fits: no kind has more items than there are rounds, and the due kinds all have
// a place in this round that they'll be free to take.
spec fn fits_rounds(left: [Int], turns: [Size?], distance: Int, rounds: Int, places: Int) -> Bool {
  require distance >= 1

  left.count_of(rounds) <= places and every number, count in left {
    count < rounds or (count == rounds and free_from(turns, number, distance) < turns.size + places)
  }
}

spec fn is_on_track(left: [Int], turns: [Size?], distance: Int, length: Int) -> Bool {
  require distance >= 1

  rest = length - turns.size
  left.sum() <= rest
    and every count in left { 0 <= count <= rest }
    and (rest == 0
      or fits_rounds(
        left,
        turns,
        distance,
        rounds_in(rest, distance),
        first_round_in(rest, distance),
      ))
}

// The turn goes to a kind that's free, if there is one. In a tight round, none that's free has more
// items left.
spec fn is_good_turn(
  turn: Size?,
  left: [Int],
  turns: [Size?],
  distance: Int,
  is_tight: Bool,
) -> Bool {
  require distance >= 1

  if turn is some(number) {
    number < left.size
      and left[number] > 0
      and free_from(turns, number, distance) <= turns.size
      and every other, count in left {
        if is_tight and free_from(turns, other, distance) <= turns.size { count <= left[number] }
      }
  } else {
    every other, count in left { count == 0 or free_from(turns, other, distance) > turns.size }
  }
}

// No free kind has an earlier item, except in a tight round one that has fewer items left.
spec fn is_first_in_line(
  turn: Size?,
  played_turns: [Size?],
  kinds: [Kind],
  left: [Int],
  turns: [Size?],
  distance: Int,
  is_tight: Bool,
) -> Bool {
  require distance >= 1

  number = turn else return true
  number < left.size and every other, count in left {
    if count > 0
        and free_from(played_turns + turns, other, distance) <= played_turns.size + turns.size
        and (not is_tight or count == left[number]) {
      next_index(kinds, turns, number) <= next_index(kinds, turns, other)
    }
  }
}

proof fn first_in_line_is_earliest(
  turn: Size?,
  played_turns: [Size?],
  kinds: [Kind],
  left: [Int],
  turns: [Size?],
  distance: Int,
  length: Int,
) {
  require distance >= 1, left.size == kinds.size

  spec rounds = rounds_in(length - turns.size, distance)
  spec is_tight = left.count_of(rounds) == first_round_in(length - turns.size, distance)

  require every number, kind in kinds { turns_of(turns, number) + left[number] == kind.size }
  require is_good_turn(turn, left, played_turns + turns, distance, is_tight)
  require is_first_in_line(turn, played_turns, kinds, left, turns, distance, is_tight)
  require if is_tight { turn is some(number) and left[number] == rounds }

  claim is_earliest_turn(turn, played_turns, kinds, turns, distance, length)
}

spec fn after_turn(left: [Int], turn: Size?) -> [Int] {
  if turn is some(number) and number < left.size {
    left.with_item_at(number, left[number] - 1)
  } else {
    left
  }
}

proof fn starts_on_track(
  played_turns: [Size?],
  kinds: [Kind],
  left: [Int],
  distance: Int,
  length: Int,
) {
  require distance >= 1,
    fit_in_lists(kinds),
    has_room_after(played_turns, kinds, distance, length),
    left == kinds.map(kind => kind.size)
  claim is_on_track(left, played_turns, distance, played_turns.size + length)
    and left.sum() == total(kinds)

  // Only the commonest kinds can be due, and they have room. Some callers' proofs need these steps.
  if length > 0 {
    rounds = rounds_in(length, distance)
    places = first_round_in(length, distance)
    peak = peak_of(kinds)
    prove length == (rounds - 1) * distance + places and 1 <= places <= distance
    prove peak.count <= rounds
    prove left.count_of(rounds) == kinds.count(kind => kind.size == rounds)
    prove left.count_of(rounds) <= places by { cases peak.count == rounds }
    prove every number, count in left {
      if count == rounds {
        free_from(played_turns, number, distance) < played_turns.size + places
      }
    }
  }
}

proof fn each_within_sum(left: [Int]) {
  require every count in left { count >= 0 }
  claim left.sum() >= 0 and every count in left { count <= left.sum() }
}

proof fn stays_on_track(turn: Size?, left: [Int], turns: [Size?], distance: Int, length: Int) {
  spec rest = length - turns.size

  require distance >= 1, rest > 0, is_on_track(left, turns, distance, length)
  require is_good_turn(
    turn,
    left,
    turns,
    distance,
    left.count_of(rounds_in(rest, distance)) == first_round_in(rest, distance),
  )

  claim is_on_track(after_turn(left, turn), turns + [turn], distance, length)
  claim if left.sum() == rest { turn is not none }
  claim if left.count_of(rounds_in(rest, distance)) == first_round_in(rest, distance) {
    turn is some(number) and left[number] == rounds_in(rest, distance)
  }

  rounds = rounds_in(rest, distance)
  places = first_round_in(rest, distance)
  next = after_turn(left, turn)

  // A tight round's turn goes to a due kind, since they can't all be waiting.
  if left.count_of(rounds) == places {
    prove turn is some(number) and left[number] == rounds by {
      if not (turn is some(number) and left[number] == rounds) {
        few_wait(left, turns, distance, rounds, places - 1)
        counts_at_most(left, rounds)
      }
    }
  }

  // If all the kinds are waiting, there are too few of them to fill the rounds without a blank.
  if turn is none {
    few_wait(left, turns, distance, 1, distance - 1)
    sum_at_most(left, rounds)
    prove (rounds - 1) * left.count(count => count >= 1) <= (rounds - 1) * distance
    prove left.sum() < rest
  }

  prove next.sum() <= rest - 1
  prove next.count_of(rounds) <= places - 1
  each_within_sum(next)
  if rest > 1 {
    next_place(rest, distance)

    // A new round has room for its due kinds, or what's left would be more than the places.
    if places == 1 {
      sum_at_least(next, rounds - 1)
      prove next.count_of(rounds - 1) <= distance
    }
  }
}

proof fn next_place(rest: Int, distance: Int) {
  require distance >= 1, rest > 1
  claim if first_round_in(rest, distance) > 1 {
    rounds_in(rest - 1, distance) == rounds_in(rest, distance)
      and first_round_in(rest - 1, distance) == first_round_in(rest, distance) - 1
  } else {
    rounds_in(rest - 1, distance) == rounds_in(rest, distance) - 1
      and first_round_in(rest - 1, distance) == distance
  }
}

// One kind comes free at each place, so few can be waiting for the next few.
proof fn few_wait(left: [Int], turns: [Size?], distance: Int, least: Int, longest: Int) {
  require distance >= 1, longest >= 0
  require every number, count in left {
    if count >= least {
      turns.size < free_from(turns, number, distance) <= turns.size + longest
    }
  }

  claim left.count(count => count >= least) <= longest

  few_fit(
    left,
    count => count >= least,
    range_list(0, left.size).map(number => free_from(turns, number, distance)),
    turns.size + 1,
    turns.size + longest + 1,
  )
}

proof fn counts_at_most(left: [Int], least: Int) {
  claim left.count_of(least) <= left.count(count => count >= least)
}

proof fn sum_at_most(left: [Int], most: Int) {
  require most >= 1, every count in left { 0 <= count <= most }
  claim left.sum() <= (most - 1) * left.count(count => count >= 1) + left.count_of(most)

  if left.size > 0 { sum_at_most(left[..left.size - 1], most) }
}

proof fn sum_at_least(left: [Int], each: Int) {
  require every count in left { count >= 0 }
  claim left.sum() >= each * left.count_of(each)

  if left.size > 0 { sum_at_least(left[..left.size - 1], each) }
}
