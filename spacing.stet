// Decides which kind goes in each place, so that no kind comes back too soon.
//
// Cut the places that are left into rounds of `distance`, counting from the end, so that only the
// current round may be short. A kind can appear once in a round, so one that has an item left for
// every round is *due* in this one. While the round has more places than due kinds, any kind that
// has waited long enough can go next, and the rest will still fit. Otherwise a due kind has to.
// Within that rule the earliest item goes first, so the caller's order changes only where it must.

import ./counting { peak_of }
import ./kinds { Kind }
import ./queue { Queue }

// The kinds that have an item left, and have waited long enough to go next.
type Ready { by_index: Queue<Int>, by_need: Queue<(Int, Int)> }

fn Ready.add(edit self, number: Size, kind: Kind, left: Size) {
  next = kind[kind.size - left]
  @by_index.put(number, next)
  @by_need.put(number, (-left, next))
}

fn Ready.remove(edit self, number: Size) {
  @by_index.remove(number)
  @by_need.remove(number)
}

// Returns the number of the kind for each place, or none for a blank. The counts have to allow the
// distance in a list of this length.
pub fn space_out(kinds: [Kind], distance: Int, length: Size) -> List<Size?> {
  require distance >= 1

  var left = kinds.map(kind => kind.size)
  var kinds_by_left = List.filled(peak_of(kinds).count + 1, 0)
  var ready = Ready { by_index: Queue.new(kinds.size), by_need: Queue.new(kinds.size) }
  for number, kind in kinds {
    kinds_by_left[kind.size] += 1
    ready.add(number, kind, kind.size)
  }

  var turns = List<Size?>()
  for position in 0..length {
    if position >= distance and turns[position - distance] is some(rested) and left[rested] > 0 {
      ready.add(rested, kinds[rested], left[rested])
    }

    rounds = (length - position - 1) / distance + 1
    places_in_round = (length - position - 1) % distance + 1
    is_tight = kinds_by_left.get(rounds) == places_in_round
    turn = if is_tight { ready.by_need.first() } else { ready.by_index.first() }
    turns.push(turn)

    number = turn else continue
    ready.remove(number)
    kinds_by_left[left[number]] -= 1
    left[number] -= 1
    kinds_by_left[left[number]] += 1
  }

  turns
}
