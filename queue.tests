type Kind = Int where 0 <= it < 7
type Score = Int where 0 <= it < 4  // With so few, scores often tie.
type Step = put(Kind, Score) | remove(Kind)

expect Queue<Int>.new(0).first() is none

test "a queue agrees with a search of every score" (last_kind: Kind, steps: List<Step>) {
  kind_count = last_kind + 1
  var queue = Queue<Int>.new(kind_count), scores: List<Int?> = List.filled(kind_count, none)
  for step in steps {
    match step {
      :put(kind, score) => {
        queue.put(kind % kind_count, score)
        scores[kind % kind_count] = score
      }
      :remove(kind) => {
        queue.remove(kind % kind_count)
        scores[kind % kind_count] = none
      }
    }

    lowest = scores.filter_map(score => score).min()
    expect queue.first() == scores.find_where(score => score is not none and score == lowest)
    expect queue.first_up_to(1)
      == if lowest is some(score) and score <= 1 { queue.first() } else { none }
  }
}
