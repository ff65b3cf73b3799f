// Decides which kind goes in each place, so that each is spread over the whole list.
//
// A kind with n items cuts the list into n equal stretches, one for each item. Each place goes to
// the kind whose stretch has begun and ends soonest, which gets every item into its own stretch.
// Sorting the items by their ideal positions wouldn't do, as it puts all the rare kinds in the
// middle, and pushes the common ones out to the ends.

import ./kinds { Kind }
import ./queue { Queue }

// Returns the number of the kind for each place, with no blanks. `length` counts all the items.
pub fn spread_out(kinds: [Kind], length: Size) -> List<Size?> {
  var placed = List.filled(kinds.size, 0)
  var waiting = Queue<Int>.new(kinds.size), ready = Queue<(Int, Int)>.new(kinds.size)
  for number, _ in kinds { waiting.put(number, 0) }

  var turns = List<Size?>()
  for position in 0..length {
    while waiting.first_up_to(position) is some(number) {
      count = kinds[number].size
      waiting.remove(number)

      // The commoner kind wins a tie, since a delay upsets its short gaps more.
      ready.put(number, (stretch_end(placed[number], count, length), -count))
    }

    number = ready.first() else panic("some kind is behind its share, so its stretch has begun")
    turns.push(number)
    ready.remove(number)
    placed[number] += 1
    count = kinds[number].size
    if placed[number] < count {
      waiting.put(number, stretch_start(placed[number], count, length))
    }
  }

  turns
}

// A place that two stretches share belongs to both.
fn stretch_start(stretch: Int, count: Size, length: Size) -> Int {
  length.mul_div(stretch, count, :floor) else panic("a stretch is inside the list")
}

fn stretch_end(stretch: Int, count: Size, length: Size) -> Int {
  length.mul_div(stretch + 1, count, :ceiling) else panic("a stretch is inside the list")
}
