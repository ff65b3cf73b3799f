// Decides which kind goes in each place, so that each is spread over the whole list.
//
// A kind with n items cuts the list into n equal stretches, one for each item. Each place goes to
// the kind whose stretch has begun and ends soonest, which gets every item into its own stretch.
// Sorting the items by their ideal positions wouldn't do, as it puts all the rare kinds in the
// middle, and pushes the common ones out to the ends.
//
// Neighboring stretches touch, so a kind also sits out the place after each of its turns. That
// never makes it late if it has at most half of the items. A kind that has more can't sit out, so
// it takes fixed places instead, in runs that are as short as they can be.

import ./counting { peak_of }
import ./kinds { Kind }
import ./queue { Queue }
import ./spacing { space_out }

// Returns the number of the kind for each place, with no blanks. `length` counts all the items.
pub fn spread_out(kinds: [Kind], length: Size) -> List<Size?> {
  even = fill_stretches(kinds, length)

  // Items go early in their stretches, as in ababacd. Moving them out to the widest distance gives
  // abcabda, which reaches the end of the list too. But it can push an item out of its stretch.
  widest = peak_of(kinds).widest_in(length) else return even
  if widest <= 2 { return even }
  wider = space_out(positions_in(even, kinds.size), widest, length)
  if stays_in_stretches(wider, kinds) { wider } else { even }
}

fn positions_in(turns: [Size?], kind_count: Size) -> List<Kind> {
  var positions = List.filled(kind_count, List<Size>())
  for position, turn in turns {
    if turn is some(number) { positions[number].push(position) }
  }

  positions
}

fn stays_in_stretches(turns: [Size?], kinds: [Kind]) -> Bool {
  var placed = List.filled(kinds.size, 0)
  for position, turn in turns {
    number = turn else return false
    count = kinds[number].size
    if position < stretch_start(placed[number], count, turns.size) { return false }
    if position >= stretch_end(placed[number], count, turns.size) { return false }
    placed[number] += 1
  }

  true
}

fn fill_stretches(kinds: [Kind], length: Size) -> List<Size?> {
  var placed = List.filled(kinds.size, 0)
  var waiting = Queue<Int>.new(kinds.size), ready = Queue<(Int, Int)>.new(kinds.size)
  majority = kinds.find_where(kind => 2 * kind.size > length)
  for number, _ in kinds {
    if number != majority { waiting.put(number, 0) }
  }

  var turns = List<Size?>()
  for position in 0..length {
    if majority is some(number) and not is_break(position, length - kinds[number].size, length) {
      turns.push(number)
      continue
    }

    while waiting.first_up_to(position) is some(number) {
      count = kinds[number].size
      waiting.remove(number)

      // The commoner kind wins a tie, since a delay upsets its short gaps more.
      ready.put(number, (stretch_end(placed[number], count, length), -count))
    }

    number = ready.first() else panic("some kind is behind its share, so its stretch has begun")
    turns.push(number)
    ready.remove(number)
    placed[number] += 1
    count = kinds[number].size
    if placed[number] < count {
      waiting.put(number, max(stretch_start(placed[number], count, length), position + 2))
    }
  }

  turns
}

// Says whether a place is one of the `breaks` that cut the majority into nearly equal runs. Imagine
// one more break just past the end, so that every run ends with one, and share those out evenly.
fn is_break(position: Size, breaks: Int, length: Size) -> Bool {
  breaks_before(position + 1, breaks, length) > breaks_before(position, breaks, length)
}

fn breaks_before(position: Int, breaks: Int, length: Size) -> Int {
  (breaks + 1).mul_div(position, length + 1, :floor) else panic("the place is inside the list")
}

// A place that two stretches share belongs to both.
fn stretch_start(stretch: Int, count: Size, length: Size) -> Int {
  length.mul_div(stretch, count, :floor) else panic("a stretch is inside the list")
}

fn stretch_end(stretch: Int, count: Size, length: Size) -> Int {
  length.mul_div(stretch + 1, count, :ceiling) else panic("a stretch is inside the list")
}
