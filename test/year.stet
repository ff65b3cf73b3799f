// Runs README.md's loop for a year, and checks that a late hour takes no longer than an early one.
import apart
import ./support/checks { confirm }

const songs_per_hour = 15
const hours = 8760

fn main() {
  var played = List<Int>(), held = List<Int>(), times = List<Duration>()
  for hour in 0..hours {
    songs = List.filled_by(songs_per_hour, at => hour * songs_per_hour + at)
    start = Clock.monotonic()
    batch = apart.hold_back_with_limit(played, held + songs, song => song % 20, 4, songs_per_hour)
    played += batch.order
    held = batch.held
    times.push(Clock.monotonic() - start)
  }

  confirm(played == List.filled_by(131_400, song => song), "the songs didn't all play in order")
  confirm(held.is_empty(), "some songs are still held")

  early = usual_time(times.first_items(168))
  late = usual_time(times.last_items(168))
  Console.print("an hour takes {early} in the first week, and {late} in the last")

  // This leaves room for a busy machine. Reading the whole year is over 40 times slower.
  confirm(late <= early * 10, "a late hour takes longer than an early one")
}

// The median, which a pause doesn't change.
fn usual_time(times: [Duration]) -> Duration { times.sorted()[times.size / 2] }
