// Schedules a station an hour at a time, as README.md shows.
import apart

const songs_per_hour = 3

data Song { band: Text, title: Text }

fn song(band: Str, title: Str) -> Song { Song { band, title } }

fn main() {
  hours: List<List<Song>> = [
    [
      song("Abba", "Waterloo"),
      song("Abba", "SOS"),
      song("Abba", "Fernando"),
      song("Blur", "Tender"),
      song("Cher", "Believe"),
    ],
    [song("Blur", "Parklife"), song("Cher", "Strong Enough"), song("Cher", "Dark Lady")],
    [song("Devo", "Whip It"), song("Abba", "Mamma Mia")],
  ]

  var played = List<Song>(), held = List<Song>()
  for songs in hours {
    batch = apart.hold_back_with_limit(played, held + songs, each => each.band, 3, songs_per_hour)
    Console.print(batch.order.map(each => each.title).join(", "))
    played += batch.order
    held = batch.held
  }

  Console.print("{held.size} still held")
}
