// Orders one playlist in each of the ways that the package offers.
import apart

data Song { band: Text, title: Text }

const playlist: List<Song> = [
  Song { band: "Abba", title: "Waterloo" },
  Song { band: "Abba", title: "Fernando" },
  Song { band: "Abba", title: "SOS" },
  Song { band: "Blur", title: "Parklife" },
  Song { band: "Blur", title: "Tender" },
  Song { band: "Cher", title: "Believe" },
  Song { band: "Devo", title: "Whip It" },
]

fn band_of(song: Song) -> Text { song.band }

fn label(song: Song) -> Text { "{song.band}: {song.title}" }

fn print_list(heading: Str, lines: [Text]) {
  Console.print(heading)
  for line in lines { Console.print("  {line}") }
}

fn main() {
  print_list("No band twice in a row", apart.arrange(playlist, band_of, 2).map(label))
  print_list("Spread evenly", apart.spread(playlist, band_of).map(label))

  // If the distance is too much to ask, settle for the widest that works.
  order = apart.arrange(playlist, band_of, 4) catch e {
    Console.print("{e}")
    apart.arrange(playlist, band_of, e.widest)
  }

  print_list("As far apart as they can be", order.map(label))

  // Or insist on it, and fill the blanks with something else.
  places = apart.pad(playlist, band_of, 4)
  print_list("4 apart, with blanks", places.map(place => place.map(label) else "(the news)"))
}
