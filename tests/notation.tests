// Lets a test write its items and results as letters. Each letter is an item, and `_` is a blank.

import apart { Batch }

pub fn places_in(letters: Str) -> List<Char?> {
  letters.char_list().map(letter => if letter == '_' { none } else { some(letter) })
}

pub fn order_text(order: [Char]) -> Text { order.map(letter => "{letter}").join("") }

pub fn places_text(places: [Char?]) -> Text { order_text(places.map(place => place else '_')) }

// What's held back comes after the bar.
pub fn batch_text(batch: Batch<Char>) -> Text {
  "{order_text(batch.order)}|{order_text(batch.held)}"
}
