// Lets a padded list and a plain one both be passed as what has played. Callers write no lines for
// this trait, since every type meets it.

import type_parts { Optional }

pub trait Place {
  type Item

  // The item in this place, or none if it's a blank.
  item(self) -> read Self.Item? uses nothing
}

// An optional is always taken for a padded place. So an unpadded list of items that are themselves
// optional has the wrong `Item`, and doesn't compile.
Optional<T> is Place {
  Item = T

  fn item(self) -> read T? { self }
}

every other type is Place {
  Item = Self

  fn item(self) -> read Self? { self }
}
