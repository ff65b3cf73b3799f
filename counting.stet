// Works out from the counts alone which distances are possible.
//
// A kind with `count` items can't reach its last one before position (count - 1) * distance. If
// several kinds have that many, their last items need one place each from there on. Nothing else
// limits the distance.

import ./kinds { Kind }

// The commonest kinds: how many items each has, and how many such kinds there are.
pub data Peak { count: Size, kinds: Size }

pub fn peak_of(kinds: [Kind]) -> Peak {
  count = kinds.map(kind => kind.size).max() else 0
  Peak { count, kinds: kinds.count(kind => kind.size == count) }
}

// Returns the widest distance at which these kinds fit in a list of this length, or none if they
// have no second item to keep apart.
pub fn Peak.widest_in(self, length: Size) -> Int? {
  if @count <= 1 { return none }
  (length - @kinds) / (@count - 1)
}
