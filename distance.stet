// A caller may pass any Int as a distance, and one below 1 asks for no more than 1 does.
//
// The calls, the words in rules.stet and the failures all keep the caller's distance, as an Int. So
// do the helpers that the calls share, in lineup.stet, placing.stet and refusing.stet. The code in
// spacing.stet and holding.stet divides by the distance, so it takes a PositiveDistance. A spec
// function or a lemma that needs one says `require distance >= 1`.

pub type PositiveDistance = Int where it >= 1

pub fn at_least_one(distance: Int) -> PositiveDistance {
  claim result == as_positive(distance)

  max(distance, 1)
}

// The same for claims and lemmas. Their numbers needn't fit in an Int, as those of code must.
pub spec fn as_positive(distance: Int) -> Int { max(distance, 1) }
