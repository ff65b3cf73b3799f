// Works out from the counts alone which distances are possible.
//
// A kind with `count` items can't reach its last one before position (count - 1) * distance. If
// several kinds have that many, their last items need one place each from there on. Nothing else
// limits the distance.

part proofs/counting

import ./kinds { Kind, are_in, is_grouping, key_of, total }
import ./proofs/list_facts { items_in_joined }
import ./proofs/pigeonhole { few_fit }
import ./rules {
  as_places, has_room_for, holds_apart, is_apart, is_padded_apart, is_possible, items_in, with_key,
}

// The commonest kinds: how many items each has, and how many such kinds there are.
pub data Peak { count: Size, kinds: Size }

// `peak_of` is ordinary code, so it only takes kinds that fit in Lists, and a proof's kinds
// needn't. A lemma that calls it has to require this, or it passes here but not in a caller's
// project.
pub spec fn fit_in_lists(kinds: [Kind]) -> Bool {
  kinds.size <= 1 << 48 and every kind in kinds { kind.size <= 1 << 48 }
}

// The counts allow the distance in a list of this length.
pub spec fn has_room(kinds: [Kind], distance: Int, length: Int) -> Bool {
  peak = peak_of(kinds)
  total(kinds) <= length and (peak.count == 0 or (peak.count - 1) * distance + peak.kinds <= length)
}

// The kinds that have `count` items or more can't all get that many into a list of this length.
pub spec fn is_crowded(kinds: [Kind], count: Int, distance: Int, length: Int) -> Bool {
  count >= 2 and (count - 1) * distance + count_as_common(kinds, count) > length
}

pub spec fn count_as_common(kinds: [Kind], count: Int) -> Int {
  kinds.count(kind => kind.size >= count)
}

// The commoner kinds come first, and the lower number wins a tie.
pub spec fn is_ranked(numbers: [Size], kinds: [Kind]) -> Bool {
  every number in numbers { number < kinds.size } and every later in 0..numbers.size {
    every earlier in 0..later {
      kinds[numbers[earlier]].size > kinds[numbers[later]].size
        or (kinds[numbers[earlier]].size == kinds[numbers[later]].size
          and numbers[earlier] < numbers[later])
    }
  }
}

pub fn peak_of(kinds: [Kind]) -> Peak {
  claim every kind in kinds { kind.size <= result.count }
  claim result.kinds == kinds.count(kind => kind.size == result.count)
  claim if kinds.is_empty() { result.count == 0 } else { result.kinds >= 1 }

  count = kinds.map(kind => kind.size).max() else 0
  Peak { count, kinds: kinds.count(kind => kind.size == count) }
}

// Returns the widest distance at which these kinds fit in a list of this length, or none if they
// have no second item to keep apart.
pub fn Peak.widest_in(self, length: Size) -> Int? {
  if @count <= 1 { return none }
  (length - @kinds) / (@count - 1)
}

// Returns the length of the shortest list in which these kinds are `distance` apart.
pub fn Peak.length_at(self, distance: Int) -> i128 {
  if @count <= 1 { return @kinds }
  i128(@count - 1) * distance + @kinds
}

// Returns the numbers of the kinds that can't fit in a list of this length together with those that
// are at least as common. The commonest come first.
internal fn too_common(kinds: [Kind], length: Size, distance: Int) -> List<Size> {
  proved require total(kinds) <= length
  claim is_ranked(result, kinds)
  claim every number, kind in kinds {
    result.has(number) == is_crowded(kinds, kind.size, distance, length)
  }

  var numbers = commonest_first(kinds)

  // Each pass takes all the kinds of one count. Once those fit, so do the rarer ones.
  var named = 0
  while named < numbers.size {
    invariant 0 <= named <= numbers.size
    invariant every at in 0..named { is_crowded(kinds, kinds[numbers[at]].size, distance, length) }

    count = kinds[numbers[named]].size
    as_common = numbers.partition_point(number => kinds[number].size >= count)
    prove as_common == numbers.count(number => number < kinds.size and kinds[number].size >= count)
    proof rarer_kinds_fit(kinds, count, distance, length)
    widest = Peak { count, kinds: as_common }.widest_in(length) else break
    if distance <= widest { break }
    named = as_common
  }

  prove every at in named..numbers.size {
    not is_crowded(kinds, kinds[numbers[at]].size, distance, length)
  }

  numbers.truncate(named)
  numbers
}

fn commonest_first(kinds: [Kind]) -> List<Size> {
  claim is_ranked(result, kinds) and result.size == kinds.size
  claim every number in 0..kinds.size { result.has(number) }
  claim every count: Size {
    result.count(number => number < kinds.size and kinds[number].size >= count)
      == count_as_common(kinds, count)
  }

  var numbers: List<Size> = List.filled_by(kinds.size, number => number)
  numbers.sort_by_int(number => -kinds[number].size)
  numbers
}
