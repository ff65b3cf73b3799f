// If each item that passes a test has a slot of its own in from..to, at most to - from pass it.
pub proof fn few_fit<T: Exact>(xs: [T], passes: fn(T) -> Bool, slots: [Int], from: Int, to: Int) {
  require from <= to, slots.size == xs.size
  require every at, x in xs {
    if passes(x) { from <= slots[at] < to }
  }

  require every a in 0..xs.size {
    every b in 0..a {
      if passes(xs[a]) and passes(xs[b]) { slots[a] != slots[b] }
    }
  }

  claim xs.count(passes) <= to - from

  pigeonhole_in_range(indexes_where(xs, passes), at => slots.get(at) else 0, from, to)
}

spec fn indexes_where<T: Exact>(xs: [T], passes: fn(T) -> Bool) -> [Int] {
  claim result.size == xs.count(passes)
  claim every at in result { 0 <= at < xs.size and passes(xs[at]) }
  claim every a in 0..result.size {
    every b in 0..a { result[b] < result[a] }
  }

  last = xs.last() else return []
  before = indexes_where(xs[..xs.size - 1], passes)
  if passes(last) { before + [xs.size - 1] } else { before }
}
