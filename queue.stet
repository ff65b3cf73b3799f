// A priority queue of kinds. Unlike a Heap, it can remove any kind, and not only the first.

// A tournament tree. The second half of `nodes` has a leaf for each kind, and each node from 1 up
// to there holds the winner of nodes 2 * at and 2 * at + 1.
pub type Queue<Score: Ordered + Plain> { nodes: List<Entry<Score>?> }
  claim is_tournament(@nodes)

type Entry<Score> = (Score, Size)

pub spec fn Queue.kind_count(self) -> Int { @nodes.size / 2 }

// A kind's score, or none if it isn't in the queue.
pub spec fn Queue.score(self, kind: Int) -> Score? {
  if not (0 <= kind < @kind_count()) { return none }
  (score, _) = try @nodes[@kind_count() + kind]
  score
}

// Returns an empty queue for the kinds that are numbered 0..kind_count.
pub fn Queue.new(kind_count: Size) -> Queue<Score> {
  claim result.kind_count() == kind_count
  claim every kind in 0..kind_count { result.score(kind) is none }

  Queue { nodes: List.filled(2 * kind_count, none) }
}

// Returns the kind with the lowest score. The lower number wins a tie.
pub fn Queue.first(self) -> Size? {
  claim if result is some(best) { best < @kind_count() and @score(best) is not none }
  claim every kind in 0..@kind_count() {
    if @score(kind) is some(score) {
      result is some(best) and @score(best) is some(lowest) and (lowest, Int(best)) <= (score, kind)
    }
  }

  proof root_is_lowest_leaf(@nodes)
  (_, kind) = try try @nodes.get(1)
  kind
}

// Like `first`, but returns none if the lowest score is over `highest`.
pub fn Queue.first_up_to(self, highest: Score) -> Size? {
  claim if result is some(best) {
    best < @kind_count() and @score(best) is some(score) and score <= highest
  } else {
    every kind in 0..@kind_count() {
      if @score(kind) is some(score) { score > highest }
    }
  }

  proof root_is_lowest_leaf(@nodes)
  (score, kind) = try try @nodes.get(1)
  if score <= highest { kind } else { none }
}

// Adds a kind, or changes its score.
pub fn Queue.put(edit self, kind: Size, score: Score) {
  require kind < @nodes.size / 2
  claim @kind_count() == (old self).kind_count()
  claim every other in 0..@kind_count() {
    @score(other) == if other == kind { some(score) } else { (old self).score(other) }
  }

  @set_leaf(kind, (score, kind))
}

pub fn Queue.remove(edit self, kind: Size) {
  require kind < @nodes.size / 2
  claim @kind_count() == (old self).kind_count()
  claim every other in 0..@kind_count() {
    @score(other) == if other == kind { none } else { (old self).score(other) }
  }

  @set_leaf(kind, none)
}

fn Queue.set_leaf(edit self, kind: Size, entry: Entry<Score>?) {
  spec half = old @nodes.size / 2

  proved require kind < half, if entry is some((_, named)) { named == kind }
  claim @nodes.size == old @nodes.size
  claim every at in half..2 * half {
    @nodes[at] == if at == half + kind { entry } else { (old @nodes)[at] }
  }

  var at = @nodes.size / 2 + kind
  @nodes[at] = entry
  while at > 1 {
    // Only the parent of the node that has just changed may be out of date.
    invariant every node in 1..half { node == at / 2 or is_settled(@nodes, node) }

    at /= 2
    best = winner(@nodes[2 * at], @nodes[2 * at + 1])
    if best == @nodes[at] { break }
    @nodes[at] = best
  }
}

fn winner<Score: Ordered + Plain>(a: Entry<Score>?, b: Entry<Score>?) -> Entry<Score>? {
  left = a else return b
  right = b else return a
  if right < left { b } else { a }
}

spec fn is_settled<Score: Ordered + Plain>(nodes: [Entry<Score>?], at: Int) -> Bool {
  1 <= at < nodes.size / 2 and nodes[at] == winner(nodes[2 * at], nodes[2 * at + 1])
}

spec fn is_tournament<Score: Ordered + Plain>(nodes: [Entry<Score>?]) -> Bool {
  half = nodes.size / 2
  nodes.size == 2 * half
    and every at in 1..half { is_settled(nodes, at) }
    and every at in half..nodes.size {
      if nodes[at] is some((_, kind)) { at == half + kind }
    }
}

proof fn root_is_lowest_leaf<Score: Ordered + Plain>(nodes: [Entry<Score>?]) {
  require is_tournament(nodes)
  claim if nodes.size > 0 { is_from_leaf(nodes, 1) }
  claim every at in 1..nodes.size { loses_to_root(nodes, at) } by { root_beats(nodes, at) }

  if nodes.size > 0 { comes_from_leaf(nodes, 1) }
}

spec fn is_from_leaf<Score: Ordered + Plain>(nodes: [Entry<Score>?], at: Int) -> Bool {
  if nodes.get(at) is some(some((_, kind))) {
    kind < nodes.size / 2 and nodes[nodes.size / 2 + kind] == nodes[at]
  } else {
    true
  }
}

spec fn loses_to_root<Score: Ordered + Plain>(nodes: [Entry<Score>?], at: Int) -> Bool {
  if nodes.get(at) is some(some(entry)) {
    nodes.get(1) is some(some(lowest)) and lowest <= entry
  } else {
    true
  }
}

proof fn comes_from_leaf<Score: Ordered + Plain>(nodes: [Entry<Score>?], at: Int) {
  require is_tournament(nodes), 1 <= at < nodes.size
  decreases nodes.size - at
  claim is_from_leaf(nodes, at)

  if at < nodes.size / 2 {
    comes_from_leaf(nodes, 2 * at)
    comes_from_leaf(nodes, 2 * at + 1)
  }
}

proof fn root_beats<Score: Ordered + Plain>(nodes: [Entry<Score>?], at: Int) {
  require is_tournament(nodes), 1 <= at < nodes.size
  decreases at
  claim loses_to_root(nodes, at)

  if at > 1 { root_beats(nodes, at / 2) }
}
