// A priority queue of kinds. Unlike a Heap, it can remove any kind, and not only the first.

// A tournament tree. The second half of `nodes` has a leaf for each kind, and each node from 1 up
// to there holds the winner of nodes 2 * at and 2 * at + 1.
pub type Queue<Score: Ordered + Plain> { nodes: List<Entry<Score>?> }

type Entry<Score> = (Score, Size)

// Returns an empty queue for the kinds that are numbered 0..kind_count.
pub fn Queue.new(kind_count: Size) -> Queue<Score> {
  Queue { nodes: List.filled(2 * kind_count, none) }
}

// Returns the kind with the lowest score. The lower number wins a tie.
pub fn Queue.first(self) -> Size? {
  (_, kind) = try try @nodes.get(1)
  kind
}

// Like `first`, but returns none if the lowest score is over the limit.
pub fn Queue.first_up_to(self, limit: Score) -> Size? {
  (score, kind) = try try @nodes.get(1)
  if score <= limit { kind } else { none }
}

// Adds a kind, or changes its score.
pub fn Queue.put(edit self, kind: Size, score: Score) { @set_leaf(kind, (score, kind)) }

pub fn Queue.remove(edit self, kind: Size) { @set_leaf(kind, none) }

fn Queue.set_leaf(edit self, kind: Size, entry: Entry<Score>?) {
  var at = @nodes.size / 2 + kind
  @nodes[at] = entry
  while at > 1 {
    at /= 2
    best = winner(@nodes[2 * at], @nodes[2 * at + 1])
    if best == @nodes[at] { break }
    @nodes[at] = best
  }
}

fn winner<Score: Ordered + Plain>(a: Entry<Score>?, b: Entry<Score>?) -> Entry<Score>? {
  left = a else return b
  right = b else return a
  if right < left { b } else { a }
}
