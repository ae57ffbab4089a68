// The sizes of the bars in the chart of orders, in pixels.

const tallest = 120
const shortest = 4

// The height of each slab in a week's bar, given its orders' weights and the heaviest week's.
pub fn slab_heights(weights: [Int], heaviest: Int) -> List<Int> {
  require weights.all(weight => weight > 0) and weights.sum() <= heaviest
  claim result.size == weights.size

  // However little steel a week has, and however that's divided, its bar can be seen.
  claim weights.is_empty() or shortest <= result.sum() <= tallest

  if weights.is_empty() { return [] }
  total = weights.sum()
  bar = max(tallest * total / heaviest, shortest)

  // Each slab's edge is rounded, and not its height, so that many small ones still add up.
  var heights = List<Int>(), weighed = 0, edge = 0
  for at, weight in weights {
    invariant weighed == weights[..at].sum()
      and edge == heights.sum()
      and edge == bar * weighed / total

    weighed += weight
    next_edge = bar * weighed / total
    heights.push(next_edge - edge)
    edge = next_edge
  }

  heights
}

expect slab_heights([6000, 4000], 30_000) == [24, 16]
expect slab_heights([1, 1, 1, 1, 1, 1], 30_000) == [0, 1, 1, 0, 1, 1]
