// The sizes of the bars in the chart of orders, in pixels.

const tallest = 120
const shortest = 4

// The height of each slab in a week's bar, given its orders' weights and the heaviest week's.
pub fn slab_heights(weights: [Int], heaviest: Int) -> List<Int> {
  require weights.all(weight => weight > 0) and weights.sum() <= heaviest
  claim result.size == weights.size

  // However little steel a week has, and however that's divided, its bar can be seen.
  claim weights.is_empty() or shortest <= result.sum() <= tallest

  weights.map(weight => tallest * weight / heaviest)
}
