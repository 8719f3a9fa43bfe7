// A slow, plain version of the rules in README.md. It calls none of the program's code.

// The target's levels, from the darkest.
pub fn blend(frames: [List<Int>], weights: [Int]) -> List<Int> {
  sorted = frames.map(frame => frame.sorted())
  List.filled_by(frames[0].size, rank => {
    var sum = 0
    for i, levels in sorted { sum += weights[i] * levels[rank] }
    (2 * sum + weights.sum()) / (2 * weights.sum())
  })
}
