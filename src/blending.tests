import random
import ./frames { Depth }
import ./model
import ./samples

fn blend_levels(depth: Depth, pictures: [List<Int>], weights: [Int]) -> List<Int> {
  histograms = pictures.map(levels => samples.histogram_of(depth, levels))
  var shares = List<Share>()
  for i, histogram in histograms { shares.push(Share { histogram, weight: weights[i] }) }
  samples.levels_of(blend(shares))
}

test "a pulsing gray card blends into one gray" {
  expect blend_levels(8, [[100, 100], [120, 120]], [1, 1]) == [110, 110]
  expect blend_levels(8, [[100, 100], [120, 120]], [3, 1]) == [105, 105]
}

test "halves round up, and the ends of the range are kept" {
  expect blend_levels(8, [[0, 1, 255], [0, 2, 255]], [1, 1]) == [0, 2, 255]
  expect blend_levels(16, [[0, 65_535], [65_535, 65_535]], [65_536, 65_536]) == [32_768, 65_535]
}

type PixelCount = Int where 1 <= it <= 3 * block_size

test "a blend matches the model" (seed: Int, depth: Depth, size: PixelCount, others: List<Weight>) {
  var rng = random.new(seed), weights: List<Int> = [1 + rng.below(3)], pictures = List<List<Int>>()
  for weight in others.first_items(4) { weights.push(weight) }
  for _ in weights { pictures.push(samples.random_levels(edit rng, depth, size)) }
  expect blend_levels(depth, pictures, weights) == model.blend(pictures, weights)
}
