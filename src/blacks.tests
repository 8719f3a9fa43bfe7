import random
import ./frames { Depth }
import ./model
import ./samples

fn target(black: Size, levels: [Int], blend: [Int], depth: Depth = 8) -> List<Int> {
  (own, blended) = (samples.histogram_of(depth, levels), samples.histogram_of(depth, blend))
  samples.levels_of(keep(black, own, blended))
}

test "black pixels keep their levels, and the rest follow the blend" {
  expect target(9, [8, 9, 10, 90], [14, 15, 16, 99]) == [8, 9, 16, 99]
  expect target(0, [0, 1], [5, 6]) == [0, 6]
  expect target(255, [0, 7, 255], [1, 2, 3]) == [0, 7, 255]
}

test "a lighter pixel stops at the brightest black one, and not at the black level" {
  expect target(9, [5, 9, 12, 90], [2, 3, 7, 80]) == [5, 9, 9, 80]
  expect target(9, [5, 10, 11, 12], [2, 3, 5, 7]) == [5, 5, 5, 7]
  expect target(9, [10, 12], [0, 7]) == [0, 7]
}

test "the target matches the model" (seed: Int, depth: Depth) {
  var rng = random.new(seed)
  levels = samples.random_levels(edit rng, depth, 12)
  blend = samples.random_levels(edit rng, depth, 12).sorted()
  black = samples.random_black(edit rng, depth, levels)
  expect target(black, levels, blend, depth) == model.restore_blacks(levels.sorted(), blend, black)
}
