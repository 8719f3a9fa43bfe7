import ./samples

// Each frame is one pixel.
fn targets(
  levels: [Int],
  cuts: [Int],
  radius: Radius,
  bad: [Int] = [],
  held: [Int] = [],
) -> List<Int> {
  neighbors = List.filled_by(levels.size, at => Neighbor {
    histogram: Frozen.of(samples.histogram_of(8, [levels[at]])),
    follows_cut: cuts.has(at),
    is_bad: bad.has(at),
    is_held: held.has(at),
  })

  List.filled_by(levels.size, center => samples.levels_of(target(neighbors, center, radius))[0])
}

test "nearer frames weigh more" {
  expect targets([0, 0, 0, 0, 0, 90, 0, 0, 0, 0, 0], [], 2)
    == [0, 0, 0, 10, 20, 30, 20, 10, 0, 0, 0]
}

test "a cut stops the blend from both sides" {
  expect targets([10, 40, 200, 230], [2], 1) == [20, 30, 210, 220]
  expect targets([10, 10, 90, 200, 200], [0, 2, 3], 65_535) == [10, 10, 90, 200, 200]
}

test "a held frame is its own target, and still counts in the others" {
  expect targets([0, 0, 90, 0, 0], [], 2, held: [0, 2]) == [0, 23, 90, 23, 15]
}

test "a bad frame weighs nothing, and distances still count it" {
  expect targets([0, 255, 80, 40], [], 2, bad: [1]) == [20, 40, 53, 56]
  expect targets([0, 255, 80, 40], [], 2, bad: [1], held: [1]) == [20, 255, 53, 56]
}

test "a bad frame is only repaired from its own scene, and within the radius" {
  expect targets([10, 90, 91, 92, 93, 20], [4], 2, bad: [1, 2, 3, 4]) == [10, 10, 10, 92, 20, 20]
}
