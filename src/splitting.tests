import random
import ./frames { Depth }
import ./model
import ./samples

type Small = Int where 1 <= it <= 12

fn split(format: Format, levels: [Int], boundaries: [Int]) -> Splits {
  frame = samples.encode(format.depth, levels)
  find(
    format,
    frame,
    bands.of_equal_height(format.height, min(format.height, 2)),
    samples.histogram_of(format.depth, levels),
    boundaries,
  )
}

test "boundaries between levels need no look at the pixels" {
  format = Format { width: 4, height: 1, depth: 8 }
  splits = find(format, [], bands.for_format(format), samples.histogram_of(8, [5, 5, 9, 9]), [2, 4])
  expect splits == Splits { thresholds: [2 * (9 << 11)], ties: [], tied_by_band: [[]] }
}

test "a flat frame is one tie" {
  splits = split(Format { width: 2, height: 2, depth: 8 }, [1, 1, 1, 1], [1, 3, 4])
  key = (1 << 11) + 8
  expect splits.thresholds == [2 * key + 1, 2 * key + 1]
  expect splits.ties == [Group { prefix: key, first_rank: 0, count: 4, boundary: 0 }]
  expect splits.tied_by_band == [[2], [2]]
}

test "thresholds agree with sorting the keys" (
  seed: Int,
  depth: Depth,
  width: Small,
  height: Small,
) {
  var rng = random.new(seed), boundaries = List<Int>()
  levels = samples.random_levels(edit rng, depth, width * height)
  for rank in 1..levels.size {
    if rng.below(4) == 0 { boundaries.push(rank) }
  }

  splits = split(Format { width, height, depth }, levels, boundaries + [levels.size])
  sorted = List
    .filled_by(levels.size, at => levels[at] * (8 << depth) + model.around(levels, width, at))
    .sorted()
  for i, rank in boundaries {
    key = sorted[rank]
    if sorted[rank - 1] == key {
      expect splits.thresholds[i] == 2 * key + 1
      tie = splits.ties.first_where(tie => tie.prefix == key) else panic("the tie is missing")
      expect tie.first_rank == sorted.find(key) and tie.count == sorted.count(other => other == key)
    } else {
      expect 2 * sorted[rank - 1] + 1 < splits.thresholds[i] <= 2 * key
    }
  }
}
