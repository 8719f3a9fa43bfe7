import random
import ./frames { Depth, Format }
import ./model
import ./samples { SplitFrame }

type Small = Int where 1 <= it <= 12

// `ranks` are the boundaries of the target's levels from 1 up.
fn split(format: Format, levels: [Int], ranks: [Int], sizes: Sizes) -> SplitFrame {
  target = List.filled_by(levels.size, rank => ranks.count(boundary => boundary <= rank))
  samples.split(format, levels, samples.histogram_of(format.depth, target), sizes)
}

test "boundaries between levels need no look at the pixels" {
  format = Format { width: 4, height: 1, depth: 8 }
  SplitFrame { splits, was_read_again, .. } =
    split(format, [5, 5, 9, 9], [2], sizes.for_format(format))
  expect not was_read_again and splits.ties == []
  expect [5, 9].map(level => (splits.lowest[level], splits.highest[level])) == [(0, 0), (1, 1)]
}

test "a flat frame is one tie, which an exact tally finds without another look" {
  bucket_bits = each(0, 3, buckets.exact_bits)
  format = Format { width: 2, height: 2, depth: 8 }
  SplitFrame { splits, was_read_again, .. } =
    split(format, [1, 1, 1, 1], [1, 3], Sizes { strip_height: 1, bucket_bits, max_slots: 4 })

  expect splits.thresholds[1..3] == [2 * 8 + 1, 2 * 8 + 1]
  expect splits.ties == [Group { first_rank: 0, count: 4, boundary: 1 }]
  expect bucket_bits < buckets.exact_bits or not was_read_again
}

test "thresholds agree with sorting the keys" (
  seed: Int,
  depth: Depth,
  width: Small,
  height: Small,
) {
  var rng = random.new(seed), ranks = List<Int>()
  levels = samples.random_levels(edit rng, depth, width * height)
  for rank in 1..levels.size {
    if rng.below(4) == 0 { ranks.push(rank) }
  }

  format = Format { width, height, depth }
  splits = split(format, levels, ranks, samples.random_sizes(edit rng, format)).splits
  sorted = List.filled_by(levels.size, at => (levels[at], model.around(levels, width, at))).sorted()
  for i, rank in ranks {
    (before, key, boundary) = (sorted[rank - 1], sorted[rank], i + 1)
    threshold = Int(splits.thresholds[boundary])
    if before.0 < key.0 {
      expect splits.highest[before.0] == boundary - 1 and splits.lowest[key.0] == boundary
      continue
    }

    expect splits.lowest[key.0] < boundary <= splits.highest[key.0]
    if before == key {
      expect threshold == 2 * key.1 + 1
      tie = splits.ties.first_where(tie => tie.first_rank == sorted.find(key))
      expect tie?.count == sorted.count(other => other == key)
    } else {
      expect 2 * before.1 + 1 < threshold <= 2 * key.1
    }
  }
}
