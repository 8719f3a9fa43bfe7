import random
import ./frames { Depth, Format }
import ./samples
import ./sizes

test "the measure agrees with comparing the pixels" (seed: Int, depth: Depth) {
  var rng = random.new(seed)
  levels = samples.random_levels(edit rng, depth, 30)
  before = samples.histogram_of(depth, levels)
  after = samples.histogram_of(depth, samples.random_levels(edit rng, depth, 30))
  format = Format { width: 6, height: 5, depth }
  dealt = samples.deal(format, levels, after, samples.random_sizes(edit rng, format))
  moves = List.filled_by(30, at => dealt[at] - levels[at])
  distances = moves.map(move => move.abs())
  splits = samples.split(format, levels, after, sizes.for_format(format)).splits
  correction = measure(7, before, after, splits)
  expect correction.total == distances.sum() and correction.net == moves.sum()
  expect correction.peak == distances.max() and correction.frame == 7
}

test "the largest are the start of a stable sort" (totals: List<u8>, limit: u8) {
  all = List.filled_by(totals.size, frame => Correction {
    frame,
    total: totals[frame] % 4,
    net: 0,
    peak: 0,
  })

  var largest = Largest.new(limit)
  for correction in all { largest.offer(correction) }
  expect largest.list() == all.sorted_by(correction => -correction.total).first_items(limit)
}
