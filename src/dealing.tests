import random
import sim
import tasks
import ./frames { Depth }
import ./model
import ./samples
import ./sizes

type Small = Int where 1 <= it <= 12

// Without a seed, the work is divided as it would be in a film.
fn deal_levels(
  depth: Depth,
  width: Int,
  levels: [Int],
  target: [Int],
  seed: Int? = none,
) -> List<Int> {
  var rng = random.new(seed else 0)
  format = Format { width, height: levels.size / width, depth }
  work_sizes = if seed is none {
    sizes.for_format(format)
  } else {
    samples.random_sizes(edit rng, format)
  }

  samples.deal(format, levels, samples.histogram_of(depth, target), work_sizes)
}

test "levels are dealt by rank" {
  expect deal_levels(8, 2, [30, 10, 40, 20], [0, 1, 2, 255]) == [2, 0, 255, 1]
}

test "of two equal pixels, the one in brighter surroundings gets the brighter level" {
  expect deal_levels(8, 4, [90, 50, 50, 10], [1, 2, 3, 4]) == [4, 3, 2, 1]
  expect deal_levels(8, 4, [10, 50, 50, 90], [1, 2, 3, 4]) == [1, 2, 3, 4]
}

test "a flat frame is dithered, and doesn't break into bands" {
  dealt = deal_levels(8, 40, List.filled(1200, 7), List.filled_by(1200, i => 7 + i % 2))
  for row in dealt.chunks(40) { expect 18 <= row.count(level => level == 8) <= 22 }
}

test "order is kept, and the target is met" (seed: Int, depth: Depth, width: Small, height: Small) {
  var rng = random.new(seed)
  levels = samples.random_levels(edit rng, depth, width * height)
  target = samples.random_levels(edit rng, depth, width * height).sorted()
  dealt = deal_levels(depth, width, levels, target)
  expect dealt.sorted() == target

  sums = List.filled_by(levels.size, at => model.around(levels, width, at))
  for a in 0..levels.size {
    for b in 0..levels.size {
      if (levels[a], sums[a]) < (levels[b], sums[b]) { expect dealt[a] <= dealt[b] }
    }
  }

  expect dealt == model.deal(levels, width, target)
  expect dealt == deal_levels(depth, width, levels, target, seed)
}

test "a frame that already has the target isn't changed" (seed: Int, depth: Depth, side: Small) {
  var rng = random.new(seed)
  levels = samples.random_levels(edit rng, depth, side * side)
  expect deal_levels(depth, side, levels, levels) == levels
}

test "every small frame, with every small target" {
  set_time_limit(120s)
  for picture in 0..81 {
    levels = [1, 3, 9, 27].map(place => picture / place % 3)
    for dark in 0..=4 {
      for middle in dark..=4 {
        target = List.filled_by(4, rank => Int(rank >= dark) + 254 * Int(rank >= middle))
        expected = model.deal(levels, 2, target)
        expect deal_levels(8, 2, levels, target) == expected
        expect deal_levels(8, 2, levels, target, seed: picture) == expected
      }
    }
  }
}

test "a frame of several spans, with flat areas, matches the model" (seed: Int, depth: Depth) {
  var rng = random.new(seed), levels = List<Int>(), target = List<Int>()
  width = 20 + rng.below(60)
  for _ in 0..3 {
    levels.extend(samples.random_levels(edit rng, depth, 8 * width))
    target.extend(samples.random_levels(edit rng, depth, 8 * width))
  }

  target.sort()
  expect deal_levels(depth, width, levels, target, seed) == model.deal(levels, width, target)
}

test "clipped areas that are spread over many levels match the model" (seed: Int, depth: Depth) {
  var rng = random.new(seed), levels = List<Int>(), target = List<Int>()
  (width, white) = (40 + rng.below(40), (1 << depth) - 1)
  flats = [0, white, rng.below(white)]
  for row in 0..18 {
    for _ in 0..width {
      levels.push(if rng.below(40) == 0 { rng.below(white) } else { flats[row / 6] })
    }
  }

  for _ in 0..6 {
    target.extend(samples.random_levels(edit rng, depth, 3 * width))
  }

  target.sort()
  expect deal_levels(depth, width, levels, target, seed) == model.deal(levels, width, target)
}

// Deals to a frame of 8 bits by splits that `spoil` has changed.
fn deal_by(width: Int, levels: [Int], target_levels: [Int], spoil: fn(edit Splits)) -> List<u8> {
  format = Format { width, height: levels.size / width, depth: 8 }
  (frame, target) = (samples.encode(8, levels), samples.histogram_of(8, target_levels))
  var splits = samples.split(format, levels, target, sizes.for_format(format)).splits
  var out = List<u8>()
  spoil(edit splits)
  reading = strips.read_first(format, 1, samples.fetcher(frame), _ => {})
  Plan.new(reading, splits, target)
    .carry_out(samples.fetcher(frame), (_, bytes) => out.extend(bytes))
  out
}

// The boundary between the two 50s is at this sum.
fn deal_with_threshold(sum: u32) -> List<u8> {
  deal_by(
    4,
    [90, 50, 50, 10],
    [1, 2, 3, 4],
    (edit splits) => splits.thresholds[3] = thresholds.before_sum(sum),
  )
}

test "a frame that misses its target stops the run" {
  sim.allow_panics(1)
  expect deal_with_threshold(400) == [4, 3, 2, 1]
  sum = each(u32(0), 2000)
  expect tasks.isolated(() => deal_with_threshold(sum)) fails tasks.StopReport { .. }
}

// All the 50s are one tie, which is a plateau's if there's nothing else. It would meet the target
// whatever its range, so the fingerprint can't be what stops it.
fn deal_tie_up_to(highest: u16, neighbor: Int) -> List<u8> {
  levels = [50, neighbor, 50, neighbor, 50, neighbor]
  deal_by(2, levels, [1, 2, 3, 3, 3, 3], (edit splits) => splits.highest[50] = highest)
}

test "a tie that leaves its level's range stops the run" {
  sim.allow_panics(1)
  neighbor = each(50, 60)
  expect deal_tie_up_to(3, neighbor).sorted() == [1, 2, 3, 3, 3, 3]
  expect tasks.isolated(() => deal_tie_up_to(2, neighbor)) fails tasks.StopReport { .. }
}
