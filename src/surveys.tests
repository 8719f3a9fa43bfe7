import random
import ./frames { Depth }
import ./histograms
import ./model
import ./samples

fn survey_of(format: Format, levels: [Int], sizes: Sizes) -> Survey {
  frame = samples.encode(format.depth, levels)
  survey(format, sizes, [9; 300], samples.fetcher(frame))
}

fn histogram_of(depth: Depth, levels: [Int]) -> histograms.Histogram {
  format = Format { width: levels.size, height: 1, depth }
  survey_of(format, levels, sizes.for_format(format)).tally.histogram()
}

test "a histogram lists the frame's levels in order" (depth: Depth, first: u16, rest: List<u16>) {
  levels = ([first] + rest).map(number => Int(number) % (1 << depth))
  histogram = histogram_of(depth, levels)
  expect samples.levels_of(histogram) == levels.sorted()
  expect histogram.pixel_count() == levels.size and histogram.level_count() == 1 << depth
}

test "a level beyond the depth is refused" {
  expect histogram_of(10, [1023, 0]).count(1023) == 1
  expect histogram_of(10, [1024, 0]) fails TooBright { level: 1024 }
}

test "the refusal names the frame's highest level, wherever that is" {
  format = Format { width: 1, height: 4, depth: 10 }
  expect survey_of(format, [0, 2000, 65_535, 3000], Sizes {
    strip_height: 1,
    bucket_bits: 2,
    max_slots: 0,
  }) fails TooBright { level: 65_535 }
}

type Small = Int where 1 <= it <= 40

test "a bucket counts the pixels whose sums are in its range" (
  seed: Int,
  depth: Depth,
  width: Small,
  height: Small,
) {
  var rng = random.new(seed), next_carry: Size = 0
  format = Format { width, height, depth }
  levels = samples.random_levels(edit rng, depth, width * height)
  sizes = samples.random_sizes(edit rng, format)
  tally = survey_of(format, levels, sizes).tally
  expect tally.histogram().starts == samples.histogram_of(depth, levels).starts

  keys = List.filled_by(levels.size, at => (levels[at], model.around(levels, width, at))).sorted()
  var counts = List.filled(1 << sizes.bucket_bits, u32(0))
  for same in keys.chunks_by(key => key.0) {
    level = same[0].0
    if rng.below(4) == 0 { continue }
    tally.count_buckets(level, edit next_carry, edit counts)
    var below = 0
    for bucket, count in counts {
      below += count
      (lowest, end) = tally.buckets.sums_in(level, bucket)
      if count > 0 {
        expect lowest <= same[below - count].1 and same[below - 1].1 < end
      }

      if below < same.size { expect same[below].1 >= end }
    }

    expect below == same.size
  }
}
