// Blends the histograms of nearby frames into a frame's target.
//
// The blend goes rank by rank: the target's k-th darkest pixel has the weighted mean of the levels
// of each frame's k-th darkest, with halves rounded up. So a picture at two exposures blends into
// the same picture at an exposure in between, where a mean of the counts would be a mix of both.
import ./histograms { Histogram }

// How many ranks are worked out at once.
const block_size = 256

pub type Weight = Int where 1 <= it <= 65_536
pub data Share { histogram: read Histogram, weight: Weight }

pub fn blend(shares: [Share]) -> Histogram {
  require shares.size > 0
  require every share in shares {
    share.histogram.level_count() == shares[0].histogram.level_count()
      and share.histogram.pixel_count() == shares[0].histogram.pixel_count()
  }

  pixel_count = Int(shares[0].histogram.pixel_count())
  total_weight = shares.sum(share => share.weight)
  var counts = List.filled(shares[0].histogram.level_count(), u32(0))

  // For each share, the first level whose start hasn't been passed.
  var next_levels = List.filled(shares.size, 1)

  // At the current rank, the rounded mean is `level + excess / total_weight`. That level began at
  // `level_start`.
  var level = 0, level_start = 0, excess = total_weight / 2
  var block_start = 0, rises = [0; block_size]
  while block_start < pixel_count {
    // The weighted sum only rises where one of the frames moves on to its next level, so the next
    // block can begin at the first such rank.
    block_end = min(block_start + block_size, pixel_count)
    var next_rise = pixel_count
    for i, share in shares {
      starts = share.histogram.starts[..]
      var next = next_levels[i]
      while starts[next] < block_end {
        rises[starts[next] - block_start] += share.weight
        next += 1
      }

      next_levels[i] = next
      next_rise = min(next_rise, Int(starts[next]))
    }

    for offset, rise in rises {
      excess += rise
      if excess >= total_weight {
        counts[level] = u32(block_start + offset - level_start)
        level_start = block_start + offset
        level += excess / total_weight
        excess %= total_weight
      }
    }

    rises.fill(0)
    block_start = next_rise
  }

  counts[level] = u32(pixel_count - level_start)
  Histogram.of_counts(counts)
}
