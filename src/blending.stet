// Blends the histograms of nearby frames into a frame's target.
//
// The blend goes rank by rank: the target's k-th darkest pixel has the weighted mean of the levels
// of each frame's k-th darkest, with halves rounded up. So a picture at two exposures blends into
// the same picture at an exposure in between, where a mean of the counts would be a mix of both.
import ./histograms { Histogram }

// How many ranks are worked out at once, and how many of those can be passed over in one step.
const block_size = 2048
const chunk_size = 16
const chunk_count = block_size / chunk_size

pub type Weight = Int where 1 <= it <= 65_536
pub data Share { histogram: read Histogram, weight: Weight }

pub fn blend(shares: [Share]) -> Histogram {
  require shares.size > 0
  require every share in shares {
    share.histogram.level_count() == shares[0].histogram.level_count()
      and share.histogram.pixel_count() == shares[0].histogram.pixel_count()
  }

  pixel_count = shares[0].histogram.pixel_count()
  total_weight = shares.sum(share => share.weight)
  var starts = List.filled(shares[0].histogram.starts.size, pixel_count)

  // For each share, the first level whose start hasn't been passed. The weighted sum has to rise by
  // `missing` for its rounded mean to reach the level after `level`.
  var next_levels = shares.map(share => share.histogram.starts.partition_point(start => start == 0))
  var level = 0, missing = total_weight - total_weight / 2
  for i, share in shares { missing -= (next_levels[i] - 1) * share.weight }
  starts[0] = 0
  pass_levels(0, total_weight, edit missing, edit level, edit starts)

  var block = Block {}, block_start = u32(0)
  while block_start < pixel_count {
    // The weighted sum only rises where one of the frames moves on to its next level, so the next
    // block can begin at the first such rank.
    block_end = u32(min(Int(block_start) + block_size, pixel_count))
    var next_rise = pixel_count
    for i, share in shares {
      own = share.histogram.starts[next_levels[i]..]
      passed = block.add(own, block_start, block_end, share.weight)
      next_levels[i] += passed
      next_rise = min(next_rise, own[passed])
    }

    block.drain(block_start, total_weight, edit missing, edit level, edit starts)
    block_start = next_rise
  }

  Histogram.of_starts(starts)
}

// How much the weighted sum rises at each of a block's ranks, and over each chunk of them.
type Block {
  rises: [Int; block_size] = [0; block_size],
  totals: [Int; chunk_count] = [0; chunk_count],
}

// Adds a rise at each of the starts that are before `end`, and returns how many those are.
fn Block.add(edit self, starts: [u32], first_rank: u32, end: u32, weight: Weight) -> Size {
  for passed, start in starts {
    if start >= end { return passed }
    offset = start - first_rank
    @rises[offset] += weight
    @totals[offset / chunk_size] += weight
  }

  panic("the last start is the count of pixels")
}

// Sets the starts of the levels that the block's rises reach, and empties it.
simd fn Block.drain(
  edit self,
  first_rank: u32,
  total_weight: Int,
  edit missing: Int,
  edit level: Int,
  edit starts: [u32],
) {
  var left = missing, busy_count = 0
  for chunk, total in @totals {
    busy_count += Int(total > 0)
    if total < left {
      left -= total
      continue
    }

    for offset in chunk * chunk_size..(chunk + 1) * chunk_size {
      left -= @rises[offset]
      pass_levels(Int(first_rank) + offset, total_weight, edit left, edit level, edit starts)
    }
  }

  // Unless few chunks have a rise, it's quicker to clear them all than to tell which.
  if busy_count > chunk_count / 8 {
    @rises.fill(0)
  } else {
    for chunk, total in @totals {
      if total > 0 { @rises[chunk * chunk_size..(chunk + 1) * chunk_size].fill(0) }
    }
  }

  @totals.fill(0)
  missing = left
}

// Starts each level that the weighted sum has reached at this rank.
inline fn pass_levels(
  rank: Int,
  total_weight: Int,
  edit missing: Int,
  edit level: Int,
  edit starts: [u32],
) {
  while missing <= 0 {
    level += 1
    starts[level] = u32(rank)
    missing += total_weight
  }
}
