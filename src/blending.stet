// Blends the histograms of nearby frames into a frame's target.
//
// The blend goes rank by rank: the target's k-th darkest pixel has the weighted mean of the levels
// of each frame's k-th darkest, with halves rounded up. So a picture at two exposures blends into
// the same picture at an exposure in between, where a mean of the counts would be a mix of both.
part proofs/blending

import ./histograms { Histogram }

// How many ranks are worked out at once, and how many of those can be passed over in one step.
const block_size = 2048
const chunk_size = 16
const chunk_count = block_size / chunk_size

pub type Weight = Int where 1 <= it <= 65_536
pub data Share { histogram: read Histogram, weight: Weight }

// `mean` is `sum / weight`, rounded to the nearest, with halves going up.
pub spec fn is_rounded_mean(mean: Int, sum: Int, weight: Int) -> Bool {
  -weight <= 2 * (sum - mean * weight) < weight
}

pub fn blend(shares: [Share]) -> Histogram {
  require shares.size > 0, shares[0].histogram.pixel_count() > 0
  require every share in shares {
    share.histogram.level_count() == shares[0].histogram.level_count()
      and share.histogram.pixel_count() == shares[0].histogram.pixel_count()
  }

  claim every share in shares { result.has_size_of(share.histogram) }

  // Each rank gets the weighted mean of the levels that the frames have at that rank.
  claim every rank in 0..Int(result.pixel_count()) {
    is_rounded_mean(
      result.level_at(rank),
      shares.sum(share => share.weight * share.histogram.level_at(rank)),
      shares.sum(share => share.weight),
    )
  }

  pixel_count = shares[0].histogram.pixel_count()
  total_weight = shares.sum(share => share.weight)
  var starts = List.filled(shares[0].histogram.starts.size, pixel_count)

  // For each share, the first level whose start hasn't been passed. The weighted sum has to rise by
  // `missing` for its rounded mean to reach the level after `level`.
  var next_levels = shares.map(share => share.histogram.starts.partition_point(start => start == 0))
  prove every i, share in shares { next_levels[i] == level_near(share.histogram, 0) + 1 }

  var level = 0, missing = total_weight - total_weight / 2
  for i, share in shares {
    invariant missing == total_weight - total_weight / 2 - weighted_sum(shares[..i], 0)

    missing -= (next_levels[i] - 1) * share.weight
  }

  starts[0] = 0
  spec before = starts
  pass_levels(0, total_weight, edit missing, edit level, edit starts)
  proof begins(shares, before, starts, level, missing)

  var block = Block {}, block_start = u32(0)
  while block_start < pixel_count {
    // Every level that the mean reaches before this block has its start.
    invariant has_reached(shares, block_start - 1, starts, level, missing)

    // The weighted sum only rises where one of the frames moves on to its next level, so the next
    // block can begin at the first such rank.
    next_rise = block.gather(shares, block_start, pixel_count, edit next_levels)
    block.drain(
      proof_only(shares),
      block_start,
      total_weight,
      edit missing,
      edit level,
      edit starts,
    )
    block_start = next_rise
  }

  proof ends_in_order(shares, starts, level, missing)
  target = Histogram.of_starts(starts)
  prove every rank in 0..Int(pixel_count) {
    is_rounded_mean(
      target.level_at(rank),
      shares.sum(share => share.weight * share.histogram.level_at(rank)),
      shares.sum(share => share.weight),
    )
  } by {
    ends_at_the_mean(shares, target, level, missing, rank)
  }

  target
}

// How much the weighted sum rises at each of a block's ranks, and over each chunk of them.
type Block {
  rises: [Int; block_size] = [0; block_size],
  totals: [Int; chunk_count] = [0; chunk_count],
}

// Adds the rises of all the shares, and returns the rank of the first that's past the block.
inline fn Block.gather(
  edit self,
  shares: [Share],
  first_rank: u32,
  pixel_count: u32,
  edit next_levels: [Int],
) -> u32 {
  proved require are_alike(shares), pixel_count == shares[0].histogram.pixel_count()
  proved require @is_empty(), first_rank < pixel_count
  proved require are_next(shares, next_levels, first_rank - 1)
  claim @holds(shares, first_rank)
  claim min(first_rank + block_size, pixel_count) <= result <= pixel_count
  claim are_next(shares, next_levels, result - 1)
  claim weighted_sum(shares, result - 1) == weighted_sum(shares, first_rank + block_size - 1)

  end = u32(min(Int(first_rank) + block_size, pixel_count))
  var next_rise = pixel_count
  for i, share in shares {
    spec before = self
    next_levels[i] = @add(share, next_levels[i], first_rank, end)
    proof holds_one_more(shares, i, first_rank, before, self)
    next_rise = min(next_rise, share.histogram.starts[next_levels[i]])
  }

  proof no_rise_between(shares, next_levels, first_rank + block_size - 1, next_rise - 1)
  next_rise
}

// Adds a rise at each of the share's starts from `next_level` on that are before `end`, and returns
// the first level that's left.
fn Block.add(edit self, share: Share, next_level: Int, first_rank: u32, end: u32) -> Int {
  proved require first_rank < end,
    end == min(first_rank + block_size, share.histogram.pixel_count())
  proved require next_level == level_near(share.histogram, first_rank - 1) + 1
  claim result == level_near(share.histogram, first_rank + block_size - 1) + 1
  claim @has_added(old self, share, first_rank, result - 1)

  weight = share.weight
  for passed, start in share.histogram.starts[next_level..] {
    if start >= end { return next_level + passed }
    spec before = self
    offset = start - first_rank
    @rises[offset] += weight
    @totals[offset / chunk_size] += weight
    proof adds_one_more(old self, before, self, share, first_rank, next_level + passed)
  }

  panic("the last start is the count of pixels")
}

// Sets the starts of the levels that the block's rises reach, and empties it.
simd fn Block.drain(
  edit self,
  shares: ProofOnly<[Share]>,
  first_rank: u32,
  total_weight: Int,
  edit missing: Int,
  edit level: Int,
  edit starts: [u32],
) {
  proved require are_alike(shares), total_weight == weight_of(shares), @holds(shares, first_rank)
  proved require has_reached(shares, first_rank - 1, starts, level, missing)
  claim has_reached(shares, first_rank + block_size - 1, starts, level, missing)
  claim @is_empty()

  var left = missing, busy_count = 0
  for chunk, total in @totals {
    spec from = first_rank + chunk * chunk_size - 1
    busy_count += Int(total > 0)
    if total < left {
      proof skips(shares, from, from + chunk_size, starts, level, left)
      left -= total
      continue
    }

    for offset in chunk * chunk_size..(chunk + 1) * chunk_size {
      invariant has_reached(shares, first_rank + offset - 1, starts, level, left)

      proof sum_rises(shares, first_rank + offset - 1, first_rank + offset)
      spec before = (starts, level, left)
      left -= @rises[offset]
      pass_levels(Int(first_rank) + offset, total_weight, edit left, edit level, edit starts)
      proof steps(shares, first_rank + offset, before.0, before.1, before.2, starts, level, left)
    }
  }

  proof idle_chunks_are_empty(shares, first_rank, self)

  // Unless few chunks have a rise, it's quicker to clear them all than to tell which.
  if busy_count > chunk_count / 8 {
    @rises.fill(0)
  } else {
    for chunk, total in @totals {
      invariant every offset in 0..block_size {
        if offset < chunk * chunk_size or @totals[offset / chunk_size] <= 0 { @rises[offset] == 0 }
      }

      if total > 0 { @rises[chunk * chunk_size..(chunk + 1) * chunk_size].fill(0) }
    }
  }

  @totals.fill(0)
  missing = left
}

// Starts each level that the weighted sum has reached at this rank.
inline fn pass_levels(
  rank: Int,
  total_weight: Int,
  edit missing: Int,
  edit level: Int,
  edit starts: [u32],
) {
  proved require 0 <= level < starts.size, missing <= total_weight
  claim has_passed(rank, old starts, old level, starts, level)
  claim 0 < missing <= total_weight
  claim missing - level * total_weight == old missing - (old level) * total_weight

  while missing <= 0 {
    level += 1
    starts[level] = u32(rank)
    missing += total_weight
  }
}
