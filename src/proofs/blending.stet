// Why `blend` gives each rank its rounded mean. It follows the weighted sum up through the ranks,
// and starts each level at the first rank where that sum reaches the level's threshold.
part of blending

spec fn are_alike(shares: [Share]) -> Bool {
  shares.size > 0 and shares[0].histogram.pixel_count() > 0 and every share in shares {
    share.histogram.level_count() == shares[0].histogram.level_count()
      and share.histogram.pixel_count() == shares[0].histogram.pixel_count()
  }
}

// A block may reach past the ranks that there are, and nothing rises there.
spec fn level_near(histogram: Histogram, rank: Int) -> Int {
  histogram.level_at(max(min(rank, histogram.pixel_count() - 1), 0))
}

spec fn weight_of(shares: [Share]) -> Int { shares.sum(share => share.weight) }

spec fn weighted_sum(shares: [Share], rank: Int) -> Int {
  opaque

  shares.sum(share => share.weight * level_near(share.histogram, rank))
}

// The least weighted sum whose mean is rounded to this level.
spec fn threshold(shares: [Share], level: Int) -> Int {
  level * weight_of(shares) - weight_of(shares) / 2
}

// `start` is the first rank at which the weighted sum reaches the level's threshold.
spec fn is_start(shares: [Share], level: Int, start: Int) -> Bool {
  threshold(shares, level) <= weighted_sum(shares, start)
    and (start == 0 or weighted_sum(shares, start - 1) < threshold(shares, level))
}

// The state of a blend that has dealt with all the ranks up to this one.
spec fn has_reached(shares: [Share], rank: Int, starts: [u32], level: Int, missing: Int) -> Bool {
  opaque

  claim if result {
    0 <= level < starts.size and 0 < missing <= weight_of(shares)
  }

  shares.size > 0
    and starts.size == shares[0].histogram.starts.size
    and 0 <= level < starts.size
    and starts[0] == 0
    and 0 < missing <= weight_of(shares)
    and missing == threshold(shares, level + 1) - weighted_sum(shares, rank)
    and every other, start in starts {
      if other <= level {
        start < shares[0].histogram.pixel_count() and is_start(shares, other, start)
      } else {
        start == shares[0].histogram.pixel_count()
      }
    }
}

spec fn are_next(shares: [Share], next_levels: [Int], rank: Int) -> Bool {
  next_levels.size == shares.size
    and every i, share in shares { next_levels[i] == level_near(share.histogram, rank) + 1 }
}

spec fn has_passed(rank: Int, before: [u32], from: Int, after: [u32], to: Int) -> Bool {
  after.size == before.size and from <= to < after.size and every level, start in after {
    start == if from < level <= to { rank } else { before[level] }
  }
}

spec fn Block.is_empty(self) -> Bool {
  (every rise in @rises { rise == 0 }) and every total in @totals { total == 0 }
}

// How much the weighted sum rises over `count` ranks.
spec fn rise_over(shares: [Share], first: Int, count: Int) -> Int {
  weighted_sum(shares, first + count - 1) - weighted_sum(shares, first - 1)
}

spec fn Block.holds(self, shares: [Share], first_rank: Int) -> Bool {
  (every offset, rise in @rises { rise == rise_over(shares, first_rank + offset, 1) })
    and every chunk, total in @totals {
      total == rise_over(shares, first_rank + chunk * chunk_size, chunk_size)
    }
}

// One share's part of such a rise, as far as the level `top`.
spec fn own_rise(share: Share, first: Int, count: Int, top: Int) -> Int {
  opaque

  share.weight * min(level_near(share.histogram, first + count - 1), top)
    - share.weight * min(level_near(share.histogram, first - 1), top)
}

spec fn Block.has_added(self, before: Block, share: Share, first_rank: Int, top: Int) -> Bool {
  (every offset, rise in @rises {
    rise == before.rises[offset] + own_rise(share, first_rank + offset, 1, top)
  })
    and every chunk, total in @totals {
      total
        == before.totals[chunk] + own_rise(share, first_rank + chunk * chunk_size, chunk_size, top)
    }
}

proof fn sum_rises(shares: [Share], a: Int, b: Int) {
  require a <= b
  claim 0 <= weighted_sum(shares, a) <= weighted_sum(shares, b)
}

proof fn sum_is_level(shares: [Share], a: Int, b: Int) {
  require every share in shares {
    level_near(share.histogram, a) == level_near(share.histogram, b)
  }

  claim weighted_sum(shares, a) == weighted_sum(shares, b)
}

proof fn adds_one_more(
  first: Block,
  before: Block,
  after: Block,
  share: Share,
  first_rank: Int,
  level: Int,
) {
  require 0 < level < share.histogram.starts.size
  require 0 < share.histogram.starts[level] < share.histogram.pixel_count()
  require before.has_added(first, share, first_rank, level - 1)

  spec at = share.histogram.starts[level] - first_rank

  require 0 <= at < block_size
  require every offset, rise in after.rises {
    rise == before.rises[offset] + if offset == at { Int(share.weight) } else { 0 }
  }

  require every chunk, total in after.totals {
    total == before.totals[chunk] + if chunk == at / chunk_size { Int(share.weight) } else { 0 }
  }

  claim after.has_added(first, share, first_rank, level)
}

proof fn rise_of_one_more(shares: [Share], i: Int, first: Int, count: Int, last: Int) {
  require 0 <= i < shares.size, count > 0, first + count - 1 <= last
  claim rise_over(shares[..i + 1], first, count)
    == rise_over(shares[..i], first, count)
      + own_rise(shares[i], first, count, level_near(shares[i].histogram, last))
}

proof fn holds_one_more(shares: [Share], i: Int, first_rank: Int, before: Block, after: Block) {
  spec last = first_rank + block_size - 1

  require 0 <= i < shares.size, before.holds(shares[..i], first_rank)
  require after.has_added(before, shares[i], first_rank, level_near(shares[i].histogram, last))

  claim after.holds(shares[..i + 1], first_rank)

  prove every offset, rise in after.rises {
    rise == rise_over(shares[..i + 1], first_rank + offset, 1)
  } by {
    rise_of_one_more(shares, i, first_rank + offset, 1, last)
  }
}

proof fn no_rise_between(shares: [Share], next_levels: [Int], from: Int, to: Int) {
  require are_alike(shares), are_next(shares, next_levels, from)
  require 0 <= min(from, shares[0].histogram.pixel_count() - 1) <= to
  require every i, share in shares { to < share.histogram.starts[next_levels[i]] }
  claim are_next(shares, next_levels, to), weighted_sum(shares, to) == weighted_sum(shares, from)

  prove every share in shares {
    level_near(share.histogram, to) == level_near(share.histogram, from)
  }
}

proof fn idle_chunks_are_empty(shares: [Share], first_rank: Int, block: Block) {
  require block.holds(shares, first_rank)
  claim every offset in 0..block_size {
    if block.totals[offset / chunk_size] <= 0 { block.rises[offset] == 0 }
  } by {
    spec from = first_rank + offset / chunk_size * chunk_size - 1
    sum_rises(shares, from, first_rank + offset - 1)
    sum_rises(shares, first_rank + offset - 1, first_rank + offset)
    sum_rises(shares, first_rank + offset, from + chunk_size)
  }
}

proof fn begins(shares: [Share], before: [u32], starts: [u32], level: Int, missing: Int) {
  require are_alike(shares), before.size == shares[0].histogram.starts.size, before[0] == 0
  require every other in 1..before.size { before[other] == shares[0].histogram.pixel_count() }
  require has_passed(0, before, 0, starts, level), 0 < missing <= weight_of(shares)
  require missing == threshold(shares, level + 1) - weighted_sum(shares, 0)
  claim has_reached(shares, -1, starts, level, missing)

  sum_is_level(shares, -1, 0)
}

// Ranks over which the sum rises by less than is missing can be passed over.
proof fn skips(shares: [Share], from: Int, to: Int, starts: [u32], level: Int, missing: Int) {
  spec rise = weighted_sum(shares, to) - weighted_sum(shares, from)

  require are_alike(shares), has_reached(shares, from, starts, level, missing)
  require from <= to or rise == 0, rise < missing

  claim has_reached(shares, to, starts, level, missing - rise)

  if from <= to { sum_rises(shares, from, to) }
}

proof fn steps(
  shares: [Share],
  rank: Int,
  before: [u32],
  from: Int,
  was_missing: Int,
  after: [u32],
  to: Int,
  missing: Int,
) {
  require are_alike(shares), has_reached(shares, rank - 1, before, from, was_missing), rank >= 0
  require has_passed(rank, before, from, after, to), 0 < missing <= weight_of(shares)
  require missing - to * weight_of(shares)
    == was_missing - rise_over(shares, rank, 1) - from * weight_of(shares)
  claim has_reached(shares, rank, after, to, missing)

  if rank >= shares[0].histogram.pixel_count() { sum_is_level(shares, rank - 1, rank) }
}

// No mean is above the highest level, so the last start stays the count of pixels.
proof fn stays_in_range(shares: [Share], rank: Int) {
  require are_alike(shares)
  claim weighted_sum(shares, rank) < threshold(shares, shares[0].histogram.level_count())

  spec top = shares[0].histogram.level_count() - 1
  prove every share in shares { level_near(share.histogram, rank) <= top }
  sum_le(
    shares,
    share => share.weight * level_near(share.histogram, rank),
    share => top * share.weight,
  )
}

proof fn ends_in_order(shares: [Share], starts: [u32], level: Int, missing: Int) {
  require are_alike(shares)

  spec pixel_count = shares[0].histogram.pixel_count()

  require has_reached(shares, pixel_count - 1, starts, level, missing)

  claim histograms.are_running_totals(starts), starts.size == shares[0].histogram.starts.size
  claim starts[starts.size - 1] == pixel_count

  stays_in_range(shares, starts[starts.size - 1])
  prove every a in 0..level + 1, b in a..level + 1 { starts[a] <= starts[b] } by {
    if starts[b] < starts[a] { sum_rises(shares, starts[b], starts[a] - 1) }
  }
}

proof fn ends_at_the_mean(shares: [Share], target: Histogram, level: Int, missing: Int, rank: Int) {
  require are_alike(shares)

  spec pixel_count = shares[0].histogram.pixel_count()

  require has_reached(shares, pixel_count - 1, target.starts, level, missing)
  require 0 <= rank < pixel_count, target.pixel_count() == pixel_count

  claim is_rounded_mean(
    target.level_at(rank),
    shares.sum(share => share.weight * share.histogram.level_at(rank)),
    shares.sum(share => share.weight),
  )

  spec mean = target.level_at(rank)
  sum_rises(shares, target.starts[mean], rank)
  sum_rises(shares, rank, target.starts[mean + 1] - 1)
  prove threshold(shares, mean) <= weighted_sum(shares, rank) < threshold(shares, mean + 1)
  sum_same(
    shares,
    share => share.weight * level_near(share.histogram, rank),
    share => share.weight * share.histogram.level_at(rank),
  )
}
