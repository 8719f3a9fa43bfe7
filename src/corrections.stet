// Measures how much each frame is changed, and keeps the largest corrections.
import ./histograms { Histogram }
import ./splitting { Splits }

type LevelCount = Int where 1 <= it <= 65_536

// These are in levels. `total` adds up how far each pixel moves, `net` adds up the same with its
// sign, and `peak` is the furthest that any pixel moves.
pub data Correction { frame: Size, total: Int, net: Int, peak: Int }

// Pixels keep their ranks, so the two histograms say how many cross each edge between levels, and
// the splits say how far they go.
pub simd fn measure(
  frame: Size,
  before: Histogram,
  after: Histogram,
  splits: Splits,
) -> Correction {
  require before.level_count() == after.level_count(), before.pixel_count() == after.pixel_count()

  size = LevelCount(before.level_count())
  (from, to) = (before.starts[..size + 1], after.starts[..size + 1])
  (lowest, highest) = (splits.lowest[..size], splits.highest[..size])
  var total = 0, net = 0, peak = i32(0)
  for level in 0..size {
    total += Int(max(from[level], to[level]) - min(from[level], to[level]))
    net += Int(from[level]) - Int(to[level])
  }

  for level in 0..size {
    furthest = max(i32(highest[level]) - i32(level), i32(level) - i32(lowest[level]))
    peak = max(peak, if from[level] < from[level + 1] { furthest } else { 0 })
  }

  Correction { frame, total, net, peak }
}

// The largest corrections so far, from the largest down. Of equal ones, the earlier comes first.
pub type Largest { pub readonly limit: Size, pub readonly kept: List<Correction> }
  claim @kept.size <= @limit
  claim every i in 0..@kept.size, j in i..@kept.size { @kept[i].total >= @kept[j].total }

pub fn Largest.new(limit: Size) -> Largest { Largest { limit, kept: [] } }

pub fn Largest.offer(edit self, correction: Correction) {
  // A correction is only left out if the list is full of ones that are at least as large.
  claim every other in old @kept + [correction] {
    @kept.has(other) or (@kept.size == @limit and @kept.all(listed => listed.total >= other.total))
  }

  var at = @kept.size
  while at > 0 and @kept[at - 1].total < correction.total { at -= 1 }
  @kept.insert(at, correction)
  @kept.truncate(@limit)
}
