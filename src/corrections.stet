// Measures how much each frame is changed, and keeps the largest corrections.
import ./histograms { Histogram }

// These are in levels. `total` adds up how far each pixel moves, `net` adds up the same with its
// sign, and `peak` is the furthest that any pixel moves.
pub data Correction { frame: Size, total: Int, net: Int, peak: Int }

// Pixels keep their ranks, so the two histograms say how far each one moves.
pub fn measure(frame: Size, before: Histogram, after: Histogram) -> Correction {
  require before.level_count() == after.level_count(), before.pixel_count() == after.pixel_count()

  var correction = Correction { frame, total: 0, net: 0, peak: 0 }, rank = u32(0), from = 0, to = 0
  while rank < before.pixel_count() {
    while before.starts[from + 1] <= rank { from += 1 }
    while after.starts[to + 1] <= rank { to += 1 }

    // All the pixels up to this rank make the same move.
    end = min(before.starts[from + 1], after.starts[to + 1])
    correction.total += (to - from).abs() * (end - rank)
    correction.net += (to - from) * (end - rank)
    correction.peak = max(correction.peak, (to - from).abs())
    rank = end
  }

  correction
}

// The largest corrections so far, from the largest down. Of equal ones, the earlier comes first.
pub type Largest { pub readonly limit: Size, pub readonly kept: List<Correction> }
  claim @kept.size <= @limit
  claim every i in 0..@kept.size, j in i..@kept.size { @kept[i].total >= @kept[j].total }

pub fn Largest.new(limit: Size) -> Largest { Largest { limit, kept: [] } }

pub fn Largest.offer(edit self, correction: Correction) {
  // A correction is only left out if the list is full of ones that are at least as large.
  claim every other in old @kept + [correction] {
    @kept.has(other) or (@kept.size == @limit and @kept.all(listed => listed.total >= other.total))
  }

  var at = @kept.size
  while at > 0 and @kept[at - 1].total < correction.total { at -= 1 }
  @kept.insert(at, correction)
  @kept.truncate(@limit)
}
