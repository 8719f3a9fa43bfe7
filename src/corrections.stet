// Measures how much each frame is changed, and keeps the largest corrections.
import sorted
import ./histograms { Histogram }
import ./splitting { Splits }

type LevelCount = Int where 1 <= it <= 65_536

// These are in levels. `total` adds up how far each pixel moves, `net` adds up the same with its
// sign, and `peak` is the furthest that any pixel moves.
pub data Correction { frame: Size, total: Int, net: Int, peak: Int }

// Pixels keep their ranks, so the two histograms say how many cross each edge between levels, and
// the splits say how far they go.
pub simd fn measure(
  frame: Size,
  before: Histogram,
  after: Histogram,
  splits: Splits,
) -> Correction {
  require before.level_count() == after.level_count(), before.pixel_count() == after.pixel_count()

  size = LevelCount(before.level_count())
  (from, to) = (before.starts[..size + 1], after.starts[..size + 1])
  (lowest, highest) = (splits.lowest[..size], splits.highest[..size])
  var total = 0, net = 0, peak = i32(0)
  for level in 0..size {
    total += Int(max(from[level], to[level]) - min(from[level], to[level]))
    net += Int(from[level]) - Int(to[level])
  }

  for level in 0..size {
    furthest = max(i32(highest[level]) - i32(level), i32(level) - i32(lowest[level]))
    peak = max(peak, if from[level] < from[level + 1] { furthest } else { 0 })
  }

  Correction { frame, total, net, peak }
}

// Of equal corrections, the earlier is listed first.
fn is_listed_after(a: Correction, b: Correction) -> Bool {
  a.total < b.total or (a.total == b.total and a.frame > b.frame)
}

// The largest corrections so far. The one that would be listed last is the first to be dropped.
pub type Largest { pub readonly limit: Size, kept: Heap<Correction> }
  claim @kept.size <= @limit
  claim is_heap(@kept.items(), is_listed_after)

pub fn Largest.new(limit: Size) -> Largest { Largest { limit, kept: Heap() } }

pub fn Largest.offer(edit self, correction: Correction) {
  spec offered = (old @kept).items() + [correction]
  claim every listed in @kept.items() { offered.has(listed) }

  // A correction is only left out if the list is full of ones that are at least as large.
  claim every other in offered {
    @kept.items().has(other)
      or (@kept.size == @limit and @kept.items().all(listed => listed.total >= other.total))
  }

  @kept.push(correction, is_listed_after)
  if @kept.size > @limit { @kept.pop(is_listed_after) }
}

// From the largest down.
pub fn Largest.list(take self) -> List<Correction> {
  claim is_permutation(result, (old @kept).items()), result.size <= old @limit
  claim every i in 0..result.size, j in i..result.size { result[i].total >= result[j].total }

  var listed = (take @kept).into_list()

  // The first sort needs no more room, but isn't proved to sort. The second is, and only takes room
  // if something is out of order.
  sorted.sort_unstable(edit listed, (a, b) => is_listed_after(b, a))
  listed.sort_with((a, b) => is_listed_after(b, a))
  listed
}
