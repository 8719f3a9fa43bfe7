// Deals out a target's levels to a frame's pixels, in the order of their keys.
import ./frames { Format }
import ./histograms { Histogram }
import ./keys { Index, Scanner }
import ./splitting

// Pixels with the same key that can't all get the same level. If they were ranked from the top of
// the frame, a flat area would break into bands. So each takes a rank that's `stride` after the
// last one's, wrapping around, which visits every rank once and spreads the levels evenly.
type Tie { first_rank: u32, count: u32, stride: u32, turn: u32, end_boundary: u32 }

// Gives the frame the target's histogram. `histogram` has to be the one that it has now.
pub fn deal(format: Format, edit frame: [u8], histogram: Histogram, target: Histogram) {
  require frame.size == format.frame_bytes()
  require histogram.pixel_count() == format.pixel_count(),
    target.pixel_count() == format.pixel_count()
  require histogram.level_count() == format.level_count(),
    target.level_count() == format.level_count()

  // The levels that the target uses, and the rank at which each ends.
  var levels = List<u16>(), boundaries = List<Int>()
  for level in 0..target.level_count() {
    if target.count(level) > 0 {
      levels.push(u16(level))
      boundaries.push(target.starts[level + 1])
    }
  }

  splits = splitting.find(format, frame, histogram, boundaries)
  thresholds = Index.new(splits.thresholds, format.level_count(), keys.sum_bits(format.depth) + 1)

  // Each tie is stored at the first boundary that divides it.
  var ties =
    List.filled(levels.size, Tie { first_rank: 0, count: 0, stride: 0, turn: 0, end_boundary: 0 })
  for group in splits.ties { ties[group.boundary] = Tie.new(group, boundaries) }

  var scanner = Scanner.new(format, format.row(frame, 0), format.row(frame, 0))
  var row = List.filled(format.width, u16(0)), places = List.filled(format.width, u32(0))
  for y in 0..format.height {
    scanner.advance(format.row(frame, min(y + 1, format.height - 1)))
    thresholds.locate(scanner, 0, edit places)
    for x, place in places {
      passed = Int(place >> 1)
      row[x] =
        levels[if place & 1 == 1 { ties[passed].next_share(passed, boundaries) } else { passed }]
    }

    format.store_row(edit frame[y * format.row_bytes()..(y + 1) * format.row_bytes()], row)
  }
}

fn Tie.new(group: splitting.Group, boundaries: [Int]) -> Tie {
  var end_boundary = group.boundary
  while boundaries[end_boundary] < group.first_rank + group.count { end_boundary += 1 }
  Tie {
    first_rank: u32(group.first_rank),
    count: u32(group.count),
    stride: stride_for(u32(group.count)),
    turn: 0,
    end_boundary: u32(end_boundary),
  }
}

// Ranks the tie's next pixel, and returns how many boundaries that rank has passed.
inline fn Tie.next_share(edit self, first_boundary: Int, boundaries: [Int]) -> Int {
  rank = Int(@first_rank) + @turn
  turn = Int(@turn) + @stride
  @turn = u32(if turn >= @count { turn - @count } else { turn })
  first_boundary
    + boundaries[first_boundary..@end_boundary].partition_point(boundary => boundary <= rank)
}

// Steps of the golden ratio stay the most evenly spread, however many have been taken.
fn stride_for(count: u32) -> u32 {
  require count >= 2

  var stride = u32(Int(count) * 618_033_989 / 1_000_000_000)
  while stride.gcd(count) != 1 { stride += 1 }
  stride
}
