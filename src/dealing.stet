// Deals out a target's levels to a frame's pixels, in the order of their keys.
import parallel
import ./bands { Band }
import ./frames { Format }
import ./histograms { Histogram }
import ./keys { Index, Scanner }
import ./splitting

// Pixels with the same key that can't all get the same level. If they were ranked from the top of
// the frame, a flat area would break into bands. So each takes a rank that's `stride` after the
// last one's, wrapping around, which visits every rank once and spreads the levels evenly.
type Tie { first_rank: u32, count: u32, stride: u32, turn: u32, end_boundary: u32 }

// A pixel whose key has passed n of the thresholds gets `levels[n]`.
type Plan { format: Format, levels: List<u16>, boundaries: List<Int>, thresholds: Index }

// What a band needs from the others, copied before any of them is overwritten.
type BandStart { ties: List<Tie>, row_above: List<u8>, row_below: List<u8> }

// Gives the frame the target's histogram. `histogram` has to be the one that it has now.
pub fn deal(
  format: Format,
  edit frame: [u8],
  bands: [Band],
  histogram: Histogram,
  target: Histogram,
) {
  require frame.size == format.frame_bytes()
  require histogram.pixel_count() == format.pixel_count(),
    target.pixel_count() == format.pixel_count()
  require histogram.level_count() == format.level_count(),
    target.level_count() == format.level_count()

  // A darker pixel never ends up brighter than one that was lighter.
  tested claim keeps_order(levels_in(format, old frame), levels_in(format, frame))

  // The frame's histogram matches the target, count for count.
  tested claim has_histogram(levels_in(format, frame), target)

  // The levels that the target uses, and the rank at which each ends.
  var levels = List<u16>(), boundaries = List<Int>()
  for level in 0..target.level_count() {
    if target.count(level) > 0 {
      levels.push(u16(level))
      boundaries.push(target.starts[level + 1])
    }
  }

  splits = splitting.find(format, frame, bands, histogram, boundaries)
  thresholds = Index.new(splits.thresholds, format.level_count(), keys.sum_bits(format.depth) + 1)

  plan = Plan { format, levels, boundaries, thresholds }

  // Each tie is stored at the first boundary that divides it. A band takes it up where the bands
  // above will leave it.
  var ties = List.filled(plan.levels.size, Tie {
    first_rank: 0,
    count: 0,
    stride: 0,
    turn: 0,
    end_boundary: 0,
  })

  for group in splits.ties { ties[group.boundary] = Tie.new(group, plan.boundaries) }
  var starts = List<BandStart>(), offsets: List<Int> = [0]
  for i, band in bands {
    starts.push(BandStart {
      ties,
      row_above: band.row_above(format, frame),
      row_below: band.row_below(format, frame),
    })

    for k, group in splits.ties { ties[group.boundary].skip(splits.tied_by_band[i][k]) }
    offsets.push(band.bottom * format.row_bytes())
  }

  parallel.parts(edit frame, offsets, (i, edit rows) => plan.deal_band(starts[i], edit rows))
}

spec fn levels_in(format: Format, frame: [u8]) -> [Int] {
  range_list(0, format.pixel_count()).map(at => if format.depth == 8 {
    Int(frame[at])
  } else {
    Int(frame[2 * at]) + 256 * Int(frame[2 * at + 1])
  })
}

spec fn keeps_order(before: [Int], after: [Int]) -> Bool {
  range_list(0, before.size)
    .map(at => (before[at], after[at]))
    .sorted()
    .map(pair => pair.1)
    .is_sorted()
}

spec fn has_histogram(levels: [Int], histogram: Histogram) -> Bool {
  every rank, level in levels.sorted() {
    histogram.starts[level] <= rank < histogram.starts[level + 1]
  }
}

fn Plan.deal_band(self, start: BandStart, edit rows: [u8]) {
  row_bytes = @format.row_bytes()
  var ties = copy start.ties, scanner = Scanner.new(@format, start.row_above, rows[..row_bytes])
  var row = List.filled(@format.width, u16(0)), places = List.filled(@format.width, u32(0))
  for at in 0..rows.size by row_bytes {
    end = at + row_bytes
    scanner.advance(if end < rows.size { rows[end..end + row_bytes] } else { start.row_below[..] })
    @thresholds.locate(scanner, 0, edit places)
    choose_levels(places, @levels, @boundaries, edit ties, edit row)
    frames.store(@format.depth, row, edit rows[at..end])
  }
}

fn choose_levels(
  places: [u32],
  levels: [u16],
  boundaries: [Int],
  edit ties: [Tie],
  edit row: [u16],
) {
  require row.size == places.size

  for x, place in places {
    passed = Int(place >> 1)
    row[x] =
      levels[if place & 1 == 1 { ties[passed].next_share(passed, boundaries) } else { passed }]
  }
}

fn Tie.new(group: splitting.Group, boundaries: [Int]) -> Tie {
  var end_boundary = group.boundary
  while boundaries[end_boundary] < group.first_rank + group.count { end_boundary += 1 }
  Tie {
    first_rank: u32(group.first_rank),
    count: u32(group.count),
    stride: stride_for(u32(group.count)),
    turn: 0,
    end_boundary: u32(end_boundary),
  }
}

fn Tie.skip(edit self, pixel_count: u32) {
  @turn = u32((u64(@turn) + u64(pixel_count) * u64(@stride)) % u64(@count))
}

// Ranks the tie's next pixel, and returns how many boundaries that rank has passed.
inline fn Tie.next_share(edit self, first_boundary: Int, boundaries: [Int]) -> Int {
  rank = Int(@first_rank) + @turn
  turn = Int(@turn) + @stride
  @turn = u32(if turn >= @count { turn - @count } else { turn })
  first_boundary
    + boundaries[first_boundary..@end_boundary].partition_point(boundary => boundary <= rank)
}

// Steps of the golden ratio stay the most evenly spread, however many have been taken.
fn stride_for(count: u32) -> u32 {
  require count >= 2

  var stride = u32(Int(count) * 618_033_989 / 1_000_000_000)
  while stride.gcd(count) != 1 { stride += 1 }
  stride
}
