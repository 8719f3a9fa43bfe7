// Deals out a target's levels to a frame's pixels, in the order of their keys.
import hint
import masks
import cpu/simd
import cpu/simd512
import ./frames { Format }
import ./histograms { Histogram }
import ./picks { Marks }
import ./plateaus { Plateau }
import ./sizes { Sizes }
import ./spans { Levels, Span }
import ./splitting { Splits }
import ./strips { Reading }
import ./surveys
import ./ties { Ties }

// A level's entry has its lowest target level in its low half. Most levels hold one boundary, and
// then the high half has the top 15 bits of that threshold's sum. Otherwise it has one of these.
const no_threshold = 0x8000
const several_thresholds = 0xffff

// What each pixel of a frame is to become. A plateau's position is its tie's first boundary.
pub type Plan {
  reading: Reading,
  entries: List<u32>,
  highest: List<u16>,
  thresholds: List<u32>,
  ties: Ties,
  plateaus: List<Plateau>,
}

// A pixel of a span that's in the tie whose first boundary this is.
data Tied { x: u16, boundary: u16 }

// Gives a frame in memory the target's histogram, by the same steps that a film's frames take.
pub fn deal(format: Format, edit frame: [u8], sizes: Sizes, target: Histogram) {
  require frame.size == format.frame_bytes()
  require target.pixel_count() == format.pixel_count(), target.level_count() == format.level_count()

  // A darker pixel never ends up brighter than one that was lighter.
  tested claim keeps_order(levels_in(format, old frame), levels_in(format, frame))

  // The frame's histogram matches the target, count for count.
  tested claim has_histogram(levels_in(format, frame), target)

  deal_from(format, copy frame, sizes, target, edit frame) catch failure {
    match failure {
      surveys.TooBright(_) => panic("the levels have to fit the depth")
      strips.Changed(_) => panic("a frame in memory can't change")
    }
  }
}

fn deal_from(format: Format, scan: [u8], sizes: Sizes, target: Histogram, edit out: [u8]) {
  survey = surveys.survey(format, sizes, (at, edit into) => fetch_from(scan, at, edit into))
  splits = splitting.find(
    survey.reading,
    survey.tally,
    survey.tally.histogram(),
    target,
    sizes,
    (at, edit into) => fetch_from(scan, at, edit into),
  )

  Plan.new(survey.reading, splits, target).carry_out(
    (at, edit into) => fetch_from(scan, at, edit into),
    (at, bytes) => out[at..at + bytes.size].copy_from(bytes),
  )
}

fn fetch_from(scan: [u8], at: Size, edit into: [u8]) { into.copy_from(scan[at..at + into.size]) }

spec fn levels_in(format: Format, frame: [u8]) -> [Int] {
  range_list(0, format.pixel_count()).map(at => if format.depth == 8 {
    Int(frame[at])
  } else {
    Int(frame[2 * at]) + 256 * Int(frame[2 * at + 1])
  })
}

spec fn keeps_order(before: [Int], after: [Int]) -> Bool {
  range_list(0, before.size)
    .map(at => (before[at], after[at]))
    .sorted()
    .map(pair => pair.1)
    .is_sorted()
}

spec fn has_histogram(levels: [Int], histogram: Histogram) -> Bool {
  every rank, level in levels.sorted() {
    histogram.starts[level] <= rank < histogram.starts[level + 1]
  }
}

pub fn Plan.new(take reading: Reading, take splits: Splits, take target: Histogram) -> Plan {
  shift = sum_shift(reading.format.depth)
  entries = List.filled_by(splits.lowest.size, level => {
    lowest = u32(splits.lowest[level])
    threshold = match splits.highest[level] - lowest {
      0 => no_threshold
      1 => splits.thresholds[lowest + 1] >> (shift + 1)
      else => several_thresholds
    }

    (threshold << 16) | lowest
  })

  flat = find_plateaus(splits, reading.format)
  ties = Ties.new(splits.ties, target.into_starts())
  Plan {
    reading,
    entries,
    highest: take splits.highest,
    thresholds: take splits.thresholds,
    ties,
    plateaus: flat,
  }
}

// A tie is a plateau's if its sum is 8 times its level.
fn find_plateaus(splits: Splits, format: Format) -> List<Plateau> {
  var found = List<Plateau>()
  for tie in splits.ties {
    sum = splits.thresholds[tie.boundary] / 2
    level = u16(sum / 8)
    if sum % 8 == 0 and splits.lowest[level] < tie.boundary <= splits.highest[level] {
      plateau = Plateau { level, pixel_count: tie.count, position: tie.boundary }
      plateaus.offer(edit found, plateau, format.pixel_count())
    }
  }

  found
}

// This leaves 15 bits of a sum.
fn sum_shift(depth: frames.Depth) -> Size { max(depth - 12, 0) }

// Passes the corrected frame to `write`, in order, a strip at a time and with each one's offset.
pub fn Plan.carry_out<E>(
  take self,
  fetch: fn(Size, edit [u8]) fails E,
  write: fn(Size, [u8]) fails E,
) {
  format = @reading.format
  var ties = take @ties, span = Span.new(), dealt = Box.of([u16(0); spans.max_size])
  var marks = [u64(0); spans.max_blocks], positions = picks.no_positions()
  var tied = [Tied { x: 0, boundary: 0 }; spans.max_size]
  var taken = [u64(0); spans.max_blocks]
  gaps = @plateaus.map(plateau => ties.gaps(plateau.position))
  @reading.repeat(fetch, (edit strip) => {
    for at in 0..strip.pixel_count() by spans.max_size {
      span.load(strip, at)
      deal_by_entries(@entries, format.depth, span, edit dealt, edit marks)
      for i, plateau in @plateaus {
        if plateau.take_marks(span, edit marks, edit taken) == 0 { continue }
        ties.deal_marked(plateau.position, gaps[i], taken[..span.block_count()], edit dealt)
      }

      unsure_count = picks.list(marks, span.size, edit positions)
      unsure = positions[..unsure_count]
      tied_count =
        deal_by_thresholds(@entries, @highest, @thresholds, span, unsure, edit dealt, edit tied)
      deal_ties(edit ties, tied[..tied_count], edit dealt)
      strip.replace(at, dealt[..span.size])
    }

    write(strip.top * format.row_bytes(), strip.replaced())
  })
}

// Deals to each pixel by its level's entry, and marks those for which that isn't enough.
simd fn deal_by_entries(
  entries: [u32],
  depth: frames.Depth,
  span: Span,
  edit dealt: Levels,
  edit marks: Marks,
) {
  simd512.enable()
  simd.enable_gathers()
  shift = max(depth - 12, 0)
  for block in 0..span.block_count() {
    var mask = u64(0)
    for row in 0..4 {
      at = block * spans.block_size + 16 * row
      var levels = [u32(0); 16], own = [u32(0); 16], sums = [u32(0); 16], chosen = [u32(0); 16]
      for k in 0..16 { levels[k] = u32(span.levels[at + k]) }
      for k in 0..16 { own[k] = entries[Int(levels[k])] }
      for k in 0..16 { sums[k] = span.sums[at + k] >> shift }
      for k in 0..16 {
        chosen[k] = if sums[k] > own[k] >> 16 { own[k] +% 1 } else { own[k] }
      }

      for k in 0..16 { dealt[at + k] = u16.wrap(chosen[k]) }
      unsure =
        masks.bitmask_x16(k => (sums[k] == own[k] >> 16) | (own[k] >> 16 == several_thresholds))
      mask |= u64(unsure) << (16 * row)
    }

    marks[block] = mask
  }
}

// Deals to the pixels at these positions by their whole sums. It lists those that are in a tie, and
// returns how many there are.
fn deal_by_thresholds(
  entries: [u32],
  highest: [u16],
  thresholds: [u32],
  span: Span,
  positions: [u16],
  edit dealt: Levels,
  edit tied: [Tied; spans.max_size],
) -> Size {
  require highest.size == entries.size

  hint.no_inline()
  var tied_count = 0
  for x in positions {
    (level, wanted) = (span.levels[x], 2 * span.sums[x] + 1)
    last = Int(highest[level])
    var chosen = Int(entries[level] & 0xffff)

    // A level seldom has more than two thresholds, and those are passed without a branch.
    if last - chosen > 2 {
      chosen += thresholds[chosen + 1..last + 1].partition_point(other => other < wanted)
    } else {
      for _ in 0..2 {
        chosen += Int((chosen < last) & (thresholds[chosen + 1] < wanted))
      }
    }

    dealt[x] = u16(chosen)
    is_tied = Int((chosen < last) & (thresholds[chosen + 1] == wanted))
    tied[tied_count] = Tied { x, boundary: u16(chosen + is_tied) }
    tied_count += is_tied
  }

  tied_count
}

fn deal_ties(edit ties: Ties, tied: [Tied], edit dealt: Levels) {
  hint.no_inline()
  for pixel in tied { dealt[pixel.x] = ties.next_level(pixel.boundary) }
}
