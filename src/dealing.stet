// Deals out a target's levels to a frame's pixels, in the order of their keys.
import masks
import cpu/simd
import cpu/simd512
import ./fingerprints { Fingerprint }
import ./frames { Format }
import ./histograms { Histogram }
import ./picks { Marks, Position }
import ./plateaus { Plateau }
import ./spans { Levels, Span, SpanSize }
import ./splitting { Splits }
import ./strips { Reading }
import ./ties { Ties }

// A level's entry has its lowest target level in its low half. Most levels hold one boundary, and
// then the high half has the top 15 bits of that threshold's sum. Otherwise it has one of these.
const no_threshold = 0x8000
const several_thresholds = 0xffff

// What each pixel of a frame is to become. A plateau's position is its tie's first boundary.
pub type Plan {
  reading: Reading,
  entries: List<u32>,
  highest: List<u16>,
  thresholds: List<u32>,
  ties: Ties,
  plateaus: List<Plateau>,
  target: Fingerprint,
}

pub fn Plan.new(take reading: Reading, take splits: Splits, take target: Histogram) -> Plan {
  shift = sum_shift(reading.format.depth)
  entries = List.filled_by(splits.lowest.size, level => {
    lowest = u32(splits.lowest[level])
    threshold = match splits.highest[level] - lowest {
      0 => no_threshold
      1 => splits.thresholds[lowest + 1] >> (shift + 1)
      else => several_thresholds
    }

    (threshold << 16) | lowest
  })

  flat = find_plateaus(splits, reading.format)
  fingerprint = Fingerprint.of(target)
  ties = Ties.new(splits.ties, target.into_starts())
  Plan {
    reading,
    entries,
    highest: take splits.highest,
    thresholds: take splits.thresholds,
    ties,
    plateaus: flat,
    target: fingerprint,
  }
}

// A tie is a plateau's if its sum is 8 times its level.
fn find_plateaus(splits: Splits, format: Format) -> List<Plateau> {
  var found = List<Plateau>()
  for tie in splits.ties {
    sum = splits.thresholds[tie.boundary] / 2
    level = u16(sum / 8)
    if sum % 8 == 0 and splits.lowest[level] < tie.boundary <= splits.highest[level] {
      plateau = Plateau { level, pixel_count: tie.count, position: tie.boundary }
      plateaus.offer(edit found, plateau, format.pixel_count())
    }
  }

  found
}

// This leaves 15 bits of a sum.
fn sum_shift(depth: frames.Depth) -> Size { max(depth - 12, 0) }

// Passes the corrected frame to `write`, in order, a strip at a time and with each one's offset.
// It only returns if the levels that it dealt have the target's fingerprint.
pub fn Plan.carry_out<E>(
  take self,
  fetch: fn(Size, edit [u8]) fails E,
  write: fn(Size, [u8]) fails E,
) {
  var plan = take self, span = Span.new(), dealt = Box.of([u16(0); spans.max_size])
  var marks = [u64(0); spans.max_blocks], taken = [u64(0); spans.max_blocks]
  var positions = picks.no_positions(), searches = Box.of(Searches {})
  var fingerprint = Fingerprint.empty()
  (reading, flat) = (copy plan.reading, copy plan.plateaus)
  gaps = flat.map(plateau => plan.ties.gaps(plateau.position))
  reading.repeat(fetch, (edit strip) => {
    for at in 0..strip.pixel_count() by spans.max_size {
      span.load(strip, at)
      deal_by_entries(plan.entries, reading.format.depth, span, edit dealt, edit marks)
      for i, plateau in flat {
        if plateau.take_marks(span, edit marks, edit taken) == 0 { continue }
        plan.ties.deal_marked(plateau.position, gaps[i], taken[..span.block_count()], edit dealt)
      }

      count = picks.list<4>(marks, span.size, edit positions)
      plan.deal_unsure(span, positions[..count], edit searches, edit dealt)
      fingerprint.add(dealt[..span.size])
      strip.replace(at, dealt[..span.size])
    }

    write(strip.top * reading.format.row_bytes(), strip.replaced())
  })

  if fingerprint != plan.target { panic("a corrected frame has missed its target") }
}

// Deals to each pixel by its level's entry, and marks those for which that isn't enough.
simd fn deal_by_entries(
  entries: [u32],
  depth: frames.Depth,
  span: Span,
  edit dealt: Levels,
  edit marks: Marks,
) {
  simd512.enable()
  simd.enable_gathers()
  shift = sum_shift(depth)
  for block in 0..span.block_count() {
    var mask = u64(0)
    for row in 0..4 {
      at = block * spans.block_size + 16 * row
      var levels = [u32(0); 16], own = [u32(0); 16], sums = [u32(0); 16], chosen = [u32(0); 16]
      for k in 0..16 { levels[k] = u32(span.levels[at + k]) }
      for k in 0..16 { own[k] = entries[Int(levels[k])] }
      for k in 0..16 { sums[k] = span.sums[at + k] >> shift }
      for k in 0..16 { chosen[k] = (own[k] & 0xffff) + u32(sums[k] > own[k] >> 16) }
      for k in 0..16 { dealt[at + k] = u16(chosen[k]) }
      unsure =
        masks.bitmask_x16(k => (sums[k] == own[k] >> 16) | (own[k] >> 16 == several_thresholds))
      mask |= u64(unsure) << (16 * row)
    }

    marks[block] = mask
  }
}

// A search among the thresholds of each unsure pixel's level. The pixel has passed those up to
// `chosen`, and can't pass any after `last`. `wanted` is twice its sum, plus 1.
type Searches {
  wanted: [u32; spans.max_size] = [0; spans.max_size],
  chosen: [u32; spans.max_size] = [0; spans.max_size],
  last: [u32; spans.max_size] = [0; spans.max_size],
}

// Deals to the pixels at these positions by their whole sums, and by their turns if they're tied.
simd fn Plan.deal_unsure(
  edit self,
  span: Span,
  positions: [Position],
  edit searches: Searches,
  edit dealt: Levels,
) {
  require positions.size <= spans.max_size

  simd512.enable()
  entries = @entries[..]
  highest = @highest[..entries.size]
  var spreads = u32(0)
  for i, x in positions {
    (lowest, last) = (entries[span.levels[x]] & 0xffff, u32(highest[span.levels[x]]))
    (searches.wanted[i], searches.chosen[i], searches.last[i]) =
      (2 * span.sums[x] + 1, lowest, last)
    spreads |= last - lowest
  }

  thresholds = @thresholds[..]
  searches.run(positions.size, u64(spreads).bit_width(), thresholds)
  for i, x in positions {
    chosen = searches.chosen[i]
    is_tied = (chosen < searches.last[i]) & (thresholds[chosen + 1] == searches.wanted[i])
    dealt[x] = if is_tied { @ties.next_level(chosen + 1) } else { u16(chosen) }
  }
}

// Takes the first `count` searches side by side, by halving steps. Lanes past those repeat an old
// one.
inline fn Searches.run(edit self, count: SpanSize, step_count: Size, thresholds: [u32]) {
  simd.enable_gathers()
  for power in reverse 0..step_count {
    step = u32(1) << power
    for row in 0..count.ceil_div(16) {
      at = 16 * row
      var chosen = [u32(0); 16], probes = [u32(0); 16], found = [u32(0); 16]
      for k in 0..16 { chosen[k] = @chosen[at + k] }
      for k in 0..16 { probes[k] = min(chosen[k] + step, @last[at + k]) }
      for k in 0..16 { found[k] = thresholds[Int(probes[k])] }
      for k in 0..16 {
        chosen[k] = if found[k] < @wanted[at + k] { probes[k] } else { chosen[k] }
      }

      for k in 0..16 { @chosen[at + k] = chosen[k] }
    }
  }
}
