// Deals out a target's levels to a frame's pixels, in the order of their keys.
part proofs/dealing

import masks
import cpu/simd
import cpu/simd512
import ./fingerprints { Fingerprint }
import ./frames { Format }
import ./histograms { Histogram }
import ./lookups { entry_of, level_in, no_step, several_steps, step_in }
import ./picks { Picks, Position }
import ./plateaus { Plateau }
import ./spans { Levels, Span, SpanSize }
import ./splitting { Splits }
import ./strips { Reading, Strip }
import ./thresholds { among_sum, sum_at }
import ./ties { Ties }

// On grainy footage, about one pixel in a block is unsure, so a short burst nearly always has room.
const unsure_burst = 4

// What each pixel of a frame is to become. A level's entry has its lowest target level. Most levels
// hold one boundary, and then the entry's step is the top 15 bits of that threshold's sum. A
// plateau's position is its tie's first boundary.
pub type Plan {
  reading: Reading,
  entries: List<u32>,
  highest: List<u16>,
  thresholds: List<u32>,
  ties: Ties,
  plateaus: List<Plateau>,
  target: Fingerprint,
}
  // Each level has a range that its entry stays in, and no range goes above a lighter level's.
  claim @highest.size == @entries.size
  claim every level, entry in @entries { highest_by(entry) <= @highest[level] }
  claim every light, entry in @entries, dark in 0..light { @highest[dark] <= lowest_by(entry) }

pub fn Plan.new(take reading: Reading, take splits: Splits, take target: Histogram) -> Plan {
  proved require splits.is_in_order(splits.lowest.size)
  claim every level: Int {
    if (old splits).keeps(level) { result.keeps(level) }
  }

  shift = sum_shift(reading.format.depth)
  entries = List.filled_by(splits.lowest.size, level => {
    lowest = u32(splits.lowest[level])
    step = match splits.highest[level] - lowest {
      0 => no_step
      1 => sum_at(splits.thresholds[lowest + 1]) >> shift
      else => several_steps
    }

    entry_of(lowest, step)
  })

  flat = find_plateaus(splits, reading.format)
  fingerprint = Fingerprint.of(target)
  ties = Ties.new(splits.ties, target.into_starts())
  Plan {
    reading,
    entries,
    highest: take splits.highest,
    thresholds: take splits.thresholds,
    ties,
    plateaus: flat,
    target: fingerprint,
  }
}

// A tie is a plateau's if its sum is 8 times its level.
fn find_plateaus(splits: Splits, format: Format) -> List<Plateau> {
  var found = List<Plateau>()
  for tie in splits.ties {
    sum = sum_at(splits.thresholds[tie.boundary])
    level = u16(sum / 8)
    if sum % 8 == 0 and splits.lowest[level] < tie.boundary <= splits.highest[level] {
      plateau = Plateau { level, pixel_count: tie.count, position: tie.boundary }
      plateaus.offer(edit found, plateau, format.pixel_count())
    }
  }

  found
}

// This leaves 15 bits of a sum, as an entry's key.
fn sum_shift(depth: frames.Depth) -> Size { max(depth - 12, 0) }

// Passes the corrected frame to `write`, in order, a strip at a time and with each one's offset.
// It only returns if the levels that it dealt have the target's fingerprint.
pub fn Plan.carry_out<E>(
  take self,
  fetch: fn(Size, edit [u8]) fails E,
  write: fn(Size, [u8]) fails E,
) {
  given: ProofOnly<Plan> = proof_only(self)
  var plan = take self, dealer = Dealer {}
  reading = copy plan.reading
  reading.repeat(fetch, (edit strip) => {
    invariant plan.allows_all(dealer.scanned, dealer.written)
    invariant plan.has_ranges_of(given)

    plan.deal_strip(edit strip, edit dealer)
    at = strip.top * reading.format.row_bytes()
    dealer.send(given, at, strip.replaced(), strip.format, write)
  })

  if dealer.fingerprint != plan.target { panic("a corrected frame has missed its target") }
}

// Every corrected pixel leaves through here. `plan` is the frame's, as it was before any was dealt.
fn Dealer.send<E>(
  self,
  plan: ProofOnly<Plan>,
  at: Size,
  bytes: [u8],
  format: Format,
  write: fn(Size, [u8]) fails E,
) {
  spec sent = frames.levels_in(bytes, format.pixel_bytes())
  proved require sent.size <= @written.size, @written[@written.size - sent.size..] == sent

  // A darker pixel never ends up brighter than one that was lighter in the same frame.
  proved require @written.size == @scanned.size
  proved require every a, dark in @scanned, b, light in @scanned {
    if dark < light { @written[a] <= @written[b] }
  }

  // A pixel whose level the plan keeps comes out as it went in.
  proved require every a, level in @scanned {
    if plan.keeps(level) { @written[a] == level }
  }

  write(at, bytes)
}

// The scratch space for dealing a frame, and the fingerprint of what's been dealt. For the claims,
// `scanned` has the levels of the strips so far, and `written` has those that replaced them.
type Dealer {
  span: Box<Span> = Span.new(),
  dealt: Box<Levels> = Box.of([0; spans.max_size]),
  picked: Picks = [0; spans.max_blocks],
  taken: Picks = [0; spans.max_blocks],
  positions: picks.Positions = picks.no_positions(),
  searches: Box<Searches> = Box.of(Searches {}),
  fingerprint: Fingerprint = Fingerprint.empty(),
  scanned: ProofOnly<List<Int>> = proof_only([]),
  written: ProofOnly<List<Int>> = proof_only([]),
}

fn Plan.deal_strip(edit self, edit strip: Strip, edit dealer: Dealer) {
  proved require @allows_all(dealer.scanned, dealer.written)
  claim @allows_all(dealer.scanned, dealer.written), @has_ranges_of(old self)
  claim dealer.scanned == old dealer.scanned + (old strip).levels()
  claim dealer.written == old dealer.written + strip.new_levels()

  dealer.scanned = proof_only(dealer.scanned + strip.levels())
  @deal_spans(edit strip, edit dealer)
  dealer.written = proof_only(dealer.written + strip.new_levels())
}

fn Plan.deal_spans(edit self, edit strip: Strip, edit dealer: Dealer) {
  claim @has_ranges_of(old self), strip.has_rows_of(old strip)
  claim every at in 0..strip.pixel_count() { @allows((old strip).level(at), strip.stored(at)) }

  var at = 0
  while at < strip.pixel_count() {
    // The pixels before `at` are replaced, and that has overwritten none of the rest.
    invariant every done in 0..at { @allows((old strip).level(done), strip.stored(done)) }
    invariant every left in at..strip.pixel_count() { strip.level(left) == (old strip).level(left) }

    dealer.span.load(strip, at)
    @deal_span(edit dealer)
    size = dealer.span.size
    dealer.fingerprint.add(dealer.dealt[..size])
    strip.replace(at, dealer.dealt[..size])
    at += size
  }
}

fn Plan.deal_span(edit self, edit dealer: Dealer) {
  claim @allows_span(dealer.span, dealer.dealt), @has_ranges_of(old self)
  claim dealer.span == old dealer.span

  span = dealer.span
  deal_by_entries(@entries, @reading.format.depth, span, edit dealer.dealt, edit dealer.picked)
  for plateau in @plateaus {
    if plateau.take_picks(span, edit dealer.picked, edit dealer.taken) == 0 { continue }
    taken = dealer.taken[..span.block_count()]
    @ties.deal_picked(plateau.position, taken, edit dealer.dealt)
    lowest = u16(level_in(@entries[plateau.level]))
    if not are_between(dealer.dealt, taken, lowest, @highest[plateau.level]) { out_of_range() }
  }

  count = picks.list<unsure_burst>(dealer.picked, span.size, edit dealer.positions)
  @deal_unsure(span, dealer.positions[..count], edit dealer.searches, edit dealer.dealt)
}

simd fn are_between(dealt: Levels, picked: [u64], lowest: u16, highest: u16) -> Bool {
  require picked.size <= spans.max_blocks
  claim if result {
    every x, level in dealt {
      if picks.is_picked(picked, x) { lowest <= level <= highest }
    }
  }

  simd512.enable()
  for block, mask in picked {
    at = block * spans.block_size
    outside = masks.bitmask_x64(k => (dealt[at + k] < lowest) | (dealt[at + k] > highest))
    if mask & outside != 0 { return false }
  }

  true
}

// Deals to each pixel by its level's entry, and picks those for which that isn't enough. A sum is
// only cut down to 15 bits if a level is too high for the depth, which the survey has refused.
simd fn deal_by_entries(
  entries: [u32],
  depth: frames.Depth,
  span: Span,
  edit dealt: Levels,
  edit picked: Picks,
) {
  claim follows_entries(entries, span, dealt, span.size)

  simd512.enable()
  simd.enable_gathers()
  shift = sum_shift(depth)
  for block in 0..span.block_count() {
    var mask = u64(0)
    for row in 0..4 {
      at = block * spans.block_size + 16 * row
      var levels = [u32(0); 16], own = [u32(0); 16], sums = [u32(0); 16], chosen = [u32(0); 16]
      for k in 0..16 { levels[k] = u32(span.levels[at + k]) }
      for k in 0..16 { own[k] = entries[Int(levels[k])] }
      for k in 0..16 { sums[k] = min(span.sums[at + k] >> shift, lookups.max_key) }
      for k in 0..16 {
        chosen[k] = level_in(own[k]) + u32(sums[k] > step_in(own[k]))
      }

      for k in 0..16 { dealt[at + k] = u16(chosen[k]) }
      unsure =
        masks.bitmask_x16(k => (sums[k] == step_in(own[k])) | (step_in(own[k]) == several_steps))
      mask |= u64(unsure) << (16 * row)
    }

    picked[block] = mask
  }
}

// A search among the thresholds of each unsure pixel's level. The pixel has passed those up to
// `chosen`, and can't pass any after `last`. `wanted` is the threshold that would fall among the
// pixels with its sum, so it passes any that's lower.
type Searches {
  wanted: [u32; spans.max_size] = [0; spans.max_size],
  chosen: [u32; spans.max_size] = [0; spans.max_size],
  last: [u32; spans.max_size] = [0; spans.max_size],
}

// Deals to the pixels at these positions by their whole sums, and by their turns if they're tied.
simd fn Plan.deal_unsure(
  edit self,
  span: Span,
  positions: [Position],
  edit searches: Searches,
  edit dealt: Levels,
) {
  require positions.size <= spans.max_size
  proved require @allows_span(span, dealt)
  claim @allows_span(span, dealt), @has_ranges_of(old self)

  simd512.enable()
  entries = @entries[..]
  highest = @highest[..entries.size]
  var spreads = u32(0)
  for i, x in positions {
    (lowest, last) = (level_in(entries[span.levels[x]]), u32(highest[span.levels[x]]))
    (searches.wanted[i], searches.chosen[i], searches.last[i]) =
      (among_sum(span.sums[x]), lowest, last)
    spreads |= last - lowest
  }

  thresholds = @thresholds[..]
  searches.run(positions.size, u64(spreads).bit_width(), thresholds)
  for i, x in positions {
    (chosen, last) = (searches.chosen[i], searches.last[i])
    is_tied = (chosen < last) & (thresholds[chosen + 1] == searches.wanted[i])
    if is_tied {
      dealt[x] = @ties.next_level(chosen + 1)
      if dealt[x] < chosen or dealt[x] > last { out_of_range() }
    } else {
      dealt[x] = u16(chosen)
    }
  }
}

// That a tie stays within its level's range isn't proved, so it's checked as each pixel is dealt.
fn out_of_range() -> never { panic("a tie has dealt a level that would break the order") }

// Takes the first `count` searches side by side, by halving steps. Lanes past those repeat an old
// one.
inline fn Searches.run(edit self, count: SpanSize, step_count: Size, thresholds: [u32]) {
  claim @is_further_than(old self)

  simd.enable_gathers()
  for power in reverse 0..step_count {
    step = u32(1) << power
    for row in 0..count.ceil_div(16) {
      at = 16 * row
      var chosen = [u32(0); 16], probes = [u32(0); 16], found = [u32(0); 16]
      for k in 0..16 { chosen[k] = @chosen[at + k] }
      for k in 0..16 { probes[k] = min(chosen[k] + step, @last[at + k]) }
      for k in 0..16 { found[k] = thresholds[Int(probes[k])] }
      for k in 0..16 {
        chosen[k] = if found[k] < @wanted[at + k] { probes[k] } else { chosen[k] }
      }

      for k in 0..16 { @chosen[at + k] = chosen[k] }
    }
  }
}
