// Finds the keys at which a frame's ranking passes from one target level to the next. The boundary
// of a target level is the rank at which it starts.
//
// This is a counting sort from the most significant digit, which moves no pixels. Its first digit
// is the cell, whose counts are the survey's tally. One more pass over the frame then gets the sums
// of just the groups of tied pixels that a boundary divides.
import cpu/simd512
import ./buckets { Buckets }
import ./histograms { Histogram, are_running_totals, is_kept }
import ./sieves { Catch, Sieve }
import ./sizes { Sizes }
import ./strips { Reading }
import ./tallies { Tally }
import ./thresholds { among_sum, before_sum }

// A longer list of sums is sorted.
const max_selected = 64
const above_all_sums = 8 * 65_536

// `select` keeps a count of smaller sums in this many bits, below a sum.
const count_bits = 8
expect max_selected < 1 << count_bits and above_all_sums < 1 << (32 - count_bits)

// Pixels with consecutive ranks. `boundary` is the first that falls among them, and not before all.
pub data Group { first_rank: u32, count: u32, boundary: u16 }

// The pixels of a cell that has to be divided.
data OpenCell { cell: u32, group: Group, kept: Catch }

// - `lowest` and `highest`: for each level of the frame, the range of target levels that it gets.
//   A level that has no pixels gets the end of the range before it.
// - `thresholds`: for each boundary inside such a range, where it falls among the sums.
// - `ties`: the groups of pixels with one level and sum that still have to be divided.
pub data Splits { lowest: List<u16>, highest: List<u16>, thresholds: List<u32>, ties: List<Group> }

// No level's range goes above the start of a lighter one's.
pub spec fn Splits.is_in_order(self, level_count: Int) -> Bool {
  level_count <= @lowest.size
    and @highest.size == @lowest.size
    and (every level in 0..level_count { @lowest[level] <= @highest[level] })
    and every light in 0..level_count, dark in 0..light { @highest[dark] <= @lowest[light] }
}

// The level's range has only itself.
pub spec fn Splits.keeps(self, level: Int) -> Bool {
  0 <= level < min(@lowest.size, @highest.size)
    and @lowest[level] == level
    and @highest[level] == level
}

spec fn Splits.has_ranges_of(self, other: Splits) -> Bool {
  @lowest == other.lowest and @highest == other.highest
}

// The splits that the tally is enough for, and the cells that hold the other boundaries.
pub type Splitter { splits: Splits, buckets: Buckets, open: List<OpenCell> }
  claim @splits.is_in_order(@splits.lowest.size)

pub spec fn Splitter.keeps(self, level: Int) -> Bool { @splits.keeps(level) }

pub fn begin(tally: Tally, histogram: Histogram, target: Histogram) -> Splitter {
  claim every level: Int {
    if is_kept(histogram.starts, target.starts, level) { result.keeps(level) }
  }

  level_count = histogram.level_count()
  var splits = Splits {
    lowest: List.filled(level_count, u16(0)),
    highest: List.filled(level_count, u16(0)),
    thresholds: List.filled(level_count + 1, u32(0)),
    ties: [],
  }

  open = splits.divide_levels(tally, histogram.starts, target.starts)
  Splitter { splits, buckets: tally.buckets, open }
}

pub fn Splitter.finish<E>(
  take self,
  reading: Reading,
  target: Histogram,
  sizes: Sizes,
  fetch: fn(Size, edit [u8]) fails E,
) -> Splits {
  claim if succeeds { result.is_in_order(result.lowest.size) }
  claim if succeeds {
    every level: Int {
      if (old self).keeps(level) { result.keeps(level) }
    }
  }

  var splits = take @splits
  open = @open[..]

  // Only an unusual frame has so many pixels in open cells that it takes more than one pass.
  var first = 0
  while first < open.size {
    var sieve = Sieve.new(reading, @buckets), end = first
    while end < open.size {
      OpenCell { cell, group, kept } = open[end]
      if end > first and sieve.slot_count + kept.size() > sizes.max_slots { break }
      sieve.want(cell, group.count, kept)
      end += 1
    }

    sieve.sift(fetch)
    splits.divide_cells(open[first..end], sieve.slots, target.starts)
    first = end
  }

  splits
}

// Places the boundaries that the tally is enough for, and returns the cells that hold the rest.
simd fn Splits.divide_levels(
  edit self,
  tally: Tally,
  starts: [u32],
  boundaries: [u32],
) -> List<OpenCell> {
  proved require @lowest.size == starts.size - 1, @highest.size == @lowest.size
  proved require are_running_totals(starts)
  claim @is_in_order(@lowest.size)
  claim every level: Int {
    if is_kept(starts, boundaries, level) { @keeps(level) }
  }

  var open = List<OpenCell>(), counts = List.filled(1 << tally.buckets.bits, u32(0))
  var boundary = 1, next_carry: Size = 0
  for level in 0..starts.size - 1 {
    // `boundary` never goes back, so each range begins where the earlier ones have ended, or later.
    invariant every dark in 0..level { @highest[dark] < boundary }
    invariant every dark in 0..level {
      if is_kept(starts, boundaries, dark) { @keeps(dark) }
    }

    invariant every light in level..starts.size {
      if is_kept(starts, boundaries, light) { boundary <= level + 1 }
    }

    end = starts[level + 1]
    var rank = starts[level], bucket = 0
    if rank == end {
      (@lowest[level], @highest[level]) = (u16(boundary - 1), u16(boundary - 1))
      continue
    }

    while boundaries[boundary] <= rank { boundary += 1 }
    @lowest[level] = u16(boundary - 1)
    if boundaries[boundary] < end { tally.count_buckets(level, edit next_carry, edit counts) }
    while boundaries[boundary] < end {
      next = boundaries[boundary]
      while counts[bucket] <= next - rank {
        rank += counts[bucket]
        bucket += 1
      }

      (lowest_sum, end_sum) = tally.buckets.sums_in(level, bucket)
      group = Group { first_rank: rank, count: counts[bucket], boundary: u16(boundary) }
      if next == rank {
        @thresholds[boundary] = before_sum(u32(lowest_sum))
        boundary += 1
      } else if end_sum == lowest_sum + 1 {
        boundary = @add_tie(group, lowest_sum, boundaries)
      } else {
        kept = Catch.of(group.count, u32(lowest_sum), u32(end_sum - lowest_sum))
        open.push(OpenCell { cell: u32(level * tally.buckets.stride() + bucket), group, kept })
        while boundaries[boundary] < rank + group.count { boundary += 1 }
      }
    }

    @highest[level] = u16(boundary - 1)
  }

  open
}

// Places the boundaries inside each cell, given the slots of a sieve that wanted just those.
simd fn Splits.divide_cells(edit self, open: [OpenCell], slots: [u32], boundaries: [u32]) {
  simd512.enable()
  var at = 0
  for part in open {
    match part.kept {
      :counted(size, lowest_sum) =>
        @divide_counted(part.group, slots[at..at + size], lowest_sum, boundaries)
      :listed(size) if size > max_selected =>
        @divide_sorted(part.group, sort(slots[at..at + size]), boundaries)
      :listed(_) => @divide_few(part.group, slots[at..], boundaries)
    }

    at += part.kept.size()
  }
}

fn sort(sums: [u32]) -> List<u32> {
  var sorted = copy sums
  sorted.sort_by_int(sum => Int(sum))
  sorted
}

fn Splits.divide_counted(
  edit self,
  group: Group,
  counts: [u32],
  lowest_sum: Size,
  boundaries: [u32],
) {
  var rank = group.first_rank, boundary = Int(group.boundary)
  for offset, count in counts {
    if boundaries[boundary] < rank + count {
      boundary = @divide_sum(rank, count, lowest_sum + offset, boundary, boundaries)
    }

    rank += count
  }
}

fn Splits.divide_sorted(edit self, group: Group, sums: [u32], boundaries: [u32]) {
  var boundary = Int(group.boundary)
  while boundaries[boundary] < group.first_rank + group.count {
    var first = Int(boundaries[boundary] - group.first_rank), end = first + 1
    sum = sums[first]
    while first > 0 and sums[first - 1] == sum { first -= 1 }
    while end < sums.size and sums[end] == sum { end += 1 }
    boundary =
      @divide_sum(group.first_rank + u32(first), u32(end - first), sum, boundary, boundaries)
  }
}

// `sums` begins with the group's, and goes on for at least a sieve's overrun.
inline fn Splits.divide_few(edit self, group: Group, sums: [u32], boundaries: [u32]) {
  var boundary = Int(group.boundary)
  while boundaries[boundary] < group.first_rank + group.count {
    position = boundaries[boundary] - group.first_rank
    (sum, smaller) = select(sums, group.count, position)
    if smaller == position {
      @thresholds[boundary] = before_sum(sum)
      boundary += 1
    } else {
      count = u32(sums[..group.count].count(other => other == sum))
      tie = Group { first_rank: group.first_rank + smaller, count, boundary: u16(boundary) }
      boundary = @add_tie(tie, sum, boundaries)
    }
  }
}

// Returns the sum that sorting the first `count` would put at `position`, and how many are smaller.
// It's the largest that has no more than `position` below it. Each sum is packed with its count, so
// that one maximum over the lanes finds both.
inline fn select(sums: [u32], count: u32, position: u32) -> (u32, u32) {
  var best = u32(0)
  for at in 0..Int(count) by 16 {
    row = sums[at..at + 16]
    var own = [u32(0); 16], smaller = [u32(0); 16]
    for k in 0..16 {
      own[k] = if u32(at + k) < count { row[k] } else { above_all_sums }
    }

    for other in sums[..count] {
      for k in 0..16 { smaller[k] += u32(other < own[k]) }
    }

    for k in 0..16 {
      best = max(best, if smaller[k] <= position { (own[k] << count_bits) | smaller[k] } else { 0 })
    }
  }

  (best >> count_bits, best & ((1 << count_bits) - 1))
}

// Places the boundaries at and among the pixels that have one sum, and returns the next boundary.
fn Splits.divide_sum(
  edit self,
  first_rank: u32,
  count: u32,
  sum: Size,
  first_boundary: Size,
  boundaries: [u32],
) -> Size {
  var boundary = first_boundary
  while boundaries[boundary] == first_rank {
    @thresholds[boundary] = before_sum(u32(sum))
    boundary += 1
  }

  if boundaries[boundary] >= first_rank + count { return boundary }
  @add_tie(Group { first_rank, count, boundary: u16(boundary) }, sum, boundaries)
}

// Returns the first boundary after the tie's.
fn Splits.add_tie(edit self, tie: Group, sum: Size, boundaries: [u32]) -> Size {
  claim result >= tie.boundary, @has_ranges_of(old self)

  @ties.push(tie)
  var boundary = Int(tie.boundary)
  while boundaries[boundary] < tie.first_rank + tie.count {
    @thresholds[boundary] = among_sum(u32(sum))
    boundary += 1
  }

  boundary
}
