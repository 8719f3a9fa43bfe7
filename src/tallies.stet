// Counts a frame's pixels by cell.
import ./buckets { Buckets, Cells }
import ./histograms { Histogram }
import ./spans

// So many pixels in a row that have one cell, as on a plateau, are counted in one step.
const run_size = 32

// A count takes one byte, so that the table stays in the processor's cache. Each time that one
// wraps around, its cell is added to `carries`.
pub type Counter { buckets: Buckets, low_bytes: List<u8>, carries: List<u32> = [] }

// The finished counts, in which the carries are sorted.
pub type Tally { pub readonly buckets: Buckets, low_bytes: List<u8>, carries: List<u32> }

// `table` is only for its memory, which may be an earlier tally's.
pub fn Counter.new(buckets: Buckets, take table: List<u8>) -> Counter {
  var low_bytes = table
  low_bytes.clear()
  low_bytes.grow_to(buckets.cell_count(), 0)
  Counter { buckets, low_bytes }
}

pub fn Counter.add(edit self, span: spans.Span, edit cells: Cells) {
  @buckets.find_cells(span, edit cells)
  count_cells(cells[..span.size], edit @low_bytes, edit @carries)
}

simd fn count_cells(cells: [u32], edit low_bytes: [u8], edit carries: List<u32>) {
  for at in 0..cells.size / run_size {
    run = cells[at * run_size..][..run_size]
    if is_flat(run) {
      count_cell(run[0], run_size, edit low_bytes, edit carries)
      continue
    }

    for eight in 0..run_size / 8 {
      for k in 0..8 {
        count_cell(run[8 * eight + k], 1, edit low_bytes, edit carries)
      }
    }
  }

  for cell in cells[cells.size / run_size * run_size..] {
    count_cell(cell, 1, edit low_bytes, edit carries)
  }
}

inline fn is_flat(run: [u32]) -> Bool {
  var differences = u32(0)
  for k in 0..run_size { differences |= run[k] ^ run[0] }
  differences == 0
}

// Both branches add the same. But this way the compiler knows that the usual one can't wrap, and
// saves an instruction for each pixel. With a single `+%`, a run took about 3% longer.
inline fn count_cell(cell: u32, count: u8, edit low_bytes: [u8], edit carries: List<u32>) {
  before = low_bytes[cell]
  if before > 255 - count {
    carries.push(cell)
    low_bytes[cell] = before +% count
  } else {
    low_bytes[cell] = before + count
  }
}

pub fn Counter.finish(take self) -> Tally {
  var carries = take @carries
  carries.sort_by_int(cell => Int(cell))
  Tally { buckets: @buckets, low_bytes: take @low_bytes, carries }
}

// The carries grow with the frame, by up to a byte for every 64 pixels. Their list doubles as it
// grows, so it's counted as having room for the next power of two.
pub fn Tally.byte_count(self) -> Size {
  @low_bytes.size + (4 << u64(max(@carries.size - 1, 0)).bit_width())
}

pub fn Tally.into_table(take self) -> List<u8> { take @low_bytes }

pub simd fn Tally.histogram(self) -> Histogram {
  stride = @buckets.stride()
  level_count = 1 << @buckets.depth
  var starts = List.filled(level_count + 1, u32(0)), total = 0, next_carry = 0
  for level in 0..level_count {
    end = (level + 1) * stride
    bytes = @low_bytes[level * stride..end]
    if stride % 16 == 0 {
      for row in 0..bytes.size / 16 {
        var sum = u32(0)
        for k in 0..16 { sum += u32(bytes[16 * row + k]) }
        total += sum
      }
    } else {
      for byte in bytes { total += byte }
    }

    while next_carry < @carries.size and @carries[next_carry] < end { next_carry += 1 }
    starts[level + 1] = u32(total + 256 * next_carry)
  }

  Histogram.of_starts(starts)
}

// Sets the count of each of a level's buckets. Levels have to be asked for in rising order, with a
// `next_carry` that starts at 0.
pub inline fn Tally.count_buckets(self, level: Size, edit next_carry: Size, edit counts: [u32]) {
  first = level * @buckets.stride()
  bytes = @low_bytes[first..first + counts.size]
  for bucket in 0..counts.size { counts[bucket] = bytes[bucket] }
  while next_carry < @carries.size and @carries[next_carry] < first + counts.size {
    if @carries[next_carry] >= first { counts[@carries[next_carry] - first] += 256 }
    next_carry += 1
  }
}
