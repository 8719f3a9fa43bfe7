// How a frame's pixels are spread over the levels.
import parallel
import ./bands
import ./frames { Format }

// The counts are kept as running totals, as in a counting sort. With the pixels ranked from the
// darkest, those of a level have the ranks from `starts[level]` up to `starts[level + 1]`.
pub type Histogram { pub readonly starts: List<u32> } where starts.size >= 2

// A pixel has more bits than the format's depth.
pub data TooBright { level: Int }

pub fn Histogram.of_counts(counts: [u32]) -> Histogram {
  require counts.size > 0

  var starts = List.filled(counts.size + 1, u32(0))
  for level, count in counts { starts[level + 1] = starts[level] + count }
  Histogram { starts }
}

pub fn Histogram.of_frame(format: Format, frame: [u8]) -> Histogram {
  require frame.size == format.frame_bytes()

  counts = add_tables(parallel.map(bands.for_format(format), band => {
    bytes = band.bytes(format, frame)
    if format.depth == 8 { count_bytes(bytes) } else { count_pairs(bytes) }
  }))

  if counts.find_last_where(count => count > 0) is some(level) and level >= format.level_count() {
    fail TooBright { level }
  }

  Histogram.of_counts(counts[..format.level_count()])
}

pub fn Histogram.level_count(self) -> Size { @starts.size - 1 }
pub fn Histogram.pixel_count(self) -> u32 { @starts[@level_count()] }
pub fn Histogram.count(self, level: Size) -> u32 { @starts[level + 1] - @starts[level] }

// Adds up tables of counts, cell by cell.
pub simd fn add_tables(tables: [List<u32>]) -> List<u32> {
  var totals = copy tables[0]
  for table in tables[1..] {
    counts = table[..totals.size]
    for cell in 0..totals.size { totals[cell] += counts[cell] }
  }

  totals
}

// Neighbors often have the same level, so they go to different tables, where one increment doesn't
// have to wait for the last.
fn count_bytes(bytes: [u8]) -> List<u32> {
  var tables = [[u32(0); 256]; 4]
  whole = bytes.size / 4
  for group in 0..whole {
    for k in 0..4 { tables[k][bytes[4 * group + k]] += 1 }
  }

  for byte in bytes[4 * whole..] { tables[0][byte] += 1 }
  List.filled_by(
    256,
    level => tables[0][level] + tables[1][level] + tables[2][level] + tables[3][level],
  )
}

fn count_pairs(bytes: [u8]) -> List<u32> {
  var counts = List.filled(1 << 16, u32(0))
  for at in 0..bytes.size / 2 { counts[bytes.load_le16(2 * at)] += 1 }
  counts
}
