// Finds the keys at which a frame's ranking passes from one target level to the next.
//
// This is a counting sort from the most significant digit, which moves no pixels. Its first digit
// is the level, whose counts are the histogram. Each later pass over the frame counts one more
// digit of the keys, but only in the groups of tied pixels that a boundary between target levels
// divides.
import parallel
import ./bands { Band }
import ./frames { Format }
import ./histograms { Histogram }
import ./keys { Index, Scanner }

// The most counts that a pass keeps. It's enough to finish an 8-bit frame in one.
const max_cells = 1 << 19

// Pixels that are in no open group are counted in these, in turn, which is faster than a branch.
const spare_cells = 16

// The pixels whose keys begin with `prefix`. They have consecutive ranks, and `boundary` is the
// position of the first boundary that may fall among them.
pub data Group { prefix: Int, first_rank: Int, count: Int, boundary: Size }

// - `thresholds`: for each boundary, twice the key at which it falls. That's increased by 1 if the
//   boundary divides the pixels that have this key, and doesn't come before them all.
// - `ties`: the groups of pixels with one whole key that still have to be divided.
// - `tied_by_band`: for each band, how many of each tie's pixels it has.
pub data Splits { thresholds: List<Int>, ties: List<Group>, tied_by_band: List<List<u32>> }

// `boundaries` are rising ranks, of which the last is the number of pixels, and gets no threshold.
pub fn find(
  format: Format,
  frame: [u8],
  bands: [Band],
  histogram: Histogram,
  boundaries: [Int],
) -> Splits {
  require boundaries.last() == format.pixel_count()

  var thresholds = List.filled(boundaries.size - 1, 0), groups = List<Group>()
  var tied_by_band = List.filled(bands.size, List<u32>())
  var bits_left = keys.sum_bits(format.depth)
  whole = Group { prefix: 0, first_rank: 0, count: format.pixel_count(), boundary: 0 }
  level_counts = List.filled_by(format.level_count(), level => histogram.count(level))
  divide(whole, level_counts, bits_left, boundaries, edit thresholds, edit groups)

  while bits_left > 0 and not groups.is_empty() {
    bits = min(bits_left, digit_bits(groups.size, format.pixel_count()))
    prefixes = Index.new(
      groups.map(group => group.prefix),
      format.level_count(),
      keys.sum_bits(format.depth) - bits_left,
    )
    bits_left -= bits
    cell_count = groups.size << bits
    band_counts = parallel.map(bands, band => {
      var counts = List.filled(cell_count + spare_cells, u32(0))
      count_digits(format, frame, band, prefixes, bits, bits_left, edit counts)
      counts
    })

    counts = histograms.add_tables(band_counts)
    for i, group in replace(edit groups, []) {
      first_part = groups.size
      divide(
        group,
        counts[i << bits..(i + 1) << bits],
        bits_left,
        boundaries,
        edit thresholds,
        edit groups,
      )
      if bits_left > 0 { continue }

      for tie in groups[first_part..] {
        cell = (i << bits) | (tie.prefix & ((1 << bits) - 1))
        for band, own_counts in band_counts { tied_by_band[band].push(own_counts[cell]) }
      }
    }
  }

  Splits { thresholds, ties: groups, tied_by_band }
}

// A wider digit saves passes, until going through its counts costs as much as a pass does.
fn digit_bits(group_count: Size, pixel_count: Size) -> Size {
  require group_count > 0

  u64(min(max_cells, 2 * pixel_count) / group_count).bit_width() - 1
}

// Counts the pixels of each group by the digit of their keys that has `bits_left` bits after it.
fn count_digits(
  format: Format,
  frame: [u8],
  band: Band,
  prefixes: Index,
  bits: keys.Shift,
  bits_left: keys.Shift,
  edit counts: [u32],
) {
  var scanner = Scanner.new(format, band.row_above(format, frame), format.row(frame, band.top))
  var cells = List.filled(format.width, u32(0))
  for y in band.top..band.bottom {
    scanner.advance(format.row(frame, min(y + 1, format.height - 1)))
    prefixes.locate(scanner, bits_left + bits + 1, edit cells)
    choose_cells(scanner.sums, bits, bits_left, u32(counts.size - spare_cells), edit cells)
    for cell in cells { counts[cell] += 1 }
  }
}

// Turns each pixel's place among the groups into the cell that counts it.
simd fn choose_cells(
  sums: [u32],
  bits: keys.Shift,
  bits_left: keys.Shift,
  first_spare: u32,
  edit cells: [u32],
) {
  require sums.size == cells.size

  digit_mask = (u32(1) << bits) - 1
  for x in 0..cells.size {
    cell = ((cells[x] >> 1) <<% bits) | ((sums[x] >> bits_left) & digit_mask)
    cells[x] = if cells[x] & 1 == 1 { cell } else { first_spare +% (u32.wrap(x) % spare_cells) }
  }
}

// Places a group's boundaries, given the counts of its next digit. The parts that a boundary still
// divides are added to `open`.
fn divide(
  group: Group,
  counts: [u32],
  bits_left: keys.Shift,
  boundaries: [Int],
  edit thresholds: [Int],
  edit open: List<Group>,
) {
  var rank = group.first_rank, boundary = group.boundary
  for digit, count in counts {
    end = rank + count
    if boundaries[boundary] < end {
      prefix = group.prefix * counts.size + digit
      first_key = prefix << bits_left
      if boundaries[boundary] == rank {
        thresholds[boundary] = 2 * first_key
        boundary += 1
      }

      if boundaries[boundary] < end {
        open.push(Group { prefix, first_rank: rank, count, boundary })
      }

      while boundaries[boundary] < end {
        thresholds[boundary] = 2 * first_key + 1
        boundary += 1
      }
    }

    rank = end
  }
}
