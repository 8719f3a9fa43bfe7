// The order of a frame's pixels. Each has a key, whose high bits are its level, and whose low bits
// are the sum of the eight levels around it. Beyond the frame's edge, the nearest pixel is
// repeated.
import cpu/simd
import ./frames { Depth, Format }

// The width of the sum in a key.
pub fn sum_bits(depth: Depth) -> Size { depth + 3 }

// Works out keys a row at a time, from the top, so that they're never stored for a whole frame. It
// keeps its own copy of three rows, so a row may be overwritten once its keys are known.
pub type Scanner {
  format: Format,
  above: List<u16>,
  pub readonly levels: List<u16>,
  below: List<u16>,
  columns: List<u32>,  // The sum of each column of the three rows, with both ends repeated.
  pub readonly sums: List<u32>,
}

// Takes the bytes of the first row to scan, and of the one above it.
pub fn Scanner.new(format: Format, row_above: [u8], first_row: [u8]) -> Scanner {
  var scanner = Scanner {
    format,
    above: List.filled(format.width, u16(0)),
    levels: List.filled(format.width, u16(0)),
    below: List.filled(format.width, u16(0)),
    columns: List.filled(format.width + 2, u32(0)),
    sums: List.filled(format.width, u32(0)),
  }

  format.load_row(row_above, edit scanner.levels)
  format.load_row(first_row, edit scanner.below)
  scanner
}

// Sets `levels` and `sums` for the next row, given the bytes of the one below it.
pub fn Scanner.advance(edit self, row_below: [u8]) {
  swap(edit @above, edit @levels)
  swap(edit @levels, edit @below)
  @format.load_row(row_below, edit @below)
  add_up(@above, @levels, @below, edit @columns, edit @sums)
}

simd fn add_up(above: [u16], middle: [u16], below: [u16], edit columns: [u32], edit sums: [u32]) {
  require sums.size > 0, columns.size == sums.size + 2
  require above.size == sums.size, middle.size == sums.size, below.size == sums.size

  for x in 0..sums.size {
    columns[x + 1] = u32(above[x]) + u32(middle[x]) + u32(below[x])
  }

  columns[0] = columns[1]
  columns[sums.size + 1] = columns[sums.size]

  // Nine levels need only 20 bits, so these don't wrap. Guards would stop the loop being
  // vectorized.
  for x in 0..sums.size {
    sums[x] = columns[x] +% columns[x + 1] +% columns[x + 2] -% u32(middle[x])
  }
}

pub type Shift = Int where 0 <= it <= 20

// A sorted list of numbers that each have a level in their high bits, as keys do. A level seldom
// has more than two, so those are kept in a table by level, where vectors can look them up.
pub type Index { low_bits: List<u32>, by_level: List<Entry> }

// The position of a level's first number, and the low bits of its first three, or else `absent`.
type Entry { start: u32, first: u32, second: u32, third: u32 }

const lanes = 8
const absent = u32.max_value()

pub fn Index.new(numbers: [Int], level_count: Size, level_shift: Shift) -> Index {
  low_bits = numbers.map(number => u32(number & ((1 << level_shift) - 1)))
  var by_level = List<Entry>(), end = 0
  by_level.reserve(level_count + 1)
  for level in 0..=level_count {
    start = end
    while end < numbers.size and numbers[end] >> level_shift == level { end += 1 }
    own = low_bits[start..end]
    by_level.push(Entry {
      start: u32(start),
      first: own.get(0) else absent,
      second: own.get(1) else absent,
      third: own.get(2) else absent,
    })
  }

  Index { low_bits, by_level }
}

// Looks up `(2 * key + 1) >> shift` for each pixel of the scanner's row. A pixel's place is twice
// the count of smaller numbers, plus 1 if its own is in the list.
pub fn Index.locate(self, scanner: Scanner, shift: Shift, edit places: [u32]) {
  if not locate_in_table(@by_level, scanner.levels, scanner.sums, shift, edit places) { return }

  for x in 0..places.size {
    if places[x] != absent { continue }
    level = Int(scanner.levels[x])
    wanted = (2 * scanner.sums[x] + 1) >> shift
    start = @by_level[level].start
    own = @low_bits[start..@by_level[level + 1].start]
    smaller = own.partition_point(other => other < wanted)
    places[x] = 2 * (start + u32(smaller)) + u32(own.get(smaller) == wanted)
  }
}

// Returns true if it left any place `absent`, because the table doesn't go far enough.
simd fn locate_in_table(
  by_level: [Entry],
  levels: [u16],
  sums: [u32],
  shift: Shift,
  edit places: [u32],
) -> Bool {
  require levels.size == places.size, sums.size == places.size

  simd.enable_gathers()
  var largest = [u32(0); lanes], at: Size = 0
  while at + lanes <= places.size {
    var rows = [u32(0); lanes], found = [u32(0); lanes]
    for k in 0..lanes { rows[k] = u32(levels[at + k]) }
    for k in 0..lanes { found[k] = by_level[Int(rows[k])].place(sums[at + k], shift) }
    for k in 0..lanes { largest[k] = max(largest[k], found[k]) }
    for k in 0..lanes { places[at + k] = found[k] }
    at += lanes
  }

  for x in at..places.size { places[x] = by_level[levels[x]].place(sums[x], shift) }
  largest.has(absent) or places[at..].has(absent)
}

inline fn Entry.place(self, sum: u32, shift: Shift) -> u32 {
  wanted = ((sum <<% 1) | 1) >> shift
  smaller = @start +% u32(@first < wanted) +% u32(@second < wanted)
  is_listed = (@first == wanted) | (@second == wanted)
  if @third <= wanted { absent } else { (smaller <<% 1) | u32(is_listed) }
}
