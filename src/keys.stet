// The order of a frame's pixels. Each has a key, whose high bits are its level, and whose low bits
// are the sum of the eight levels around it. Beyond the frame's edge, the nearest pixel is
// repeated.
import hint
import ./frames { Depth, Format }

pub type Key = Int where 0 <= it < 1 << 35

// The width of the sum in a key.
pub fn sum_bits(depth: Depth) -> Size { depth + 3 }

// Works out keys a row at a time, from the top, so that they're never stored for a whole frame. It
// keeps its own copy of three rows, so a row may be overwritten once its keys are known.
pub type Scanner {
  format: Format,
  above: List<u16>,
  middle: List<u16>,
  below: List<u16>,
  columns: List<u32>,  // The sum of each column of the three rows, with both ends repeated.
  pub readonly keys: List<Key>,
}

// Takes the bytes of the first row to scan, and of the one above it.
pub fn Scanner.new(format: Format, row_above: [u8], first_row: [u8]) -> Scanner {
  var scanner = Scanner {
    format,
    above: List.filled(format.width, u16(0)),
    middle: List.filled(format.width, u16(0)),
    below: List.filled(format.width, u16(0)),
    columns: List.filled(format.width + 2, u32(0)),
    keys: List.filled(format.width, Key(0)),
  }

  format.load_row(row_above, edit scanner.middle)
  format.load_row(first_row, edit scanner.below)
  scanner
}

// Sets `keys` for the next row, given the bytes of the one below it.
pub fn Scanner.advance(edit self, row_below: [u8]) {
  swap(edit @above, edit @middle)
  swap(edit @middle, edit @below)
  @format.load_row(row_below, edit @below)
  fill_keys(@above, @middle, @below, @format.depth, edit @columns, edit @keys)
}

simd fn fill_keys(
  above: [u16],
  middle: [u16],
  below: [u16],
  depth: Depth,
  edit columns: [u32],
  edit keys: [Key],
) {
  require keys.size > 0, columns.size == keys.size + 2
  require above.size == keys.size, middle.size == keys.size, below.size == keys.size

  for x in 0..keys.size {
    columns[x + 1] = u32(above[x]) + u32(middle[x]) + u32(below[x])
  }

  columns[0] = columns[1]
  columns[keys.size + 1] = columns[keys.size]
  for x in 0..keys.size {
    around = columns[x] + columns[x + 1] + columns[x + 2] - u32(middle[x])
    keys[x] = (Int(middle[x]) << sum_bits(depth)) | Int(around)
  }
}

// A sorted list of numbers that each have a level in their high bits, as keys do. It's indexed by
// level, and a level seldom has more than two, so most searches take no branch.
pub type Index {
  numbers: List<Int>,  // These are followed by two that are larger than any key.
  level_starts: List<u32>,
  level_shift: Shift,
}

pub type Shift = Int where 0 <= it <= 20

pub fn Index.new(take numbers: List<Int>, level_count: Size, level_shift: Shift) -> Index {
  var level_starts = List.filled(level_count + 1, u32(0))
  for number in numbers { level_starts[(number >> level_shift) + 1] += 1 }
  for level in 0..level_count { level_starts[level + 1] += level_starts[level] }
  numbers.grow_by(2, Int.max_value())
  Index { numbers, level_starts, level_shift }
}

// Returns how many of the numbers are less than this one, and whether it's in the list itself.
pub inline fn Index.locate(self, number: Int) -> (Int, Bool) {
  level = number >> @level_shift
  var at = Int(@level_starts[level])
  at += Int(@numbers[at] < number) + Int(@numbers[at + 1] < number)
  if @numbers[at] < number {
    hint.cold_path()
    at += @numbers[at..@level_starts[level + 1]].partition_point(other => other < number)
  }

  (at, @numbers[at] == number)
}
