// Reads a frame a strip of rows at a time, so that it stays in the processor's cache, and is never
// in memory whole. The frame comes from a function, `fetch`, which fills a buffer with its bytes
// from some offset on.
import crc
import ./frames { Format, Side }

// Vector code may read this many pixels past the last one that it needs.
pub const overrun = 128

// The rows from `top` up to `bottom`. `bytes` has one spare pixel, the row above, those rows, the
// row below, and room for the overrun. At the frame's edge, the nearest row is repeated.
pub type Strip {
  pub readonly format: Format,
  pub readonly top: Size,
  pub readonly bottom: Size,
  bytes: List<u8>,
}

// Makes room for `height` rows.
pub fn Strip.new(format: Format, height: Side) -> Strip {
  size = (1 + (height + 2) * format.width + overrun) * format.pixel_bytes()
  Strip { format, top: 0, bottom: 0, bytes: List.filled(size, u8(0)) }
}

pub fn Strip.load<E>(edit self, top: Size, bottom: Size, fetch: fn(Size, edit [u8]) fails E) {
  require top < bottom <= @format.height

  (@top, @bottom) = (top, bottom)
  (first, end) = (max(top - 1, 0), min(bottom + 1, @format.height))
  (from, to, row_bytes) = (@offset_of(first), @offset_of(end), @format.row_bytes())
  fetch(first * row_bytes, edit @bytes[from..to])
  if first == top { @bytes.copy_items(from, from - row_bytes, row_bytes) }
  if end == bottom { @bytes.copy_items(to - row_bytes, to, row_bytes) }
}

fn Strip.offset_of(self, y: Int) -> Size {
  @format.pixel_bytes() + (y + 1 - @top) * @format.row_bytes()
}

pub fn Strip.pixel_count(self) -> Size { (@bottom - @top) * @format.width }
pub fn Strip.row(self, y: Int) -> [u8] { @bytes[@offset_of(y)..@offset_of(y + 1)] }

// Pixels are numbered from the strip's first, row after row. This returns the bytes from the pixel
// before number `at`, in the row above it, its own row or the row below, as `line` is 0, 1 or 2.
pub fn Strip.around(self, at: Size, line: Size) -> [u8] {
  @bytes[(at + line * @format.width) * @format.pixel_bytes()..]
}

// The level that's stored at a place in `bytes`, counting in pixels.
pub spec fn Strip.stored(self, place: Int) -> Int {
  frames.stored_level(@bytes, @format.pixel_bytes(), place)
}

// The level of pixel number `at`, as it was read.
pub spec fn Strip.level(self, at: Int) -> Int { @stored(1 + @format.width + at) }

pub spec fn Strip.levels(self) -> [Int] {
  range_list(0, (@bottom - @top) * @format.width).map(at => @level(at))
}

// The levels that have replaced those.
pub spec fn Strip.new_levels(self) -> [Int] {
  range_list(0, (@bottom - @top) * @format.width).map(at => @stored(at))
}

pub spec fn Strip.has_rows_of(self, other: Strip) -> Bool {
  @format == other.format and @top == other.top and @bottom == other.bottom
}

// Stores new levels for the pixels from number `at` on. They overwrite only what the pixels after
// them don't need, so a strip can be corrected in place, from its start.
pub fn Strip.replace(edit self, at: Size, levels: [u16]) {
  claim @has_rows_of(old self)
  claim every place: Int {
    @stored(place)
      == if at <= place < at + levels.size {
        Int(levels[place - at])
      } else {
        (old self).stored(place)
      }
  }

  size = @format.pixel_bytes()
  frames.store(@format.depth, levels, edit @bytes[at * size..(at + levels.size) * size])
}

// The strip's rows, once every pixel has been replaced.
pub fn Strip.replaced(self) -> [u8] {
  claim frames.levels_in(result, @format.pixel_bytes()) == @new_levels()

  @bytes[..@pixel_count() * @format.pixel_bytes()]
}

fn Strip.checksum(self) -> u64 {
  crc.crc64(0, @bytes[@offset_of(@top - 1)..@offset_of(@bottom + 1)])
}

// How a frame was cut into strips, and what each held.
pub type Reading { pub readonly format: Format, height: Side, checksums: List<u64> }

// The frame isn't what it was when it was first read.
pub data Changed {}

// Visits a frame's strips of `height` rows, from the top.
pub fn read_first<E>(
  format: Format,
  height: Side,
  fetch: fn(Size, edit [u8]) fails E,
  visit: fn(Strip),
) -> Reading {
  var strip = Strip.new(format, height), checksums = List<u64>()
  for top in 0..format.height by height {
    strip.load(top, min(top + height, format.height), fetch)
    checksums.push(strip.checksum())
    visit(strip)
  }

  Reading { format, height, checksums }
}

// Visits the same strips again. It fails before it would visit one that has changed.
pub fn Reading.repeat<E>(self, fetch: fn(Size, edit [u8]) fails E, visit: fn(edit Strip) fails E) {
  var strip = Strip.new(@format, @height)
  for i, checksum in @checksums {
    strip.load(i * @height, min((i + 1) * @height, @format.height), fetch)
    if strip.checksum() != checksum { fail Changed {} }
    visit(edit strip)
  }
}
