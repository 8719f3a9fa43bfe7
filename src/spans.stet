// The order of a frame's pixels: by level, and then by the sum of the eight levels around each.
// Beyond the frame's edge, the nearest pixel is repeated.
import cpu/simd512
import ./frames { Depth, level_at }
import ./strips { Strip }

// Vector code works on whole blocks of pixels.
pub const block_size = 64
pub const max_blocks = 16
pub const max_size = max_blocks * block_size

pub type Sum = u32 where it <= 8 * 65_535
pub type BlockCount = Int where 0 <= it <= max_blocks
pub type SpanSize = Int where 0 <= it <= max_size
type Pair = u32 where it <= 2 * 65_535
type Column = u32 where it <= 3 * 65_535

pub fn max_sum(depth: Depth) -> Size { 8 * ((1 << depth) - 1) }

// A run of a strip's pixels, which may cross the ends of rows. The rest of its last block is zeros.
// `pairs` adds up the levels above and below each pixel, and `columns` adds its own as well. Both
// begin one pixel early.
pub type Span {
  pub readonly size: SpanSize = 0,
  pub readonly levels: [u16; max_size] = [0; max_size],
  pub readonly sums: [Sum; max_size] = [0; max_size],
  pairs: [Pair; max_size + 32] = [0; max_size + 32],
  columns: [Column; max_size + 32] = [0; max_size + 32],
}

pub fn Span.new() -> Span { Span {} }
pub fn Span.block_count(self) -> BlockCount { (@size + block_size - 1) / block_size }

// Takes as many of the strip's pixels as fit, from number `at` on.
pub fn Span.load(edit self, strip: Strip, at: Size) {
  @size = min(strip.pixel_count() - at, max_size)
  (above, middle, below) = (strip.around(at, 0), strip.around(at, 1), strip.around(at, 2))
  if strip.format.depth == 8 {
    @add_up<1>(above, middle, below)
  } else {
    @add_up<2>(above, middle, below)
  }

  // A pixel at the end of a row is its own neighbor.
  width = strip.format.width
  first_start = (width - at % width) % width
  for x in first_start..@size by width {
    @sums[x] = @columns[x + 1] + @pairs[x + 1] + @columns[if width > 1 { x + 2 } else { x + 1 }]
  }

  if width > 1 {
    for x in (first_start + width - 1) % width..@size by width {
      @sums[x] = @columns[x] + @pairs[x + 1] + @columns[x + 1]
    }
  }

  for x in @size..@block_count() * block_size { (@levels[x], @sums[x]) = (0, 0) }
}

pub simd fn Span.brightest(self) -> u16 {
  simd512.enable()
  var level = u16(0)
  for x in 0..@block_count() * block_size { level = max(level, @levels[x]) }
  level
}

simd fn Span.add_up<pixel_bytes>(edit self, above: [u8], middle: [u8], below: [u8]) {
  simd512.enable()
  size = @block_count() * block_size
  byte_count = (size + 32) * pixel_bytes
  (top, own, bottom) = (above[..byte_count], middle[..byte_count], below[..byte_count])
  for x in 0..size + 32 {
    pair = u32(level_at<pixel_bytes>(top, x)) + u32(level_at<pixel_bytes>(bottom, x))
    @pairs[x] = pair
    @columns[x] = pair + u32(level_at<pixel_bytes>(own, x))
  }

  for x in 0..size { @levels[x] = level_at<pixel_bytes>(own, x + 1) }
  for x in 0..size { @sums[x] = @columns[x] + @pairs[x + 1] + @columns[x + 2] }
}
