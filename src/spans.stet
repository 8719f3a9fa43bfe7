// The order of a frame's pixels: by level, and then by the sum of the eight levels around each.
// Beyond the frame's edge, the nearest pixel is repeated.
import cpu/simd512
import ./frames { Depth, level_at }
import ./strips { Strip }

// Vector code works on whole blocks of pixels.
pub const block_size = 64
pub const max_blocks = 16
pub const max_size = max_blocks * block_size

pub type Sum = u32 where it <= 8 * 65_535
pub type Levels = [u16; max_size]
pub type BlockCount = Int where 0 <= it <= max_blocks
pub type SpanSize = Int where 0 <= it <= max_size
type Pair = u32 where it <= 2 * 65_535
type Column = u32 where it <= 3 * 65_535

pub fn max_sum(depth: Depth) -> Size { 8 * ((1 << depth) - 1) }

// A run of a strip's pixels, which may cross the ends of rows. The rest of its last block is zeros.
pub type Span {
  pub readonly levels: Levels = [0; max_size],
  pub readonly sums: [Sum; max_size] = [0; max_size],
  pub readonly size: SpanSize = 0,
}

// Scratch space for vector code is boxed. That aligns it to the cache's lines, as the stack
// doesn't.
pub fn Span.new() -> Box<Span> { Box.of(Span {}) }

// The bits of the pixels that a block has.
pub inline fn Span.mask_of(self, block: Size) -> u64 {
  left = @size - block * block_size
  if left >= block_size { u64.max_value() } else { (u64(1) << left) - 1 }
}

pub fn Span.block_count(self) -> BlockCount { (@size + block_size - 1) / block_size }

// Takes as many of the strip's pixels as fit, from number `at` on.
pub fn Span.load(edit self, strip: Strip, at: Size) {
  claim @size == min(strip.pixel_count() - at, max_size)
  claim every x in 0..@size { @levels[x] == strip.level(at + x) }

  @size = min(strip.pixel_count() - at, max_size)
  (above, middle, below) = (strip.around(at, 0), strip.around(at, 1), strip.around(at, 2))
  match strip.format.depth {
    8 => @add_up_narrow<1>(above, middle, below)
    9..=13 => @add_up_narrow<2>(above, middle, below)
    else => @add_up_wide(above, middle, below)
  }

  if strip.format.depth == 8 {
    @mend_ends<1>(above, middle, below, strip.format.width, at)
  } else {
    @mend_ends<2>(above, middle, below, strip.format.width, at)
  }

  for x in @size..@block_count() * block_size { (@levels[x], @sums[x]) = (0, 0) }
}

// `middle` begins with the pixel before the span's first.
spec fn Span.has_levels(self, middle: [u8], pixel_bytes: Int, count: Int) -> Bool {
  count <= max_size and every x in 0..count {
    @levels[x] == frames.stored_level(middle, pixel_bytes, x + 1)
  }
}

pub simd fn Span.brightest(self) -> u16 {
  simd512.enable()
  var level = u16(0)
  for x in 0..@block_count() * block_size { level = max(level, @levels[x]) }
  level
}

// Eight levels of up to 13 bits add up in 16. A sum only wraps if a level is too high for the
// depth, and then the frame is refused.
simd fn Span.add_up_narrow<pixel_bytes>(edit self, above: [u8], middle: [u8], below: [u8]) {
  claim @size == old @size and @has_levels(middle, pixel_bytes, @size)

  simd512.enable()
  byte_count = (@block_count() * block_size + 2) * pixel_bytes
  (top, own, bottom) = (above[..byte_count], middle[..byte_count], below[..byte_count])
  for row in 0..2 * @block_count() {
    at = 32 * row
    var sums = [u16(0); 32]
    for column in 0..3 {
      for k in 0..32 { sums[k] +%= level_at<pixel_bytes>(top, at + k + column) }
      for k in 0..32 { sums[k] +%= level_at<pixel_bytes>(bottom, at + k + column) }
    }

    for k in 0..32 { sums[k] +%= level_at<pixel_bytes>(own, at + k) }
    for k in 0..32 { sums[k] +%= level_at<pixel_bytes>(own, at + k + 2) }
    for k in 0..32 { @sums[at + k] = u32(sums[k]) }
    for k in 0..32 { @levels[at + k] = level_at<pixel_bytes>(own, at + k + 1) }
  }
}

// Each column is added up once, and shifted into place for the pixels on both sides of it.
simd fn Span.add_up_wide(edit self, above: [u8], middle: [u8], below: [u8]) {
  claim @size == old @size and @has_levels(middle, 2, @size)

  simd512.enable()
  byte_count = (@block_count() * block_size + 16) * 2
  (top, own, bottom) = (above[..byte_count], middle[..byte_count], below[..byte_count])
  var pairs = [Pair(0); 16], columns = [Column(0); 16]
  add_columns(top, own, bottom, 0, edit pairs, edit columns)
  for row in 0..4 * @block_count() {
    at = 16 * row
    var next_pairs = [Pair(0); 16], next_columns = [Column(0); 16]
    var centers = [Pair(0); 16], rights = [Column(0); 16]
    add_columns(top, own, bottom, at + 16, edit next_pairs, edit next_columns)
    for k in 0..16 {
      centers[k] = if k < 15 { pairs[k + 1] } else { next_pairs[k - 15] }
    }

    for k in 0..16 {
      rights[k] = if k < 14 { columns[k + 2] } else { next_columns[k - 14] }
    }

    for k in 0..16 { @sums[at + k] = columns[k] + centers[k] + rights[k] }
    for k in 0..16 { @levels[at + k] = level_at<2>(own, at + k + 1) }
    (pairs, columns) = (next_pairs, next_columns)
  }
}

// A pair is the levels above and below a pixel, and a column has its own too.
inline fn add_columns(
  top: [u8],
  own: [u8],
  bottom: [u8],
  at: Size,
  edit pairs: [Pair; 16],
  edit columns: [Column; 16],
) {
  for k in 0..16 {
    pairs[k] = u32(level_at<2>(top, at + k)) + u32(level_at<2>(bottom, at + k))
  }

  for k in 0..16 { columns[k] = pairs[k] + u32(level_at<2>(own, at + k)) }
}

// A pixel at the end of a row is its own neighbor, in place of the one from the other end.
fn Span.mend_ends<pixel_bytes>(
  edit self,
  above: [u8],
  middle: [u8],
  below: [u8],
  width: frames.Side,
  at: Size,
) {
  for start in -(at % width)..@size by width {
    for x in [start, start + width - 1] {
      if x < 0 or x >= @size { continue }
      var sum = -Int(@levels[x])
      for column in [max(x - 1, start), x, min(x + 1, start + width - 1)] {
        sum += level_at<pixel_bytes>(above, column + 1)
        sum += level_at<pixel_bytes>(middle, column + 1)
        sum += level_at<pixel_bytes>(below, column + 1)
      }

      @sums[x] = u32(sum)
    }
  }
}
