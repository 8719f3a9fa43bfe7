// A frame as it's stored: rows from top to bottom, with no header or padding. A pixel of 8 bits
// takes one byte, and a deeper one takes two, with the low byte first.

// With these sides, a count of a frame's pixels fits in a u32.
pub type Side = Int where 1 <= it <= 65_535
pub type Depth = Int where 8 <= it <= 16

pub data Format { width: Side, height: Side, depth: Depth }

pub fn Format.pixel_count(self) -> Size { @width * @height }
pub fn Format.level_count(self) -> Size { 1 << @depth }

pub fn Format.pixel_bytes(self) -> Size {
  if @depth == 8 { 1 } else { 2 }
}

pub fn Format.row_bytes(self) -> Size { @width * @pixel_bytes() }
pub fn Format.frame_bytes(self) -> Size { @height * @row_bytes() }

// The level of pixel number `x`, or 0 if there's none.
pub spec fn stored_level(bytes: [u8], pixel_bytes: Int, x: Int) -> Int {
  claim 0 <= result <= 65_535

  if pixel_bytes == 1 { return Int(bytes.get(x) else 0) }
  Int(bytes.get(2 * x) else 0) + 256 * Int(bytes.get(2 * x + 1) else 0)
}

pub spec fn levels_in(bytes: [u8], pixel_bytes: Int) -> [Int] {
  count = if pixel_bytes == 1 { bytes.size } else { bytes.size / 2 }
  range_list(0, count).map(x => stored_level(bytes, pixel_bytes, x))
}

pub inline fn level_at<pixel_bytes>(bytes: [u8], x: Size) -> u16 {
  claim result == stored_level(bytes, pixel_bytes, x)

  if pixel_bytes == 1 { bytes[x] } else { bytes.load_le16(2 * x) }
}

// The levels have to fit the depth.
pub simd fn store(depth: Depth, levels: [u16], edit bytes: [u8]) {
  claim every x, level in levels {
    stored_level(bytes, if depth == 8 { 1 } else { 2 }, x) == level
  }

  if depth == 8 {
    edit narrow = bytes[..levels.size]
    for x in 0..levels.size { narrow[x] = u8(levels[x]) }
  } else {
    edit wide = bytes[..2 * levels.size]
    for x in 0..levels.size { wide.store_le16(2 * x, levels[x]) }
  }
}
