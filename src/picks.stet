// Lists the few pixels of a span that vector code has picked for a closer look.
import ./spans { BlockCount, SpanSize, block_size }

// Each block of the span has a mask, with a bit for each pixel, which is set if it's picked.
pub type Picks = [u64; spans.max_blocks]

pub spec fn is_picked(picked: [u64], x: Int) -> Bool {
  x >= 0 and picked.get(x / block_size) is some(mask) and (mask >> (x % block_size)) & 1 == 1
}

const max_burst = 8

pub type Position = u16 where it < spans.max_size
pub type Positions = [Position; spans.max_size + max_burst]

pub fn no_positions() -> Positions { [0; spans.max_size + max_burst] }

// Writes the positions of the picks below `size` in order, and returns how many there are.
//
// They're written `burst` at a time, which saves most of the branches that can't be predicted if a
// block seldom has more. Those past a block's last are overwritten, or left out of the result.
pub simd fn list<burst>(picked: Picks, size: SpanSize, edit positions: Positions) -> Size {
  var count = 0
  for block in 0..size.ceil_div(block_size) {
    start = block * block_size
    var mask = picked[block], at = count
    if size - start < block_size { mask &= (u64(1) << (size - start)) - 1 }
    count += mask.count_ones()
    loop {
      edit written = positions[at..at + max_burst]
      for k in 0..burst {
        written[k] = u16(start + mask.trailing_zeros() % block_size)
        mask &= mask -% 1
      }

      at += burst
      if mask == 0 { break }
    }
  }

  count
}
