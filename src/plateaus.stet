// A plateau is a large area of one level, such as a clipped highlight. The pixels inside it all
// have one key, so vectors can handle them together, where others that need a closer look go one by
// one.
import masks
import cpu/simd512
import ./picks { Picks }
import ./spans { Span }

// Each plateau takes one more look at every span, so only the largest few are treated as such.
const max_count = 2
const min_share = 128

// `position` says where the caller keeps what else it knows of the plateau.
pub data Plateau { level: u16, pixel_count: Size, position: Size }

// Adds a plateau to those that have been found in a frame, if it's large enough.
pub inline fn offer(edit found: List<Plateau>, plateau: Plateau, frame_pixels: Size) {
  if plateau.pixel_count < frame_pixels / min_share { return }
  found.push(plateau)
  found.sort_by(other => -other.pixel_count)
  found.truncate(max_count)
}

// Moves the picks of the plateau's pixels to `taken`, and returns how many there are. Each of those
// pixels has to have been picked.
pub simd fn Plateau.take_picks(self, span: Span, edit picked: Picks, edit taken: Picks) -> Size {
  claim every x in 0..span.block_count() * spans.block_size {
    if picks.is_picked(taken, x) { x < span.size and span.levels[x] == @level }
  }

  simd512.enable()
  (level, sum) = (@level, 8 * u32(@level))
  var count = 0
  for block in 0..span.block_count() {
    invariant every x in 0..block * spans.block_size {
      if picks.is_picked(taken, x) { x < span.size and span.levels[x] == level }
    }

    var mask = picked[block] & span.mask_of(block)
    if mask != 0 {
      at = block * spans.block_size
      mask &= masks.bitmask_x64(k => span.levels[at + k] == level)
      mask &= masks.bitmask_x64(k => span.sums[at + k] == sum)
    }

    taken[block] = mask
    picked[block] ^= mask
    count += mask.count_ones()
  }

  count
}
