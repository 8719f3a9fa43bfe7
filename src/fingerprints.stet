// A checksum of how many pixels have each level, which doesn't depend on where they are. It can be
// worked out from the pixels or from their histogram, so it tells whether a frame has met its
// target, at a small part of what counting the frame again would cost.
import cpu/simd512
import ./histograms { Histogram }

// The sum of a hash of each pixel's level.
pub type Fingerprint { sum: u32 = 0 }

pub fn Fingerprint.empty() -> Fingerprint { Fingerprint {} }

pub simd fn Fingerprint.of(histogram: Histogram) -> Fingerprint {
  simd512.enable()
  size = histogram.level_count()
  (from, to) = (histogram.starts[..size], histogram.starts[1..size + 1])
  var sum = u32(0)
  for level in 0..size { sum +%= (to[level] -% from[level]) *% hash(u16.wrap(level)) }
  Fingerprint { sum }
}

pub simd fn Fingerprint.add(edit self, levels: [u16]) {
  simd512.enable()
  var numbers = u32(0), squares = u32(0)
  for level in levels {
    number = u32(level) + 1
    numbers +%= number
    squares +%= number *% number
  }

  @sum +%= combine(numbers, squares)
}

// No two levels have the same hash, so one wrong pixel always shows. It's quadratic, so a pixel
// that's one level too bright doesn't make up for another that's one too dark.
inline fn hash(level: u16) -> u32 {
  number = u32(level) + 1
  combine(number, number *% number)
}

// This is linear, so it can be left until many numbers and their squares have been added up.
inline fn combine(numbers: u32, squares: u32) -> u32 { numbers +% squares *% 0x9e37_79b2 }
