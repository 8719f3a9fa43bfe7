// Small frames for tests, and conversions that share nothing with the program's.
import random
import ./frames { Depth }
import ./histograms { Histogram }

pub fn encode(depth: Depth, levels: [Int]) -> List<u8> {
  var bytes = List<u8>()
  for level in levels {
    bytes.push(u8(level % 256))
    if depth > 8 { bytes.push(u8(level / 256)) }
  }

  bytes
}

pub fn decode(depth: Depth, bytes: [u8]) -> List<Int> {
  if depth == 8 { return bytes.map(byte => Int(byte)) }
  List.filled_by(bytes.size / 2, at => Int(bytes[2 * at]) + 256 * Int(bytes[2 * at + 1]))
}

pub fn histogram_of(depth: Depth, levels: [Int]) -> Histogram {
  var counts = List.filled(1 << depth, u32(0))
  for level in levels { counts[level] += 1 }
  Histogram.of_counts(counts)
}

// Lists a histogram's pixels from the darkest.
pub fn levels_of(histogram: Histogram) -> List<Int> {
  var levels = List<Int>()
  for level in 0..histogram.level_count() { levels.grow_by(histogram.count(level), level) }
  levels
}

// Random levels from a random part of the range. It's often narrow, so that many pixels are tied.
pub fn random_levels(edit rng: random.Rng, depth: Depth, count: Size) -> List<Int> {
  spread = 1 << rng.below(depth + 1)
  room = (1 << depth) - spread
  darkest = match rng.below(4) {
    0 => 0
    1 => room
    else => rng.below(room + 1)
  }

  var levels = List<Int>()
  for _ in 0..count { levels.push(darkest + rng.below(spread)) }
  levels
}
