import random
import ./model
import ./samples

type Small = Int where 1 <= it <= 20

fn scan(format: Format, levels: [Int]) -> List<Int> {
  frame = samples.encode(format.depth, levels)
  var scanner = Scanner.new(format, format.row(frame, 0), format.row(frame, 0)), all = List<Int>()
  for y in 0..format.height {
    scanner.advance(format.row(frame, min(y + 1, format.height - 1)))
    for x, level in scanner.levels {
      all.push((Int(level) << sum_bits(format.depth)) | scanner.sums[x])
    }
  }

  all
}

test "a key is a level and then its surroundings" (
  seed: Int,
  depth: Depth,
  width: Small,
  height: Small,
) {
  var rng = random.new(seed)
  levels = samples.random_levels(edit rng, depth, width * height)
  for at, key in scan(Format { width, height, depth }, levels) {
    expect key == levels[at] * 8 * (1 << depth) + model.around(levels, width, at)
  }
}

test "the brightest surroundings don't spill into the level" {
  expect scan(Format { width: 1, height: 1, depth: 16 }, [65_535]) == [(1 << 35) - 8]
}

test "an index agrees with a plain search" (seed: Int, count: Small) {
  var rng = random.new(seed), row = List<u8>(), numbers = List<Int>()
  for _ in 0..50 { row.push(u8(rng.below(4))) }
  var scanner = Scanner.new(Format { width: 50, height: 1, depth: 8 }, row, row)
  scanner.advance(row)

  // A sum is at most 24 here, so these often equal what's looked up.
  shift = rng.below(3)
  level_shift = 12 - shift
  for _ in 0..count {
    numbers.push((rng.below(4) << level_shift) + (rng.below(50) >> shift))
  }

  var places = [u32(0); 50]
  Index.new(numbers.sorted(), 256, level_shift).locate(scanner, shift, edit places)
  for x, place in places {
    wanted = (2 * (Int(row[x]) * 2048 + scanner.sums[x]) + 1) >> shift
    expect place == 2 * numbers.count(number => number < wanted) + Int(numbers.has(wanted))
  }
}
