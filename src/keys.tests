import random
import ./model
import ./samples

type Small = Int where 1 <= it <= 20

fn scan(format: Format, levels: [Int]) -> List<Int> {
  frame = samples.encode(format.depth, levels)
  var scanner = Scanner.new(format, format.row(frame, 0), format.row(frame, 0)), all = List<Int>()
  for y in 0..format.height {
    scanner.advance(format.row(frame, min(y + 1, format.height - 1)))
    for key in scanner.keys { all.push(key) }
  }

  all
}

test "a key is a level and then its surroundings" (
  seed: Int,
  depth: Depth,
  width: Small,
  height: Small,
) {
  var rng = random.new(seed)
  levels = samples.random_levels(edit rng, depth, width * height)
  for at, key in scan(Format { width, height, depth }, levels) {
    expect key == levels[at] * 8 * (1 << depth) + model.around(levels, width, at)
  }
}

test "the brightest surroundings don't spill into the level" {
  expect scan(Format { width: 1, height: 1, depth: 16 }, [65_535]) == [(1 << 35) - 8]
}

test "an index agrees with a plain search" (bytes: List<u8>) {
  numbers = bytes.map(byte => Int(byte)).sorted()
  index = Index.new(numbers, 4, 6)
  for number in 0..256 {
    expect index.locate(number) == (numbers.count(other => other < number), numbers.has(number))
  }
}
