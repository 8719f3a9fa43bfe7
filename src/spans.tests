import random
import ./frames { Format }
import ./model
import ./samples

type Small = Int where 1 <= it <= 20

// Returns each pixel's level and sum, and the frame that results from replacing it with its level.
fn scan(format: Format, strip_height: Int, levels: [Int]) -> (List<(Int, Int)>, List<u8>) {
  frame = samples.encode(format.depth, levels)
  var span = Span.new(), keys = List<(Int, Int)>(), replaced = List<u8>()
  var strip = Strip.new(format, strip_height)
  for top in 0..format.height by strip_height {
    bottom = min(top + strip_height, format.height)
    strip.load(top, bottom, samples.fetcher(frame))
    for at in 0..strip.pixel_count() by max_size {
      span.load(strip, at)
      for x in 0..span.size { keys.push((span.levels[x], span.sums[x])) }
      strip.replace(at, span.levels[..span.size])
    }

    replaced.extend(strip.replaced())
  }

  (keys, replaced)
}

fn check(seed: Int, format: Format, strip_height: Int) {
  var rng = random.new(seed)
  levels = samples.random_levels(edit rng, format.depth, format.pixel_count())
  (keys, replaced) = scan(format, strip_height, levels)
  expect keys
    == List.filled_by(levels.size, at => (levels[at], model.around(levels, format.width, at)))
  expect replaced == samples.encode(format.depth, levels)
}

test "a span has each pixel's level and surroundings" (
  seed: Int,
  depth: Depth,
  width: Small,
  height: Small,
  strip_height: Small,
) {
  check(seed, Format { width, height, depth }, strip_height)
}

test "spans may begin and end anywhere in a row" {
  width = each(1, 2, 33, max_size - 1, max_size, max_size + 1, 2 * max_size + 5)
  height = 3 + 2 * max_size / width
  check(width, Format { width, height, depth: each(8, 13, 16) }, height - 1)
}

test "the brightest surroundings fit" {
  depth = each(8..17)
  white = (1 << depth) - 1
  expect scan(Format { width: 3, height: 1, depth }, 1, [white; 3]).0 == [(white, 8 * white); 3]
}
