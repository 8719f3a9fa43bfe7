import random
import ./samples

const side = 256

fn Layout.of_frame(format: Format, frame: [u8]) -> Layout {
  var meter = Meter.new(format)
  _ = strips.read_first(format, 7, samples.fetcher(frame), strip => meter.add(strip))
  meter.finish()
}

fn layout(levels: [Int]) -> Layout {
  Layout.of_frame(Format { width: side, height: side, depth: 8 }, samples.encode(8, levels))
}

fn with_border(levels: [Int]) -> List<Int> {
  List.filled_by(levels.size, at => if 32 <= at % side < side - 32 and 32 <= at / side < side - 32 {
    levels[at]
  } else {
    0
  })
}

test "flicker, grain and a slow pan aren't cuts" {
  seed = each(0..4)
  var rng = random.new(seed)
  dim = samples.expose(edit rng, samples.scenery(seed, side, side), 85, -5)
  bright = samples.expose(edit rng, samples.scenery(seed, side, side, pan: 6), 115, 5)
  expect change(layout(dim), layout(bright)) < default_threshold

  card = List.filled(side * side, 100)
  expect change(
    layout(samples.expose(edit rng, card, 90, 0)),
    layout(samples.expose(edit rng, card, 110, 0)),
  ) < default_threshold
}

test "another picture is a cut, even at night or inside the same border" {
  seed = each(0..4)
  (a, b) = (samples.scenery(seed, side, side), samples.scenery(seed + 100, side, side))
  expect change(layout(a), layout(b)) >= default_threshold
  expect change(layout(with_border(a)), layout(with_border(b))) >= default_threshold
  expect change(layout(a.map(level => level / 8)), layout(b.map(level => level / 8)))
    >= default_threshold

  // This one has the very same histogram.
  expect change(layout(a), layout(a.reversed())) >= default_threshold
}

test "a small frame's grain isn't a cut, but another picture is" {
  seed = each(0..10)
  format = Format { width: 96, height: 64, depth: 8 }
  var rng = random.new(seed), layouts = List<Layout>()
  card = List.filled(96 * 64, 100)
  for view in [card, card, samples.scenery(seed, 96, 64), samples.scenery(seed + 100, 96, 64)] {
    layouts.push(Layout.of_frame(format, samples.encode(8, samples.expose(edit rng, view, 100, 0))))
  }

  expect change(layouts[0], layouts[1]) < default_threshold
  expect change(layouts[1], layouts[2]) >= default_threshold
  expect change(layouts[2], layouts[3]) >= default_threshold
}

test "a leap in brightness counts, at any depth and size" {
  depth = each(8, 10, 16)
  format = Format { width: each(1, 33, 300), height: each(1, 35), depth }
  [black, gray, white] = [0, 1 << (depth - 1), (1 << depth) - 1].map(
    level => Layout.of_frame(
      format,
      samples.encode(depth, List.filled(format.pixel_count(), level)),
    )
  ) else panic("there are three")
  expect change(black, black) == 0 and change(black, gray) == 50 and change(white, black) == 99
}

test "a cell is the mean of its pixels, scaled to 16 bits" {
  format = Format { width: 24, height: 24, depth: each(8, 10) }
  levels = List.filled_by(24 * 24, at => at % 24 + 10 * (at / 24))
  scale = 1 << (16 - format.depth)

  // The cells are 9 pixels across, and their centers are at 7 and 16.
  expect Layout.of_frame(format, samples.encode(format.depth, levels)).cells
    == [77, 86, 167, 176].map(mean => u16(mean * scale))
}
