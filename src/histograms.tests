import ./frames { Depth }
import ./samples

test "a histogram lists the frame's levels in order" (depth: Depth, first: u16, rest: List<u16>) {
  levels = ([first] + rest).map(number => Int(number) % (1 << depth))
  format = Format { width: levels.size, height: 1, depth }
  histogram = Histogram.of_frame(format, samples.encode(depth, levels))
  expect samples.levels_of(histogram) == levels.sorted()
  expect histogram.pixel_count() == levels.size and histogram.level_count() == 1 << depth
}

test "a level beyond the depth is refused" {
  format = Format { width: 2, height: 1, depth: 10 }
  expect Histogram.of_frame(format, samples.encode(10, [1023, 0])).count(1023) == 1
  expect Histogram.of_frame(format, samples.encode(10, [1024, 0])) fails TooBright { level: 1024 }
}
