// How a frame's pixels are spread over the levels.

// The counts are kept as running totals, as in a counting sort. With the pixels ranked from the
// darkest, those of a level have the ranks from `starts[level]` up to `starts[level + 1]`.
pub type Histogram { pub readonly starts: List<u32> } where starts.size >= 2

pub fn Histogram.of_starts(take starts: List<u32>) -> Histogram {
  require starts.size >= 2

  Histogram { starts }
}

pub fn Histogram.level_count(self) -> Size { @starts.size - 1 }
pub fn Histogram.pixel_count(self) -> u32 { @starts[@level_count()] }
pub fn Histogram.count(self, level: Size) -> u32 { @starts[level + 1] - @starts[level] }
pub fn Histogram.into_starts(take self) -> List<u32> { take @starts }
