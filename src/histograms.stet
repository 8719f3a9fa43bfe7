// How a frame's pixels are spread over the levels.

// The counts are kept as running totals, as in a counting sort. With the pixels ranked from the
// darkest, those of a level have the ranks from `starts[level]` up to `starts[level + 1]`.
pub type Histogram { pub readonly starts: List<u32> } where starts.size >= 2
  claim are_running_totals(@starts)

pub spec fn are_running_totals(starts: [u32]) -> Bool {
  starts.size >= 2
    and starts[0] == 0
    and every a in 0..starts.size, b in a..starts.size { starts[a] <= starts[b] }
}

pub fn Histogram.of_starts(take starts: List<u32>) -> Histogram {
  require starts.size >= 2
  proved require are_running_totals(starts)

  Histogram { starts }
}

pub fn Histogram.level_count(self) -> Size { @starts.size - 1 }
pub fn Histogram.pixel_count(self) -> u32 { @starts[@level_count()] }
pub fn Histogram.count(self, level: Size) -> u32 { @starts[level + 1] - @starts[level] }
pub fn Histogram.into_starts(take self) -> List<u32> { take @starts }

// The level of the pixel that has this rank. Past the last rank, it's the count of levels.
pub spec fn Histogram.level_at(self, rank: Int) -> Int {
  opaque

  claim -1 <= result < @starts.size
  claim every level, start in @starts { (start <= rank) == (level <= result) }

  (@starts.find_where(start => start > rank) else @starts.size) - 1
}

// The level has pixels, and each of their ranks has that level in the target too. No darker level
// has moved either.
pub spec fn is_kept(starts: [u32], target: [u32], level: Int) -> Bool {
  0 <= level < min(starts.size, target.size) - 1
    and starts[level] < starts[level + 1] <= target[level + 1]
    and every darker in 0..=level { target[darker] == starts[darker] }
}

pub spec fn Histogram.has_size_of(self, other: Histogram) -> Bool {
  @level_count() == other.level_count() and @pixel_count() == other.pixel_count()
}
