// The terms in which each step of dealing claims that a pixel stays within its level's range. The
// ranges are in order, so that keeps the pixels in order too.
part of dealing

// The lowest and highest levels that an entry gives by itself. These take it apart on their own, so
// that a slip in src/lookups.stet can't change the claims too.
spec fn lowest_by(entry: u32) -> Int { entry & 0xffff }
spec fn highest_by(entry: u32) -> Int { lowest_by(entry) + Int(entry >> 16 < no_step) }

// A pixel of this level may be dealt that one.
spec fn Plan.allows(self, level: Int, dealt: Int) -> Bool {
  0 <= level < @entries.size and lowest_by(@entries[level]) <= dealt <= @highest[level]
}

// A pixel of this level may be dealt no other.
pub spec fn Plan.keeps(self, level: Int) -> Bool {
  0 <= level < @entries.size and lowest_by(@entries[level]) == level and @highest[level] == level
}

spec fn Plan.allows_span(self, span: Span, dealt: Levels) -> Bool {
  every x in 0..span.size { @allows(span.levels[x], dealt[x]) }
}

spec fn Plan.allows_all(self, before: [Int], after: [Int]) -> Bool {
  after.size == before.size and every at, level in before { @allows(level, after[at]) }
}

spec fn Plan.has_ranges_of(self, other: Plan) -> Bool {
  @entries == other.entries and @highest == other.highest and @reading == other.reading
}

spec fn follows_entries(entries: [u32], span: Span, dealt: Levels, count: Int) -> Bool {
  count <= spans.max_size and every x in 0..count {
    entries.get(span.levels[x]) is some(entry) and lowest_by(entry) <= dealt[x] <= highest_by(entry)
  }
}

spec fn Searches.is_further_than(self, before: Searches) -> Bool {
  @last == before.last and every i, chosen in before.chosen {
    if chosen <= @last[i] { chosen <= @chosen[i] <= @last[i] }
  }
}
