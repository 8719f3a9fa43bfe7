// Ranges of frames, and sets of them whose size doesn't depend on how long the ranges are.

// It includes both ends.
pub data Range { first: Size, last: Size } where first <= last

pub type Mistake = malformed | backward

// Reads a frame's number, or two with a hyphen between them.
pub fn parse(text: [u8]) -> Range {
  (from, to) = text.cut('-')
  first = parse_frame(from) else fail Mistake.malformed
  last = parse_frame(to else from) else fail Mistake.malformed
  if last < first { fail Mistake.backward }
  Range { first, last }
}

pub fn parse_frame(digits: [u8]) -> Size? { Size.of(try digits.parse_digits(10)) }

pub Range is Shown {
  fn text(self) -> Text {
    if @first == @last { "{@first}" } else { "{@first}-{@last}" }
  }
}

pub Range is FromText {
  misfit = "must be a frame's number, or a range such as 20-23 that doesn't run backward"

  fn read(text: Str) -> Range? {
    parse(text) catch _ { none }
  }
}

pub spec fn covers(ranges: [Range], frame: Int) -> Bool {
  any range in ranges { range.first <= frame <= range.last }
}

pub type FrameSet { pub readonly runs: List<Range> }
  // The runs are in order, with a gap between any two.
  claim every i in 0..@runs.size, j in i + 1..@runs.size { @runs[i].last + 1 < @runs[j].first }

pub fn FrameSet.new() -> FrameSet { FrameSet { runs: [] } }

// The ranges may be in any order, and may overlap.
pub fn FrameSet.of(take ranges: List<Range>) -> FrameSet {
  claim every frame: Int { covers(result.runs, frame) == covers(old ranges, frame) }

  ranges.sort_by_int(range => range.first)
  var set = FrameSet.new()
  for range in ranges { set.add(range) }
  set
}

// Ranges have to be added in the order of their first frames.
pub fn FrameSet.add(edit self, range: Range) {
  require @runs.is_empty() or @runs[@runs.size - 1].first <= range.first
  claim every frame: Int {
    covers(@runs, frame) == (covers(old @runs, frame) or range.first <= frame <= range.last)
  }

  if @runs.last() is some(run) and range.first <= run.last + 1 {
    @runs[@runs.size - 1] = Range { first: run.first, last: max(run.last, range.last) }
  } else {
    @runs.push(range)
  }
}

pub fn FrameSet.has(self, frame: Size) -> Bool {
  claim result == covers(@runs, frame)

  at = @runs.partition_point(run => run.last < frame)
  at < @runs.size and @runs[at].first <= frame
}
