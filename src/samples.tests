// Small frames for tests, and conversions that share nothing with the program's.
import random
import ./buckets
import ./dealing { Plan }
import ./frames { Depth, Format }
import ./histograms { Histogram }
import ./marks { Marks }
import ./model
import ./ranges { Range }
import ./sizes { Sizes }
import ./splitting { Splits }
import ./strips { Reading }
import ./surveys

pub fn encode(depth: Depth, levels: [Int]) -> List<u8> {
  var bytes = List<u8>()
  for level in levels {
    bytes.push(u8(level % 256))
    if depth > 8 { bytes.push(u8(level / 256)) }
  }

  bytes
}

pub fn decode(depth: Depth, bytes: [u8]) -> List<Int> {
  if depth == 8 { return bytes.map(byte => Int(byte)) }
  List.filled_by(bytes.size / 2, at => Int(bytes[2 * at]) + 256 * Int(bytes[2 * at + 1]))
}

pub fn histogram_of(depth: Depth, levels: [Int]) -> Histogram {
  var starts = List.filled((1 << depth) + 1, u32(0))
  for level in levels { starts[level + 1] += 1 }
  for level in 1..starts.size { starts[level] += starts[level - 1] }
  Histogram.of_starts(starts)
}

// Lists a histogram's pixels from the darkest.
pub fn levels_of(histogram: Histogram) -> List<Int> {
  var levels = List<Int>()
  for level in 0..histogram.level_count() { levels.grow_by(histogram.count(level), level) }
  levels
}

// Random levels from a random part of the range. It's often narrow, so that many pixels are tied.
pub fn random_levels(edit rng: random.Rng, depth: Depth, count: Size) -> List<Int> {
  spread = 1 << rng.below(depth + 1)
  room = (1 << depth) - spread
  darkest = match rng.below(4) {
    0 => 0
    1 => room
    else => rng.below(room + 1)
  }

  var levels = List<Int>()
  for _ in 0..count { levels.push(darkest + rng.below(spread)) }
  levels
}

// A black level that's usually at one of these levels, or next to it.
pub fn random_black(edit rng: random.Rng, depth: Depth, levels: [Int]) -> Size {
  if rng.below(4) == 0 { return rng.below(1 << depth) }
  (levels[rng.below(levels.size)] + rng.below(3) - 1).clamp(0, (1 << depth) - 1)
}

// A made-up view for 8 bits, with soft shapes of several sizes. Each seed gives another, and `pan`
// slides it sideways by that many pixels.
pub fn scenery(seed: Int, width: Size, height: Size, pan: Int = 0) -> List<Int> {
  var rng = random.new(seed), levels = List.filled(width * height, 120.0)
  for wave in 1..=8 {
    across = (rng.float() - 0.5) * 8.0 * F64(wave) / F64(width)
    down = (rng.float() - 0.5) * 8.0 * F64(wave) / F64(height)
    phase = rng.float() * 6.3
    for at in 0..levels.size {
      angle = across * F64(at % width + pan) + down * F64(at / width) + phase
      levels[at] += 30.0 / F64(wave) * angle.sin()
    }
  }

  levels.map(level => level.to_int_clamped(0, 255))
}

// Exposes an 8-bit view with a gain in percent, an offset and some grain.
pub fn expose(edit rng: random.Rng, view: [Int], gain: Int, offset: Int) -> List<Int> {
  var levels = List<Int>()
  for level in view {
    levels.push((level * gain / 100 + offset + rng.below(9) - 4).clamp(0, 255))
  }

  levels
}

// Each kind of mark is on none of the frames, on a few or on most.
pub fn random_marks(edit rng: random.Rng, length: Size) -> model.Marks {
  model.Marks {
    bad: random_frames(edit rng, length),
    held: random_frames(edit rng, length),
    joined: random_frames(edit rng, length),
  }
}

fn random_frames(edit rng: random.Rng, length: Size) -> List<Int> {
  quarters = rng.below(4)
  var numbers = List<Int>()
  for number in 0..length {
    if rng.below(4) < quarters { numbers.push(number) }
  }

  numbers
}

// The program's form of the model's marks.
pub fn marks_of(cuts: [Int] = [], marked: model.Marks = model.Marks {}) -> Marks {
  var builder = marks.Builder.new()
  builder.add_cuts(cuts.map(cut => Size(cut)))
  builder.add(:bad, ranges_of(marked.bad))
  builder.add(:hold, ranges_of(marked.held))
  builder.add(:join, ranges_of(marked.joined))
  builder.finish()
}

fn ranges_of(numbers: [Int]) -> List<Range> {
  numbers.map(number => Range { first: number, last: number })
}

// Returns a `fetch` that reads from a frame that's in memory.
pub fn fetcher(frame: [u8]) -> fn(Size, edit [u8]) { fetch(frame, _, _) }

fn fetch(frame: [u8], at: Size, edit into: [u8]) { into.copy_from(frame[at..at + into.size]) }

// Any way of dividing the work, with tables that are small enough for a test.
pub fn random_sizes(edit rng: random.Rng, format: Format) -> Sizes {
  is_exact = format.depth == 8 and rng.below(2) == 0
  Sizes {
    strip_height: 1 + rng.below(format.height),
    bucket_bits: if is_exact { buckets.exact_bits } else { rng.below(min(7, 19 - format.depth)) },
    max_slots: format.pixel_count() >> rng.below(4),
  }
}

// `was_read_again` says whether finding the splits took another reading.
pub data SplitFrame { splits: Splits, reading: Reading, was_read_again: Bool }

pub fn split(format: Format, levels: [Int], target: Histogram, sizes: Sizes) -> SplitFrame {
  frame = encode(format.depth, levels)
  survey = surveys.survey(format, sizes, [], fetcher(frame))
  var was_read_again = false
  splitter = splitting.begin(survey.tally, survey.tally.histogram(), target)
  splits = splitter.finish(survey.reading, target, sizes, (at, edit into) => {
    was_read_again = true
    fetch(frame, at, edit into)
  })

  SplitFrame { splits, reading: survey.reading, was_read_again }
}

// Gives a frame in memory any target, which a film can't. Whatever else the test looks at, the
// frame's order has to be kept, and its target met.
pub fn deal(format: Format, levels: [Int], target: Histogram, sizes: Sizes) -> List<Int> {
  frame = encode(format.depth, levels)
  SplitFrame { splits, reading, .. } = split(format, levels, target, sizes)
  var out = List.filled(frame.size, u8(0))
  Plan.new(reading, splits, target)
    .carry_out(fetcher(frame), (at, bytes) => out[at..at + bytes.size].copy_from(bytes))

  dealt = decode(format.depth, out)
  expect model.keeps_order(levels, dealt)
  expect every rank, level in dealt.sorted() {
    target.starts[level] <= rank < target.starts[level + 1]
  }

  dealt
}
