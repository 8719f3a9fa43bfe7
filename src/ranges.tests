expect parse("7") == Range { first: 7, last: 7 }
expect parse("7-7") == Range { first: 7, last: 7 }
expect parse("020-23") == Range { first: 20, last: 23 }
expect parse("3-2") fails Mistake.backward

test "anything but one number, or two and a hyphen, is malformed" {
  text = each("", "-", "3-", "-3", "+3", "1-+3", "1--3", "1-2-3", "1 - 3", "1,3", "1.0", " 1", "x")
  expect parse(text) fails Mistake.malformed
}

expect parse("0-99999999999999999999") fails Mistake.malformed

test "a range is read as it's printed" (range: Range) { expect parse("{range}") == range }

type Few = Int where 0 <= it <= 30

test "a set has just the frames of its ranges, in as few runs as can be" (spans: List<(Few, Few)>) {
  ranges = spans.map(((first, extra)) => Range { first, last: first + extra % 5 })
  set = FrameSet.of(ranges)
  frames = List
    .filled_by(40, frame => frame)
    .filter(frame => ranges.any(range => range.first <= frame <= range.last))
  for frame in 0..40 { expect set.has(frame) == frames.has(frame) }
  expect set.runs.map(run => Int(run.first)) == frames.filter(frame => not frames.has(frame - 1))
  expect set.runs.map(run => Int(run.last)) == frames.filter(frame => not frames.has(frame + 1))
}

test "the longest range is one run" {
  set = FrameSet.of([parse("5"), parse("1-{1 << 56}"), parse("{1 << 56}")])
  expect set.runs.size == 1 and set.has(1 << 56) and not set.has(0)
}
