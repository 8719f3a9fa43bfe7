// Reads a list of marks. Each line has the number of a scene's first frame, or a kind of mark and
// its frames, as in `bad 20-23`, or is blank. A # begins a comment.
import ./ranges { Range }

const byte_order_mark = "\u{feff}"
const blanks = ascii_set(" \t")

// The marks that take a range of frames.
pub table Kind | title: Str {
  bad          | "bad"
  hold         | "held"
  join         | "joined"
}

pub data Marks {
  cuts: List<Size> = [],
  bad: List<Range> = [],
  held: List<Range> = [],
  joined: List<Range> = [],
}

pub data WrongLine { line_number: Int, mistake: ranges.Mistake }

// Returns the marks of any earlier lists, and then this one's.
pub fn parse(text: [u8], take earlier: Marks = Marks {}) -> Marks {
  var marks = earlier
  body = text.strip_prefix(byte_order_mark) else text
  for index, line in body.replace("\r\n", "\n").replace("\r", "\n").split('\n') {
    mark = line.cut('#').0.trim()
    if mark.is_empty() { continue }
    marks.add(mark) catch mistake { fail WrongLine { line_number: index + 1, mistake } }
  }

  marks
}

fn Marks.add(edit self, mark: [u8]) {
  gap = mark.find_in(blanks)
    else return @cuts.push(ranges.parse_frame(mark) else fail ranges.Mistake.malformed)

  kind = Kind.from_name(mark[..gap].utf8_lossy()) else fail ranges.Mistake.malformed
  range = ranges.parse(mark[mark.skip(gap, blanks)..])
  match kind {
    :bad => @bad.push(range)
    :hold => @held.push(range)
    :join => @joined.push(range)
  }
}

expect parse("") == Marks {}
expect parse("# reel 1\r\n120\r\n\r\n 48 # the train\n48") == Marks { cuts: [120, 48, 48] }
expect parse("1\n-2") fails WrongLine { line_number: 2, mistake: :malformed }
expect parse("1 2") fails WrongLine { line_number: 1, mistake: :malformed }
expect parse("999999999999999999") fails WrongLine { line_number: 1, mistake: :malformed }
expect parse("# reel 1\r120\r48\r") == Marks { cuts: [120, 48] }
expect parse("bad 1\njoin 3-2") fails WrongLine { line_number: 2, mistake: :backward }
