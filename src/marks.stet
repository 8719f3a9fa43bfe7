// The user's marks: cuts, and ranges of frames of each kind. They come from options and from lists.
import ./ranges { FrameSet, Range }

const byte_order_mark = "\u{feff}"
const blanks = ascii_set(" \t")

// The marks that take a range of frames.
pub table Kind | title: Str {
  bad          | "bad"
  hold         | "held"
  join         | "joined"
}

const kind_count = Kind.all.size

// `cuts` has the numbers of frames that begin a scene, counting from 0.
pub type Marks { pub readonly cuts: Set<Size>, by_kind: [FrameSet; kind_count] }

pub fn Marks.frames(self, kind: Kind) -> read FrameSet { @by_kind[Int(kind)] }

pub spec fn Marks.covers(self, kind: Kind, frame: Int) -> Bool {
  ranges.covers(@by_kind[Int(kind)].runs, frame)
}

pub fn Marks.has(self, kind: Kind, frame: Size) -> Bool {
  claim result == @covers(kind, frame)

  @by_kind[Int(kind)].has(frame)
}

// Takes marks in any order, and only sorts them once they've all come.
pub type Builder { cuts: List<Size>, by_kind: [List<Range>; kind_count] }

pub fn Builder.new() -> Builder { Builder { cuts: [], by_kind: [List<Range>(); kind_count] } }

pub fn Builder.add_cuts(edit self, cuts: [Size]) { @cuts.extend(cuts) }
pub fn Builder.add(edit self, kind: Kind, added: [Range]) { @by_kind[Int(kind)].extend(added) }

pub fn Builder.finish(take self) -> Marks {
  var added = take @by_kind, by_kind = [FrameSet.new(); kind_count]
  for at, edit set in by_kind { set = FrameSet.of(replace(edit added[at], [])) }
  Marks { cuts: Set.of(@cuts), by_kind }
}

pub data WrongLine { line_number: Int, mistake: ranges.Mistake }

// Each line of a list has the number of a scene's first frame, or a kind of mark and its frames, as
// in `bad 20-23`, or is blank. A # begins a comment.
pub fn Builder.add_list(edit self, text: [u8]) {
  body = text.strip_prefix(byte_order_mark) else text
  for index, line in body.replace("\r\n", "\n").replace("\r", "\n").split('\n') {
    mark = line.cut('#').0.trim()
    if mark.is_empty() { continue }
    @add_line(mark) catch mistake { fail WrongLine { line_number: index + 1, mistake } }
  }
}

fn Builder.add_line(edit self, mark: [u8]) {
  gap = mark.find_in(blanks)
    else return @cuts.push(ranges.parse_frame(mark) else fail ranges.Mistake.malformed)

  kind = Kind.from_name(mark[..gap].utf8_lossy()) else fail ranges.Mistake.malformed
  @add(kind, [ranges.parse(mark[mark.skip(gap, blanks)..])])
}
