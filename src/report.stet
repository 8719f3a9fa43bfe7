// What the restorer is told at the end of a run.
import ./corrections { Largest }
import ./ranges { FrameSet }

pub type CutKind = marked | detected

// `frame` is the first of the new scene.
pub data Cut { frame: Size, kind: CutKind }

// `unrepaired` has the bad frames that aren't held, and had nothing to be repaired from.
pub data Report {
  frame_count: Size,
  pixel_count: Size,
  cuts: List<Cut>,
  unrepaired: FrameSet,
  largest: Largest,
}

// A pipe takes this many bytes all at once or not at all, so a signal can't cut such a write short.
const max_piece_bytes = 4096

// Passes the report to `write` in pieces of whole lines, so that its text is never all in memory.
pub fn Report.print<E>(take self, write: fn(Str) fails E) {
  var piece = ""
  @each_line(line => {
    if piece.size + line.size > max_piece_bytes {
      write(piece)
      piece.clear()
    }

    piece.add(line)
  })

  write(piece)
}

fn Report.each_line<E>(take self, add: fn(Str) fails E) {
  scene_count = @cuts.size + 1
  add("{@frame_count.with_noun("frame", "frames")} in {scene_count.with_noun("scene", "scenes")}\n")
  for cut in @cuts { add("cut at frame {cut.frame} ({cut.kind.name})\n") }
  for run in @unrepaired.runs { add("not repaired: {run}\n") }
  if @largest.limit == 0 { return }
  listed = (take @largest).list()
  if listed.is_empty() { return add("no frame was changed\n") }

  add("largest corrections, in levels:\n")
  add(row(["frame", "mean", "shift", "peak"]))
  for correction in listed {
    sign = if correction.net < 0 { "-" } else { "+" }
    shift = "{sign}{per_pixel(correction.net.abs(), @pixel_count)}"
    mean = per_pixel(correction.total, @pixel_count)
    add(row(["{correction.frame}", mean, shift, "{correction.peak}"]))
  }
}

fn per_pixel(total: Int, pixel_count: Size) -> Text { (F64(total) / F64(pixel_count)).to_fixed(2) }

fn row(cells: [Text]) -> Text { cells.map(cell => cell.pad_start(9)).join(" ") + "\n" }
