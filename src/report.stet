// What the restorer is told at the end of a run.
import ./corrections { Largest }
import ./ranges { FrameSet }

pub type CutKind = marked | detected

// `frame` is the first of the new scene.
pub data Cut { frame: Size, kind: CutKind }

// `unrepaired` has the bad frames that aren't held, and had nothing to be repaired from.
pub data Report {
  frame_count: Size,
  pixel_count: Size,
  cuts: List<Cut>,
  unrepaired: FrameSet,
  largest: Largest,
}

pub fn Report.text(self) -> Text {
  scene_count = @cuts.size + 1
  var text =
    "{@frame_count.with_noun("frame", "frames")} in {scene_count.with_noun("scene", "scenes")}\n"
  for cut in @cuts { text.add("cut at frame {cut.frame} ({cut.kind.name})\n") }
  for run in @unrepaired.runs { text.add("not repaired: {run}\n") }
  if @largest.limit == 0 { return text }
  listed = @largest.list()
  if listed.is_empty() { return text + "no frame was changed\n" }

  text.add("largest corrections, in levels:\n")
  text.add(row(["frame", "mean", "shift", "peak"]))
  for correction in listed {
    sign = if correction.net < 0 { "-" } else { "+" }
    shift = "{sign}{@per_pixel(correction.net.abs())}"
    text.add(row(["{correction.frame}", @per_pixel(correction.total), shift, "{correction.peak}"]))
  }

  text
}

fn Report.per_pixel(self, total: Int) -> Text { (F64(total) / F64(@pixel_count)).to_fixed(2) }

fn row(cells: [Text]) -> Text { cells.map(cell => cell.pad_start(9)).join(" ") + "\n" }
