// Detects cuts. Flicker changes a frame's histogram as much as a cut may, but it leaves light and
// dark in the same places. So frames are compared by a coarse grid of their brightness.
import ./frames { Format }

const max_cells_across = 16

// A cell has at least this many pixels each way, if the frame does, so that grain averages out.
const min_cell_side = 8

// A cell's brightness is scaled to 16 bits, whatever the depth.
const full_range = 65_536

// A step between two cells counts for no more than this, so one strong edge that both scenes have
// doesn't hide a cut.
const max_step = full_range / 64

pub type Percent = Int where 0 <= it <= 100

// A change of this much is a cut, unless the user chooses otherwise. It errs on the low side: a
// false cut only leaves some flicker, but a missed one mixes two scenes.
pub const default_threshold = 25

pub type Layout { columns: Size, cell_area: Size, cells: List<u16> }
  where columns > 0 and cell_area > 0 and cells.size > 0

pub fn Layout.of_frame(format: Format, frame: [u8]) -> Layout {
  column_edges = cell_edges(format.width)
  row_edges = cell_edges(format.height)
  var cells = List<u16>(), levels = List.filled(format.width, u16(0))
  var column_sums = List.filled(format.width, u32(0))
  for row in 1..row_edges.size {
    (top, bottom) = (row_edges[row - 1], row_edges[row])
    column_sums.fill(0)
    for y in top..bottom {
      format.load_row(format.row(frame, y), edit levels)
      add_row(edit column_sums, levels)
    }

    for column in 1..column_edges.size {
      (left, right) = (column_edges[column - 1], column_edges[column])
      sum = column_sums[left..right].sum(column_sum => Int(column_sum))
      cells.push(u16((sum << (16 - format.depth)) / ((bottom - top) * (right - left))))
    }
  }

  cell_area = (column_edges[1] - column_edges[0]) * (row_edges[1] - row_edges[0])
  Layout { columns: column_edges.size - 1, cell_area, cells }
}

// The grid leaves out an eighth of the frame on each side. A scan often has a border there, which
// is the same in every scene.
fn cell_edges(side: frames.Side) -> List<Int> {
  margin = side / 8
  inside = side - 2 * margin
  cell_count = (inside / min_cell_side).clamp(1, max_cells_across)
  List.filled_by(cell_count + 1, edge => margin + edge * inside / cell_count)
}

simd fn add_row(edit sums: [u32], levels: [u16]) {
  require sums.size == levels.size

  for x in 0..sums.size { sums[x] += levels[x] }
}

// How much two frames differ, in their pictures or in their mean brightness, whichever is more.
// Unrelated pictures come to about 50.
pub fn change(before: Layout, after: Layout) -> Percent {
  require before.columns == after.columns, before.cells.size == after.cells.size

  // Each pair of cells is taken to have this much more contrast, so that the grain of a blank frame
  // isn't mistaken for a picture. Small cells keep more of their grain.
  base_contrast = full_range / 512 + full_range * 3 / 8 / before.cell_area
  var difference = 0, contrast = 0
  later_steps = after.steps()
  for i, step in before.steps() {
    difference += (step - later_steps[i]).abs()
    contrast += step.abs() + later_steps[i].abs() + base_contrast
  }

  picture_change = if contrast == 0 { 0 } else { 100 * difference / contrast }
  max(picture_change, 100 * (before.mean() - after.mean()).abs() / full_range)
}

// The step in brightness from each cell to the one on its right, and to the one below it.
fn Layout.steps(self) -> List<Int> {
  var steps = List<Int>()
  for at, cell in @cells {
    if (at + 1) % @columns != 0 { steps.push(Int(@cells[at + 1]) - cell) }
    if at + @columns < @cells.size { steps.push(Int(@cells[at + @columns]) - cell) }
  }

  steps.map(step => step.clamp(-max_step, max_step))
}

fn Layout.mean(self) -> Int { @cells.sum(cell => Int(cell)) / @cells.size }
