// Detects cuts. Flicker changes a frame's histogram as much as a cut may, but it leaves light and
// dark in the same places. So frames are compared by a coarse grid of their brightness.
import ./frames { Format }
import ./strips { Strip }

const max_cells_across = 16

// A cell has at least this many pixels each way, if the frame does, so that grain averages out.
const min_cell_side = 8

// A cell's brightness is scaled to 16 bits, whatever the depth.
const full_range = 65_536

// A step between two cells counts for no more than this, so one strong edge that both scenes have
// doesn't hide a cut.
const max_step = full_range / 64

pub type Percent = Int where 0 <= it <= 100

// A change of this much is a cut, unless the user chooses otherwise. It errs on the low side: a
// false cut only leaves some flicker, but a missed one mixes two scenes.
pub const default_threshold = 25

pub type Layout { columns: Size, cell_area: Size, cells: List<u16> }
  where columns > 0 and cell_area > 0 and cells.size > 0

// Measures a frame's layout from its strips. `column_sums` has a sum for each column of pixels in
// the grid, over the rows so far of one row of cells.
pub type Meter {
  depth: frames.Depth,
  column_edges: List<Int>,
  row_edges: List<Int>,
  column_sums: List<u32>,
  cells: List<u16> = [],
}

pub fn Meter.new(format: Format) -> Meter {
  column_edges = cell_edges(format.width)
  width = column_edges[column_edges.size - 1] - column_edges[0]
  Meter {
    depth: format.depth,
    column_edges,
    row_edges: cell_edges(format.height),
    column_sums: List.filled(width, u32(0)),
  }
}

// Takes the strips in order, from the top.
pub fn Meter.add(edit self, strip: Strip) {
  margin = @column_edges[0]
  for y in max(strip.top, @row_edges[0])..min(strip.bottom, @row_edges[@row_edges.size - 1]) {
    bytes = strip.row(y)[margin * strip.format.pixel_bytes()..]
    if @depth == 8 {
      add_row<1>(bytes, edit @column_sums)
    } else {
      add_row<2>(bytes, edit @column_sums)
    }

    row = @cells.size / (@column_edges.size - 1)
    if y + 1 < @row_edges[row + 1] { continue }

    height = @row_edges[row + 1] - @row_edges[row]
    for column in 1..@column_edges.size {
      (left, right) = (@column_edges[column - 1] - margin, @column_edges[column] - margin)
      sum = @column_sums[left..right].sum(column_sum => Int(column_sum))
      @cells.push(u16((sum << (16 - @depth)) / (height * (right - left))))
    }

    @column_sums.fill(0)
  }
}

pub fn Meter.finish(take self) -> Layout {
  cell_area = (@column_edges[1] - @column_edges[0]) * (@row_edges[1] - @row_edges[0])
  Layout { columns: @column_edges.size - 1, cell_area, cells: take @cells }
}

// The grid leaves out an eighth of the frame on each side. A scan often has a border there, which
// is the same in every scene.
fn cell_edges(side: frames.Side) -> List<Int> {
  margin = side / 8
  inside = side - 2 * margin
  cell_count = (inside / min_cell_side).clamp(1, max_cells_across)
  List.filled_by(cell_count + 1, edge => margin + edge * inside / cell_count)
}

simd fn add_row<pixel_bytes>(bytes: [u8], edit sums: [u32]) {
  own = bytes[..sums.size * pixel_bytes]
  whole = sums.size / 16 * 16
  for row in 0..whole / 16 {
    (part, at) = (own[16 * row * pixel_bytes..][..16 * pixel_bytes], 16 * row)
    var levels = [u32(0); 16], totals = [u32(0); 16]
    for k in 0..16 { levels[k] = frames.level_at<pixel_bytes>(part, k) }
    for k in 0..16 { totals[k] = sums[at + k] }
    for k in 0..16 { totals[k] += levels[k] }
    for k in 0..16 { sums[at + k] = totals[k] }
  }

  for x in whole..sums.size { sums[x] += frames.level_at<pixel_bytes>(own, x) }
}

// How much two frames differ, in their pictures or in their mean brightness, whichever is more.
// Unrelated pictures come to about 50.
pub fn change(before: Layout, after: Layout) -> Percent {
  require before.columns == after.columns, before.cells.size == after.cells.size

  // So a threshold of 100 detects no cuts.
  claim result < 100

  // Each pair of cells is taken to have this much more contrast, so that the grain of a blank frame
  // isn't mistaken for a picture. Small cells keep more of their grain.
  base_contrast = full_range / 512 + full_range * 3 / 8 / before.cell_area
  var difference = 0, contrast = 0
  later_steps = after.steps()
  for i, step in before.steps() {
    difference += (step - later_steps[i]).abs()
    contrast += step.abs() + later_steps[i].abs() + base_contrast
  }

  picture_change = if contrast == 0 { 0 } else { 100 * difference / contrast }
  max(picture_change, 100 * (before.mean() - after.mean()).abs() / full_range)
}

pub spec fn is_change(before: Layout, after: Layout, percent: Int) -> Bool {
  before.columns == after.columns
    and before.cells.size == after.cells.size
    and change(before, after) == percent
}

// The step in brightness from each cell to the one on its right, and to the one below it.
fn Layout.steps(self) -> List<Int> {
  var steps = List<Int>()
  for at, cell in @cells {
    if (at + 1) % @columns != 0 { steps.push(Int(@cells[at + 1]) - cell) }
    if at + @columns < @cells.size { steps.push(Int(@cells[at + @columns]) - cell) }
  }

  steps.map(step => step.clamp(-max_step, max_step))
}

fn Layout.mean(self) -> Int { @cells.sum(cell => Int(cell)) / @cells.size }
