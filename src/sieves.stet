// Gathers the sums of the pixels in some of a frame's cells, as its spans go by.
import masks
import cpu/simd
import cpu/simd512
import ./buckets { Buckets, Cells }
import ./picks { Picks, Position }
import ./plateaus { Plateau }
import ./spans { Span, Sum }
import ./strips

// What's kept of a cell: the sum of each of its pixels, or if that takes less room, a count for
// each sum from the lowest that it may have.
pub type Catch = listed(size: u32) | counted(size: u32, lowest_sum: Sum)

pub fn Catch.of(pixel_count: u32, lowest_sum: Sum, sum_count: u32) -> Catch {
  if sum_count < pixel_count { :counted(sum_count, lowest_sum) } else { :listed(pixel_count) }
}

pub fn Catch.size(self) -> Size {
  match self {
    :listed(size) | :counted(size, _) => size
  }
}

// Vector code may read this many slots past a catch.
pub const overrun = 16

// A whole cell is wanted, and not just the pixels next to a threshold. So a block has two or three
// times as many picks here as in dealing, and takes a longer burst.
const wanted_burst = 8

// - `wanted` has a bit for each cell, and `earlier` says how many are set before each of its words.
// - `cursors` has one for each wanted cell. A listed cell's is twice its next slot. A counted one's
//   is odd, and twice the slot that a sum of 0 would have.
// - `slots` has the catches, one after another. A plateau's position is the slot that counts it.
pub type Sieve {
  reading: strips.Reading,
  buckets: Buckets,
  wanted: List<u32>,
  earlier: List<u16>,
  cursors: List<i32> = [],
  plateaus: List<Plateau> = [],
  pub readonly slot_count: Size = 0,
  pub readonly slots: List<u32> = [],
}

pub fn Sieve.new(take reading: strips.Reading, buckets: Buckets) -> Sieve {
  word_count = buckets.cell_count() / 32
  Sieve {
    reading,
    buckets,
    wanted: List.filled(word_count, u32(0)),
    earlier: List.filled(word_count, u16(0)),
  }
}

// Cells have to be added in rising order, and before the frame is sifted.
pub fn Sieve.want(edit self, cell: u32, pixel_count: Size, kept: Catch) {
  word = cell / 32
  if @wanted[word] == 0 { @earlier[word] = u16(@cursors.size) }
  @wanted[word] |= u32(1) << (cell % 32)
  @cursors.push(match kept {
    :listed(_) => i32(2 * @slot_count)
    :counted(_, lowest_sum) => i32(2 * (@slot_count - lowest_sum) + 1)
  })

  level = u16(cell >> @buckets.bits)
  if kept is :counted(size, lowest_sum) and 0 <= 8 * Int(level) - lowest_sum < size {
    position = @slot_count + 8 * Int(level) - lowest_sum
    plateau = Plateau { level, pixel_count, position }
    plateaus.offer(edit @plateaus, plateau, @reading.format.pixel_count())
  }

  @slot_count += kept.size()
}

pub fn Sieve.sift<E>(edit self, fetch: fn(Size, edit [u8]) fails E) {
  @slots = List.filled(@slot_count + overrun, u32(0))
  var span = Span.new(), cells = Box.of([u32(0); spans.max_size])
  var picked = [u64(0); spans.max_blocks], positions = picks.no_positions()
  var taken = [u64(0); spans.max_blocks], haul = Haul {}
  reading = copy @reading
  reading.repeat(fetch, (edit strip) => {
    for at in 0..strip.pixel_count() by spans.max_size {
      span.load(strip, at)
      @buckets.find_cells(span, edit cells)
      pick_wanted(@wanted, cells, span.block_count(), edit picked)
      for plateau in @plateaus {
        @slots[plateau.position] += u32(plateau.take_picks(span, edit picked, edit taken))
      }

      count = picks.list<wanted_burst>(picked, span.size, edit positions)
      @keep(span, cells, positions[..count], edit haul)
    }
  })

  haul.land(edit @slots)
}

simd fn pick_wanted(
  wanted: [u32],
  cells: Cells,
  block_count: spans.BlockCount,
  edit picked: Picks,
) {
  simd512.enable()
  simd.enable_gathers()
  for block in 0..block_count {
    var mask = u64(0)
    for row in 0..4 {
      at = block * spans.block_size + 16 * row
      var numbers = [u32(0); 16], words = [u32(0); 16], bits = [u32(0); 16]
      for k in 0..16 { numbers[k] = cells[at + k] >> 5 }
      for k in 0..16 { words[k] = wanted[Int(numbers[k])] }
      for k in 0..16 { bits[k] = (words[k] >> Int(cells[at + k] & 31)) & 1 }
      mask |= u64(masks.bitmask_x16(k => bits[k] != 0)) << (16 * row)
    }

    picked[block] = mask
  }
}

// What a span's wanted pixels add to the slots, and where each goes: first to its cursor, and then
// to its slot. The slots are fetched while the next span is read, and only then changed.
type Haul {
  size: spans.SpanSize = 0,
  sums: [Sum; spans.max_size] = [0; spans.max_size],
  places: [u32; spans.max_size] = [0; spans.max_size],
}

// Each lookup has a loop of its own, so that its cache misses overlap. Both kinds of catch take the
// same steps, since a branch between them couldn't be predicted.
simd fn Sieve.keep(edit self, span: Span, cells: Cells, positions: [Position], edit haul: Haul) {
  require positions.size <= spans.max_size

  haul.land(edit @slots)
  haul.size = positions.size
  wanted = @wanted[..]
  earlier = @earlier[..wanted.size]
  for i, x in positions {
    word = cells[x] / 32
    before = wanted[word] & ((u32(1) << (cells[x] % 32)) - 1)
    haul.places[i] = u32(Int(earlier[word]) + before.count_ones())
    haul.sums[i] = span.sums[x]
  }

  edit cursors = @cursors[..]
  for i in 0..positions.size {
    cursor = Int(cursors[haul.places[i]])
    cursors[haul.places[i]] = i32(cursor + 2 - 2 * (cursor & 1))
    sum = haul.sums[i]
    haul.places[i] = u32((cursor >> 1) + (Int(sum) & -(cursor & 1)))
    haul.sums[i] = if cursor & 1 == 1 { 1 } else { sum }
    @slots.prefetch(haul.places[i])
  }
}

inline fn Haul.land(self, edit slots: [u32]) {
  for i in 0..@size { slots[@places[i]] += @sums[i] }
}
