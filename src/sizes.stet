// How finely the work on a frame is divided. The output is the same whatever is chosen.
import ./buckets
import ./frames { Format, Side }

// A strip and a frame's tables fit in a core's cache together.
const strip_bytes = 1 << 17

// Two more rows are read with each strip, so a very wide frame gets larger ones.
const min_strip_height = 8

// With more buckets or cells than these, counting slows by more than refining gains.
const max_bucket_bits = 6
const max_cell_bits = 21

// A sieve may have this many slots, even if that's more than its share of a small frame's size.
const min_slots = 1 << 19

// A sieve's cursors are 32 bits wide.
pub type SlotCount = Int where 0 <= it <= 1 << 28

// `max_slots` limits a sieve, unless one cell needs more.
pub data Sizes {
  strip_height: Side,
  bucket_bits: buckets.Bits,
  max_slots: SlotCount,
  frames_per_sync: Size = 1,
}

// A draft is synced each time that this much more is written, so that little is left for the end.
const sync_bytes = 16 << 20

// More workers would only wait for the disk, and each has its own tables.
const max_workers = 8

// The tallies of the frames that wait for their turn may take this much memory, or an eighth of a
// frame's size if that's more.
const min_tally_room = 16 << 20

pub fn worker_count(core_count: Size, frame_count: Size) -> Size {
  min(min(core_count, max_workers), frame_count)
}

pub fn can_keep_tally(format: Format, radius: Size, tally_bytes: Size) -> Bool {
  radius * tally_bytes <= max(min_tally_room, format.frame_bytes() / 8)
}

// Beyond their minimum, the sieves of all the workers take no more room than one frame.
pub fn for_format(format: Format, workers: Size = 1) -> Sizes {
  Sizes {
    strip_height: min(max(strip_bytes / format.row_bytes(), min_strip_height), format.height),
    bucket_bits: bucket_bits(format),
    max_slots: (format.frame_bytes() / (4 * workers)).clamp(min_slots, 1 << 28),
    frames_per_sync: sync_bytes.ceil_div(format.frame_bytes()),
  }
}

fn bucket_bits(format: Format) -> buckets.Bits {
  per_level = format.pixel_count() / format.level_count()
  if format.depth == 8 and 4 * per_level >= 1 << buckets.exact_bits { return buckets.exact_bits }

  // There are at least two pixels for each cell.
  (u64(per_level).bit_width() - 2).clamp(0, min(max_bucket_bits, max_cell_bits - format.depth))
}

expect [8, 10, 16].map(depth => bucket_bits(Format { width: 2048, height: 1556, depth }))
  == [11, 6, 4]

expect for_format(Format { width: 4096, height: 4096, depth: 16 }, 8).max_slots * 4 * 8 == 32 << 20
expect for_format(Format { width: 65_535, height: 100, depth: 16 }).strip_height == 8
