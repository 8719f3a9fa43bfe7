// Divides a frame into bands of rows, for cores to work on side by side. The output is the same
// however it's divided.
import ./frames { Format }

// Each band has its own table of counts, so this limits memory as well.
const max_bands = 4

// With fewer pixels than this, a band's table costs more than its core saves.
const min_band_pixels = 1 << 18

// The rows from `top` up to `bottom`.
pub data Band { top: Size, bottom: Size } where top < bottom

pub fn for_format(format: Format) -> List<Band> {
  of_equal_height(format.height, (format.pixel_count() / min_band_pixels).clamp(1, max_bands))
}

pub fn of_equal_height(height: frames.Side, count: Size) -> List<Band> {
  require 1 <= count <= height

  List.filled_by(count, i => Band { top: i * height / count, bottom: (i + 1) * height / count })
}

pub fn Band.bytes(self, format: Format, frame: [u8]) -> [u8] {
  frame[@top * format.row_bytes()..@bottom * format.row_bytes()]
}

// At the edge of the frame, these two repeat the band's own row.
pub fn Band.row_above(self, format: Format, frame: [u8]) -> [u8] {
  format.row(frame, max(@top - 1, 0))
}

pub fn Band.row_below(self, format: Format, frame: [u8]) -> [u8] {
  format.row(frame, min(@bottom, format.height - 1))
}

expect of_equal_height(5, 2) == [Band { top: 0, bottom: 2 }, Band { top: 2, bottom: 5 }]
expect for_format(Format { width: 2048, height: 1556, depth: 8 }).size == 4
expect for_format(Format { width: 65_535, height: 1, depth: 8 }).size == 1
