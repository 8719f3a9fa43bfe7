// Divides the pixels of each level into buckets by their sums, in order. A level and a bucket make
// a cell, which is the first digit of the counting sort.
//
// The buckets are fitted to a sample of the frame, so that few pixels share one. The fit only
// affects the speed, and never the output.
import cpu/simd512
import ./frames { Depth, Format }
import ./spans { Span }
import ./strips { Strip }

// A level has 2^bits buckets.
pub type Bits = Int where 0 <= it <= 11

// At 8 bits, this many give each sum its own bucket.
pub const exact_bits = 11

// Those are padded by a cache line. Otherwise one sum's cells at nearby levels would compete for
// the same few places in the cache.
const exact_stride = (1 << exact_bits) + 64

// The levels of a zone are bucketed alike. There are few enough for a vector to hold their table.
const zone_count = 32
type Zone = u32 where it < zone_count

// The sample is one span in this many, up to `max_samples` spans.
const sample_spacing = 16
const max_samples = 16

// A pixel's contrast is its sum less 8 times its level, plus this so that it's never negative.
const neutral = 8 * 65_536

// A zone's buckets are each `1 << shift` wide, from the contrast `origin`, except that the first
// and the last have no outer limit. It's stored as `origin * 32 + shift`, for one lookup.
pub type Buckets { pub readonly depth: Depth, pub readonly bits: Bits, zones: [u32; zone_count] }

pub type Cells = [u32; spans.max_size]

data Sample { zone: Zone, contrast: u32 }

// Dark levels have narrower zones, since a border or a night scene crowds into few of them. A
// sample may have a level that's too high for the depth, and any zone will do for that.
inline fn zone_of(level: u32, depth: Depth) -> Zone {
  top = level >> (depth - 8)
  min(top, 16 + ((top >> 4) & 15))
}

pub fn fit<E>(format: Format, bits: Bits, fetch: fn(Size, edit [u8]) fails E) -> Buckets {
  var buckets = Buckets { depth: format.depth, bits, zones: [0; zone_count] }
  if buckets.is_exact() or bits == 0 { return buckets }

  samples = take_samples(format, fetch)
  var counts = [0; zone_count], means = [0; zone_count], deviations = [0; zone_count]
  for sample in samples {
    counts[sample.zone] += 1
    means[sample.zone] += sample.contrast
  }

  for zone, count in counts { means[zone] /= max(count, 1) }
  for sample in samples {
    deviations[sample.zone] += (sample.contrast - means[sample.zone]).abs()
  }

  // A zone that the sample missed follows the one before it.
  var packed = u32(neutral * 32)
  for zone, count in counts {
    if count > 1 {
      // More buckets can afford to cover more of the tails.
      width = deviations[zone] * bits * 3 / 4 / count
      shift = u64(width >> bits).bit_width()
      packed = u32(max(means[zone] - (1 << (bits + shift - 1)), 0) * 32 + shift)
    }

    buckets.zones[zone] = packed
  }

  buckets
}

fn take_samples<E>(format: Format, fetch: fn(Size, edit [u8]) fails E) -> List<Sample> {
  height = min(spans.max_size.ceil_div(format.width), format.height)
  count = (format.pixel_count() / (sample_spacing * spans.max_size)).clamp(1, max_samples)
  var strip = Strip.new(format, height), span = Span.new(), samples = List<Sample>()
  samples.reserve(count * min(spans.max_size, format.pixel_count()))
  for i in 0..count {
    top = (2 * i + 1) * (format.height - height) / (2 * count)
    strip.load(top, top + height, fetch)

    // In a wide frame, the spans are taken from the left, the middle and the right in turn.
    span.load(strip, i % 3 * max(strip.pixel_count() - spans.max_size, 0) / 2)
    for x in 0..span.size {
      level = Int(span.levels[x])
      zone = zone_of(u32(level), format.depth)
      samples.push(Sample { zone, contrast: u32(span.sums[x] + neutral - 8 * level) })
    }
  }

  samples
}

fn Buckets.is_exact(self) -> Bool { @depth == 8 and @bits == exact_bits }
pub fn Buckets.cell_count(self) -> Size { @stride() << @depth }

// A pixel's cell is its level times this, plus its bucket.
pub fn Buckets.stride(self) -> Size {
  if @is_exact() { exact_stride } else { 1 << @bits }
}

// The lowest sum that's in this bucket, and the lowest that's in a later one.
pub inline fn Buckets.sums_in(self, level: Size, bucket: Size) -> (Size, Size) {
  if @is_exact() { return (bucket, bucket + 1) }

  zone = Int(@zones[zone_of(u32(level), @depth)])
  (width, limit) = (1 << (zone % 32), spans.max_sum(@depth) + 1)
  start = zone / 32 + bucket * width + 8 * level - neutral
  lowest = start.clamp(0, limit) * Int(bucket > 0)
  end = if bucket == (1 << @bits) - 1 { limit } else { (start + width).clamp(0, limit) }
  (lowest, end)
}

// Sets each pixel's cell. The span's levels have to fit the depth.
pub simd fn Buckets.find_cells(self, span: Span, edit cells: Cells) {
  simd512.enable()
  size = span.block_count() * spans.block_size
  if @is_exact() {
    for row in 0..size / 16 {
      var levels = [u32(0); 16]
      for k in 0..16 { levels[k] = u32(span.levels[16 * row + k]) }
      for k in 0..16 {
        cells[16 * row + k] = levels[k] * exact_stride + span.sums[16 * row + k]
      }
    }

    return
  }

  (depth, bits, by_zone) = (@depth, @bits, copy @zones)
  last = i32((1 << bits) - 1)
  for row in 0..size / 16 {
    at = 16 * row
    var levels = [u32(0); 16], numbers = [Zone(0); 16], zones = [u32(0); 16], found = [u32(0); 16]
    for k in 0..16 { levels[k] = u32(span.levels[at + k]) }
    for k in 0..16 { numbers[k] = zone_of(levels[k], depth) }
    for k in 0..16 { zones[k] = by_zone[Int(numbers[k])] }
    for k in 0..16 {
      contrast = i32(span.sums[at + k]) + neutral - 8 * i32(levels[k])
      bucket = (contrast - i32(zones[k] >> 5)) >> Int(zones[k] & 31)
      found[k] = (levels[k] << bits) | u32(max(min(bucket, last), 0))
    }

    for k in 0..16 { cells[at + k] = found[k] }
  }
}
