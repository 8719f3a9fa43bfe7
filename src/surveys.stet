// All that's learned from the first reading of a frame.
import ./buckets
import ./frames { Format }
import ./layouts { Layout, Meter }
import ./sizes { Sizes }
import ./spans { Span }
import ./strips { Reading }
import ./tallies { Counter, Tally }

pub data Survey { reading: Reading, tally: Tally, layout: Layout }

// The frame's highest level has more bits than the format's depth.
pub data TooBright { level: Int }

// The tally reuses the memory of `table`, which may be empty.
pub fn survey<E>(
  format: Format,
  sizes: Sizes,
  take table: List<u8>,
  fetch: fn(Size, edit [u8]) fails E,
) -> Survey {
  var counter = Counter.new(buckets.fit(format, sizes.bucket_bits, fetch), table)
  var meter = Meter.new(format)
  var span = Span.new()
  var cells = Box.of([u32(0); spans.max_size])
  var brightest = 0
  has_spare_bits = format.depth % 8 != 0
  reading = strips.read_first(format, sizes.strip_height, fetch, strip => {
    for at in 0..strip.pixel_count() by spans.max_size {
      span.load(strip, at)
      if has_spare_bits { brightest = max(brightest, Int(span.brightest())) }
      if brightest < format.level_count() { counter.add(span, edit cells) }
    }

    if brightest < format.level_count() { meter.add(strip) }
  })

  if brightest >= format.level_count() { fail TooBright { level: brightest } }
  Survey { reading, tally: counter.finish(), layout: meter.finish() }
}
