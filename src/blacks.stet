// Leaves the pixels at or below a black level as they were scanned.
import ./histograms { Histogram }

// Returns the target for a frame whose histogram is `own`. Its black pixels have the first ranks,
// and keep their levels. The rest follow the blend, but stop at the brightest black pixel's level,
// since below it they'd be out of order.
pub simd fn keep(black: Size, own: Histogram, take blend: Histogram) -> Histogram {
  require black < own.level_count()
  require own.level_count() == blend.level_count(), own.pixel_count() == blend.pixel_count()

  black_count = own.starts[black + 1]
  var starts = blend.into_starts()
  scanned = own.starts[..starts.size]
  for level, start in scanned {
    starts[level] = if start < black_count { start } else { max(starts[level], black_count) }
  }

  Histogram.of_starts(starts)
}
