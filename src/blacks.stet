// Leaves the pixels at or below a black level as they were scanned.
import ./histograms { Histogram, is_kept }

// Returns the target for a frame whose histogram is `own`. Its black pixels have the first ranks,
// and keep their levels. The rest follow the blend, but stop at the brightest black pixel's level,
// since below it they'd be out of order.
pub simd fn keep(black: Size, own: Histogram, take blend: Histogram) -> Histogram {
  require black < own.level_count()
  require own.level_count() == blend.level_count(), own.pixel_count() == blend.pixel_count()
  claim result.has_size_of(own)

  // A black pixel's rank keeps its level. Any other has the blend's, unless that's below the
  // brightest black pixel's. With no black pixel, `floor` is -1.
  spec floor = own.level_at(Int(own.starts[black + 1]) - 1)
  claim every rank in 0..Int(own.pixel_count()) {
    result.level_at(rank)
      == if own.level_at(rank) <= black {
        own.level_at(rank)
      } else {
        max(blend.level_at(rank), floor)
      }
  }

  claim every level in 0..=black {
    if own.count(level) > 0 { is_kept(own.starts, result.starts, level) }
  }

  black_count = own.starts[black + 1]
  var starts = blend.into_starts()
  scanned = own.starts[..starts.size]
  for level, start in scanned {
    invariant every done in 0..level {
      starts[done]
        == if scanned[done] < black_count {
          scanned[done]
        } else {
          max((old blend).starts[done], black_count)
        }
    }

    starts[level] = if start < black_count { start } else { max(starts[level], black_count) }
  }

  Histogram.of_starts(starts)
}
