// Chooses the frames that a target is blended from, and their weights.
import ./blending { Share }
import ./histograms { Histogram }

pub type Radius = Int where 0 <= it <= 65_535

// What's kept of a frame while it's near the one that's being corrected.
pub data Summary { histogram: Histogram }

// A frame's weight falls by 1 with each step from the center, and is 1 at the radius.
pub fn target(summaries: [Summary], center: Size, radius: Radius) -> Histogram {
  require center < summaries.size

  var shares = List<Share>()
  for at in max(center - radius, 0)..min(center + radius + 1, summaries.size) {
    shares.push(Share {
      histogram: summaries[at].histogram,
      weight: radius + 1 - (at - center).abs(),
    })
  }

  blending.blend(shares)
}
