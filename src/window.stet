// Chooses the frames that a target is blended from, and their weights.
import ./blending { Share }
import ./histograms { Histogram }

pub type Radius = Int where 0 <= it <= 65_535

// What's kept of a frame while it's near the one that's being corrected.
pub data Summary { histogram: Frozen<Histogram>, follows_cut: Bool }

pub fn target(summaries: [Summary], center: Size, radius: Radius) -> Histogram {
  require center < summaries.size

  (first, last) = reach(summaries, center, radius)
  blend_scene(summaries[first..last + 1], center - first, radius)
}

// Returns the positions of the first and last frames to blend.
fn reach(summaries: [Summary], center: Size, radius: Radius) -> (Int, Int) {
  require center < summaries.size
  claim 0 <= result.0 <= center <= result.1 < summaries.size

  // A frame is blended exactly if it's within the radius, with no cut between it and the center.
  claim every at in 0..summaries.size {
    (result.0 <= at <= result.1)
      == ((at - center).abs() <= radius
        and is_one_scene(summaries, min(at, center), max(at, center)))
  }

  var first = center, last = center
  while first > 0 and center - first < radius and not summaries[first].follows_cut { first -= 1 }
  while last + 1 < summaries.size
      and last - center < radius
      and not summaries[last + 1].follows_cut {
    last += 1
  }

  (first, last)
}

spec fn is_one_scene(summaries: [Summary], first: Int, last: Int) -> Bool {
  every at, summary in summaries {
    if first < at <= last { not summary.follows_cut }
  }
}

// A frame's weight falls by 1 with each step from the center, and is 1 at the radius.
fn blend_scene(scene: [Summary], center: Size, radius: Radius) -> Histogram {
  // Blending never reaches across a cut.
  proved require every at in 1..scene.size { not scene[at].follows_cut }

  var shares = List<Share>()
  for at, summary in scene {
    shares.push(Share {
      histogram: summary.histogram.value,
      weight: radius + 1 - (at - center).abs(),
    })
  }

  blending.blend(shares)
}
