// Chooses the frames that a target is blended from, and their weights.
import ./blending { Share, is_rounded_mean }
import ./histograms { Histogram }

part proofs/window

pub type Radius = Int where 0 <= it <= 65_535

// What blends need of a frame. It's kept while the frame is near the one that's being corrected.
pub data Neighbor {
  histogram: Frozen<Histogram>,
  follows_cut: Bool,
  is_bad: Bool = false,
  is_held: Bool = false,
}

pub fn target(neighbors: [Neighbor], center: Size, radius: Radius) -> Histogram {
  require center < neighbors.size
  claim if is_left_alone(neighbors, center, radius) {
    result == neighbors[center].histogram.value
  } else {
    is_target(result, neighbors, center, radius)
  }

  (first, last) = reach(neighbors, center, radius)
  (own, scene) = (neighbors[center], neighbors[first..last + 1])
  if own.is_held or scene.all(neighbor => neighbor.is_bad) { return own.histogram.value }

  blended = blend_scene(scene, center - first, radius)
  proof others_weigh_nothing(neighbors, center, radius, first, last, blended)
  blended
}

// A frame that's d away weighs radius + 1 - d. One that's further, across a cut or bad weighs
// nothing.
spec fn weight_of(neighbors: [Neighbor], center: Int, radius: Int, at: Int) -> Int {
  is_in_scene = is_one_scene(neighbors, min(at, center), max(at, center))
  if is_in_scene and is_trusted(neighbors, at) {
    max(radius + 1 - (at - center).abs(), 0)
  } else {
    0
  }
}

spec fn is_trusted(neighbors: [Neighbor], at: Int) -> Bool {
  neighbors.get(at) is some(neighbor) and not neighbor.is_bad
}

// The frame is held, or has nothing to be repaired from.
spec fn is_left_alone(neighbors: [Neighbor], center: Int, radius: Int) -> Bool {
  (neighbors.get(center) is some(own) and own.is_held)
    or every at in 0..neighbors.size { weight_of(neighbors, center, radius, at) == 0 }
}

// Each rank has the weighted mean of the frames' levels at that rank.
pub spec fn is_target(target: Histogram, neighbors: [Neighbor], center: Int, radius: Int) -> Bool {
  positions = range_list(0, neighbors.size)
  0 <= center < neighbors.size
    and target.has_size_of(neighbors[center].histogram.value)
    and every rank in 0..Int(target.pixel_count()) {
      is_rounded_mean(
        target.level_at(rank),
        positions.sum(
          at => weight_of(neighbors, center, radius, at) * level_of(neighbors, at, rank)
        ),
        positions.sum(at => weight_of(neighbors, center, radius, at)),
      )
    }
}

spec fn level_of(neighbors: [Neighbor], at: Int, rank: Int) -> Int {
  if neighbors.get(at) is some(neighbor) { neighbor.histogram.level_at(rank) } else { 0 }
}

// At no rank is a target darker or brighter than all of the frames in its own scene. So nothing
// leaks in across a cut, and a histogram that holds still is its own target.
pub proof fn stays_within_its_scene(
  neighbors: [Neighbor],
  center: Size,
  radius: Radius,
  rank: Size,
  darkest: Int,
  brightest: Int,
) {
  require center < neighbors.size, rank < neighbors[center].histogram.pixel_count()
  require every at, neighbor in neighbors {
    if is_one_scene(neighbors, min(at, center), max(at, center)) {
      darkest <= neighbor.histogram.level_at(rank) <= brightest
    }
  }

  claim if target(neighbors, center, radius) returns blended {
    darkest <= blended.level_at(rank) <= brightest
  }

  sum_is_between(neighbors, center, radius, rank, darkest, brightest)
}

// Whatever the bad frames hold, and the frames across a cut, a frame has the same target. Its own
// histogram matters too if it's left alone.
pub proof fn ignores_bad_frames_and_other_scenes(
  a: [Neighbor],
  b: [Neighbor],
  center: Size,
  radius: Radius,
  rank: Size,
) {
  require center < a.size, a.size == b.size
  require rank < a[center].histogram.pixel_count(), rank < b[center].histogram.pixel_count()
  require every at in 0..a.size {
    a[at].follows_cut == b[at].follows_cut
      and a[at].is_bad == b[at].is_bad
      and a[at].is_held == b[at].is_held
  }

  require every at in 0..a.size {
    if not a[at].is_bad and is_one_scene(a, min(at, center), max(at, center)) {
      a[at].histogram.value == b[at].histogram.value
    }
  }

  require if is_left_alone(a, center, radius) {
    a[center].histogram.value == b[center].histogram.value
  }

  claim if target(a, center, radius) returns first and target(b, center, radius) returns second {
    first.level_at(rank) == second.level_at(rank)
  }

  prove every at in 0..a.size {
    weight_of(a, center, radius, at) == weight_of(b, center, radius, at)
  }

  spec positions = range_list(0, a.size)
  sum_same(
    positions,
    at => weight_of(a, center, radius, at),
    at => weight_of(b, center, radius, at),
  )
  sum_same(
    positions,
    at => weight_of(a, center, radius, at) * level_of(a, at, rank),
    at => weight_of(b, center, radius, at) * level_of(b, at, rank),
  )
}

// Returns the positions of the first and last frames to blend.
fn reach(neighbors: [Neighbor], center: Size, radius: Radius) -> (Int, Int) {
  require center < neighbors.size
  claim 0 <= result.0 <= center <= result.1 < neighbors.size

  // A frame is blended exactly if it's within the radius, with no cut between it and the center.
  claim every at in 0..neighbors.size {
    (result.0 <= at <= result.1)
      == ((at - center).abs() <= radius
        and is_one_scene(neighbors, min(at, center), max(at, center)))
  }

  var first = center, last = center
  while first > 0 and center - first < radius and not neighbors[first].follows_cut { first -= 1 }
  while last + 1 < neighbors.size
      and last - center < radius
      and not neighbors[last + 1].follows_cut {
    last += 1
  }

  (first, last)
}

spec fn is_one_scene(neighbors: [Neighbor], first: Int, last: Int) -> Bool {
  every at, neighbor in neighbors {
    if first < at <= last { not neighbor.follows_cut }
  }
}

// A frame's weight falls by 1 with each step from the center, and is 1 at the radius.
fn blend_scene(scene: [Neighbor], center: Size, radius: Radius) -> Histogram {
  // Blending never reaches across a cut.
  proved require every at in 1..scene.size { not scene[at].follows_cut }
  proved require center < scene.size, center <= radius, scene.size - 1 - center <= radius
  require every neighbor in scene {
    neighbor.histogram.level_count() == scene[center].histogram.level_count()
      and neighbor.histogram.pixel_count() == scene[center].histogram.pixel_count()
  }

  claim is_blend_of(result, scene, center, radius)

  var shares = List<Share>()
  for at, neighbor in scene {
    invariant are_shares_of(shares, scene, center, radius, at)
    invariant every share in shares { share.histogram.has_size_of(scene[center].histogram.value) }

    if neighbor.is_bad { continue }
    shares.push(Share {
      histogram: neighbor.histogram.value,
      weight: radius + 1 - (at - center).abs(),
    })
  }

  blending.blend(shares)
}
