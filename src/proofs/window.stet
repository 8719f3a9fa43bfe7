// Ties the sums over a blend's shares to those over all the frames that `target` is given.
part of window

spec fn slope(scene: [Neighbor], center: Int, radius: Int, at: Int) -> Int {
  if is_trusted(scene, at) { radius + 1 - (at - center).abs() } else { 0 }
}

spec fn scene_weight(scene: [Neighbor], center: Int, radius: Int, end: Int) -> Int {
  range_list(0, end).sum(at => slope(scene, center, radius, at))
}

spec fn scene_sum(scene: [Neighbor], center: Int, radius: Int, rank: Int, end: Int) -> Int {
  range_list(0, end).sum(at => slope(scene, center, radius, at) * level_of(scene, at, rank))
}

spec fn is_blend_of(blended: Histogram, scene: [Neighbor], center: Int, radius: Int) -> Bool {
  0 <= center < scene.size
    and blended.has_size_of(scene[center].histogram.value)
    and every rank in 0..Int(blended.pixel_count()) {
      is_rounded_mean(
        blended.level_at(rank),
        scene_sum(scene, center, radius, rank, scene.size),
        scene_weight(scene, center, radius, scene.size),
      )
    }
}

// The shares add up to the same as the scene's frames before `end`.
spec fn are_shares_of(
  shares: [Share],
  scene: [Neighbor],
  center: Int,
  radius: Int,
  end: Int,
) -> Bool {
  shares.sum(share => share.weight) == scene_weight(scene, center, radius, end)
    and every rank in 0..1 << 32 {
      shares.sum(share => share.weight * share.histogram.level_at(rank))
        == scene_sum(scene, center, radius, rank, end)
    }
}

// A sum over a range is the sum over the part of it where the terms aren't 0.
proof fn sum_of_part(size: Int, first: Int, end: Int, whole: fn(Int) -> Int, part: fn(Int) -> Int) {
  require 0 <= first <= end <= size
  require every at in 0..size {
    whole(at) == if first <= at < end { part(at - first) } else { 0 }
  }

  claim range_list(0, size).sum(whole) == range_list(0, end - first).sum(part)
  decreases size

  if size > end {
    sum_of_part(size - 1, first, end, whole, part)
  } else if size > 0 {
    sum_of_part(size - 1, min(first, size - 1), size - 1, whole, part)
  }
}

proof fn others_weigh_nothing(
  neighbors: [Neighbor],
  center: Int,
  radius: Int,
  first: Int,
  last: Int,
  blended: Histogram,
) {
  require 0 <= first <= center <= last < neighbors.size
  require every at in 0..neighbors.size {
    (first <= at <= last)
      == ((at - center).abs() <= radius
        and is_one_scene(neighbors, min(at, center), max(at, center)))
  }

  require is_blend_of(blended, neighbors[first..last + 1], center - first, radius)
  claim is_target(blended, neighbors, center, radius)

  spec scene = neighbors[first..last + 1]

  sum_of_part(
    neighbors.size,
    first,
    last + 1,
    at => weight_of(neighbors, center, radius, at),
    at => slope(scene, center - first, radius, at),
  )

  prove every rank in 0..Int(blended.pixel_count()) {
    range_list(0, neighbors.size)
        .sum(at => weight_of(neighbors, center, radius, at) * level_of(neighbors, at, rank))
      == scene_sum(scene, center - first, radius, rank, scene.size)
  } by {
    sum_of_part(
      neighbors.size,
      first,
      last + 1,
      at => weight_of(neighbors, center, radius, at) * level_of(neighbors, at, rank),
      at => slope(scene, center - first, radius, at) * level_of(scene, at, rank),
    )
  }
}

proof fn sum_is_between(
  neighbors: [Neighbor],
  center: Int,
  radius: Int,
  rank: Int,
  darkest: Int,
  brightest: Int,
) {
  require every at, neighbor in neighbors {
    if is_one_scene(neighbors, min(at, center), max(at, center)) {
      darkest <= neighbor.histogram.level_at(rank) <= brightest
    }
  }

  spec positions = range_list(0, neighbors.size)
  spec total = positions.sum(at => weight_of(neighbors, center, radius, at))
  spec sum =
    positions.sum(at => weight_of(neighbors, center, radius, at) * level_of(neighbors, at, rank))
  claim darkest * total <= sum <= brightest * total

  weighted_bounds(
    positions,
    at => weight_of(neighbors, center, radius, at),
    at => level_of(neighbors, at, rank),
    darkest,
    brightest,
  )
}

proof fn weighted_bounds(
  positions: [Int],
  weight: fn(Int) -> Int,
  level: fn(Int) -> Int,
  low: Int,
  high: Int,
) {
  require every at in positions {
    weight(at) == 0 or (weight(at) > 0 and low <= level(at) <= high)
  }

  claim low * positions.sum(weight) <= positions.sum(at => weight(at) * level(at))
  claim positions.sum(at => weight(at) * level(at)) <= high * positions.sum(weight)

  sum_le(positions, at => low * weight(at), at => weight(at) * level(at))
  sum_le(positions, at => weight(at) * level(at), at => high * weight(at))
}
