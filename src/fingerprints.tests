import random
import ./frames { Depth }
import ./samples

test "pixels have their histogram's fingerprint, in any pieces" (
  seed: Int,
  depth: Depth,
  size: u8,
) {
  var rng = random.new(seed), fingerprint = Fingerprint.empty()
  levels = samples.random_levels(edit rng, depth, size)
  for piece in levels.chunks(1 + rng.below(100)) { fingerprint.add(piece.map(level => u16(level))) }
  expect fingerprint == Fingerprint.of(samples.histogram_of(depth, levels))
}

test "a pixel that's wrong or missing changes the fingerprint" {
  hashes = Set.of(List.filled_by(65_536, level => hash(u16(level))))
  expect hashes.size == 65_536 and not hashes.has(0)
}

test "a pixel that's one too bright never makes up for one that's one too dark" {
  steps = List.filled_by(65_535, level => hash(u16(level + 1)) -% hash(u16(level)))
  expect Set.of(steps).size == steps.size
}
