import random
import ./model

type Bits = Int where 1 <= it <= 32
type BoundaryCount = Int where 1 <= it <= 40

// A tie this large can't be dealt whole in a test, so this follows its first turns.
test "a tie of any size deals each turn its rank's level, one by one or by picks" (
  seed: Int,
  bits: Bits,
  boundary_count: BoundaryCount,
) {
  var rng = random.new(seed), boundaries: List<u32> = [0]
  count = max((1 << bits) - 1 - rng.below(1 << (bits - 1)), 2)
  first_rank = rng.below((1 << 32) - count)
  for _ in 0..boundary_count { boundaries.push(u32(first_rank + 1 + rng.below(count - 1))) }
  boundaries.sort()
  boundaries.push(u32(first_rank + count))

  group = Group { first_rank: u32(first_rank), count: u32(count), boundary: 1 }
  var single = Ties.new([group], boundaries), batched = Ties.new([group], boundaries), done = 0
  turns = model.shuffled(count, first_rank, min(count, 256))

  for _ in 0..2 {
    var picked = [u64.max_value(), u64(rng.below(1 << 62)), 0, u64(1) << 63], left = count - done

    // A small tie runs out of pixels.
    for edit mask in picked {
      while mask.count_ones() > left { mask = masks.clear_first_set_bit(mask) }
      left -= mask.count_ones()
    }

    var dealt = [u16(999); spans.max_size]
    batched.deal_picked(1, picked, edit dealt)
    for x in 0..4 * 64 {
      if (picked[x / 64] >> (x % 64)) & 1 == 0 {
        expect dealt[x] == 999
        continue
      }

      level = boundaries.count(start => start <= first_rank + turns[done]) - 1
      expect dealt[x] == level and single.next_level(1) == level
      done += 1
    }
  }
}
