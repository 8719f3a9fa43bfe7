// A slow, plain version of the rules in README.md. It calls none of the program's code.

// The target's levels, from the darkest.
pub fn blend(frames: [List<Int>], weights: [Int]) -> List<Int> {
  sorted = frames.map(frame => frame.sorted())
  List.filled_by(frames[0].size, rank => {
    var sum = 0
    for i, levels in sorted { sum += weights[i] * levels[rank] }
    (2 * sum + weights.sum()) / (2 * weights.sum())
  })
}

// The sum of the eight levels around a pixel.
pub fn around(frame: [Int], width: Int, at: Int) -> Int {
  var sum = -frame[at]
  for dy in -1..=1 {
    for dx in -1..=1 {
      y = (at / width + dy).clamp(0, frame.size / width - 1)
      x = (at % width + dx).clamp(0, width - 1)
      sum += frame[y * width + x]
    }
  }

  sum
}

fn mix(number: u32) -> u32 {
  first = (number ^ (number >> 16)) *% 0x7feb_352d
  second = (first ^ (first >> 15)) *% 0x846c_a68b
  second ^ (second >> 16)
}

// The first `wanted` numbers of the shuffle that dithers a tie. This pins its order, which
// README.md leaves open, and test/dither.py judges how that looks.
pub fn shuffled(count: Int, key: Int, wanted: Int) -> List<Int> {
  if count == 1 { return [0] }

  (seed, hand_count) = (mix(mix(u32(count)) ^ u32(key)), count.ceil_div(16))
  bits = u64(hand_count - 1).bit_width()
  var numbers = List<Int>()
  for step in 0..1 << bits {
    if numbers.size >= wanted { break }
    var hand = step
    for shift in [0, 8, 16] {
      hand = (hand + (seed >> shift)) % (1 << bits) * 0x9e37_79b5 % (1 << bits)
      hand ^= hand >> (bits / 2 + 1)
    }

    if hand >= hand_count { continue }
    hash = Int(mix(u32(step + 1) ^ seed))
    cards = List.filled_by(16, card => (mix(u32(hash % 256 * 16 + card)), card ^ (hash >> 28)))
    numbers.extend(cards.sorted().map(card => hand + card.1 * hand_count).filter(n => n < count))
  }

  copy numbers[..wanted]
}

// Gives the target's levels to the pixels in order of level, and then of surroundings.
pub fn deal(frame: [Int], width: Int, target: [Int]) -> List<Int> {
  order = List.filled_by(frame.size, at => (frame[at], around(frame, width, at), at)).sorted()
  var dealt = List.filled(frame.size, -1), first_rank = 0
  for tie in order.chunks_by(pixel => (pixel.0, pixel.1)) {
    for i, turn in shuffled(tie.size, first_rank, tie.size) {
      dealt[tie[i].2] = target[first_rank + turn]
    }

    first_rank += tie.size
  }

  dealt
}

// No pixel that was darker than another has ended up brighter.
pub fn keeps_order(before: [Int], after: [Int]) -> Bool {
  List
    .filled_by(before.size, at => (before[at], after[at]))
    .sorted()
    .map(pair => pair.1)
    .is_sorted()
}

pub fn target(film: [List<Int>], number: Int, radius: Int, cuts: [Int]) -> List<Int> {
  var nearby = List<List<Int>>(), weights = List<Int>()
  for other, frame in film {
    distance = (other - number).abs()
    if distance <= radius and cuts.all(cut => (other < cut) == (number < cut)) {
      nearby.push(frame)
      weights.push(radius + 1 - distance)
    }
  }

  blend(nearby, weights)
}

pub fn steady(film: [List<Int>], width: Int, radius: Int, cuts: [Int]) -> List<List<Int>> {
  List.filled_by(film.size, number => deal(film[number], width, target(film, number, radius, cuts)))
}
