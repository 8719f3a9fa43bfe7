// A slow, plain version of the rules in README.md. It calls none of the program's code.

// The target's levels, from the darkest.
pub fn blend(frames: [List<Int>], weights: [Int]) -> List<Int> {
  sorted = frames.map(frame => frame.sorted())
  List.filled_by(frames[0].size, rank => {
    var sum = 0
    for i, levels in sorted { sum += weights[i] * levels[rank] }
    (2 * sum + weights.sum()) / (2 * weights.sum())
  })
}

// The sum of the eight levels around a pixel.
pub fn around(frame: [Int], width: Int, at: Int) -> Int {
  var sum = -frame[at]
  for dy in -1..=1 {
    for dx in -1..=1 {
      y = (at / width + dy).clamp(0, frame.size / width - 1)
      x = (at % width + dx).clamp(0, width - 1)
      sum += frame[y * width + x]
    }
  }

  sum
}

fn mix(number: u32) -> u32 {
  first = (number ^ (number >> 16)) *% 0x7feb_352d
  second = (first ^ (first >> 15)) *% 0x846c_a68b
  second ^ (second >> 16)
}

// The first `wanted` numbers of the shuffle that dithers a tie. This pins its order, which
// README.md leaves open, and test/dither.py judges how that looks.
pub fn shuffled(count: Int, key: Int, wanted: Int) -> List<Int> {
  if count == 1 { return [0] }

  (seed, hand_count) = (mix(mix(u32(count)) ^ u32(key)), count.ceil_div(16))
  bits = u64(hand_count - 1).bit_width()
  var numbers = List<Int>()
  for step in 0..1 << bits {
    if numbers.size >= wanted { break }
    var hand = step
    for shift in [0, 8, 16] {
      hand = (hand + (seed >> shift)) % (1 << bits) * 0x9e37_79b5 % (1 << bits)
      hand ^= hand >> (bits / 2 + 1)
    }

    if hand >= hand_count { continue }
    hash = Int(mix(u32(step + 1) ^ seed))
    cards = List.filled_by(16, card => (mix(u32(hash % 256 * 16 + card)), card ^ (hash >> 28)))
    numbers.extend(cards.sorted().map(card => hand + card.1 * hand_count).filter(n => n < count))
  }

  copy numbers[..wanted]
}

// Gives the target's levels to the pixels in order of level, and then of surroundings.
pub fn deal(frame: [Int], width: Int, target: [Int]) -> List<Int> {
  order = List.filled_by(frame.size, at => (frame[at], around(frame, width, at), at)).sorted()
  var dealt = List.filled(frame.size, -1), first_rank = 0
  for tie in order.chunks_by(pixel => (pixel.0, pixel.1)) {
    for i, turn in shuffled(tie.size, first_rank, tie.size) {
      dealt[tie[i].2] = target[first_rank + turn]
    }

    first_rank += tie.size
  }

  dealt
}

// No pixel that was darker than another has ended up brighter.
pub fn keeps_order(before: [Int], after: [Int]) -> Bool {
  List
    .filled_by(before.size, at => (before[at], after[at]))
    .sorted()
    .map(pair => pair.1)
    .is_sorted()
}

// `corrected` has a new level for each of the frame's, in the same order. This puts back the black
// ones, and lets no other end up darker than one of those.
pub fn restore_blacks(frame: [Int], corrected: [Int], black: Int?) -> List<Int> {
  limit = black else return copy corrected
  floor = frame.filter(level => level <= limit).max() else 0
  List.filled_by(frame.size, at => if frame[at] <= limit {
    frame[at]
  } else {
    max(corrected[at], floor)
  })
}

// Each list has the numbers of frames.
pub data Marks { bad: List<Int> = [], held: List<Int> = [], joined: List<Int> = [] }

// The frames that count in this one's target.
fn sources(length: Int, number: Int, radius: Int, cuts: [Int], marks: Marks) -> List<Int> {
  List.filled_by(length, other => other).filter(other => {
    (other - number).abs() <= radius
      and cuts.all(cut => (other < cut) == (number < cut))
      and not marks.bad.has(other)
  })
}

pub fn target(
  film: [List<Int>],
  number: Int,
  radius: Int,
  cuts: [Int],
  marks: Marks = Marks {},
) -> List<Int> {
  nearby = sources(film.size, number, radius, cuts, marks)
  if marks.held.has(number) or nearby.is_empty() { return film[number].sorted() }
  blend(nearby.map(other => film[other]), nearby.map(other => radius + 1 - (other - number).abs()))
}

pub fn steady(
  film: [List<Int>],
  width: Int,
  radius: Int,
  cuts: [Int],
  marks: Marks = Marks {},
) -> List<List<Int>> {
  List.filled_by(
    film.size,
    number => deal(film[number], width, target(film, number, radius, cuts, marks)),
  )
}

// The marked and detected cuts of an 8-bit film whose frames are one pixel each.
pub fn find_cuts(levels: [Int], threshold: Int, marked: [Int], marks: Marks) -> List<Int> {
  numbers = List.filled_by(levels.size, number => number)
  numbers[1..].filter(number => {
    if marked.has(number) { return true }
    if marks.bad.has(number) or marks.joined.has(number) { return false }
    earlier = numbers[..number].last_where(other => not marks.bad.has(other)) else return false
    not marked.any(cut => earlier < cut <= number)
      and 100 * (levels[number] - levels[earlier]).abs() / 256 >= threshold
  })
}

// The first and last of each run of frames that aren't repaired.
pub fn unrepaired(length: Int, radius: Int, cuts: [Int], marks: Marks) -> List<(Int, Int)> {
  var runs = List<(Int, Int)>()
  for number in 0..length {
    if not marks.bad.has(number) or marks.held.has(number) { continue }
    if not sources(length, number, radius, cuts, marks).is_empty() { continue }
    if runs.last()?.1 == number - 1 {
      runs[runs.size - 1].1 = number
    } else {
      runs.push((number, number))
    }
  }

  runs
}
