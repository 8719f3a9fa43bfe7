import random
import ./model

type Bits = Int where 1 <= it <= 32

// Takes numbers one by one and in runs of any length, by turns.
fn draw(count: Int, key: u32, wanted: Int, edit rng: random.Rng) -> List<Int> {
  var shuffle = Shuffle.new(u32(count), key), numbers = List<u32>()
  while numbers.size < wanted {
    var run = List.filled(min(rng.below(100), wanted - numbers.size), u32(0))
    shuffle.fill(edit run)
    numbers.extend(run)
    if numbers.size < wanted { numbers.push(shuffle.next()) }
  }

  numbers.map(number => Int(number))
}

test "each number is given out once" {
  var rng = random.new(1)
  for count in List.filled_by(300, i => i + 1) + [4095, 4096, 4097, 65_537] {
    numbers = draw(count, u32(rng.below(1 << 32)), count, edit rng)
    expect numbers.sorted() == List.filled_by(count, number => number)
  }
}

test "a shuffle of any size matches the model" (seed: Int, key: u32, bits: Bits) {
  var rng = random.new(seed)
  for count in [(1 << bits) - 1, (1 << bits) - 1 - rng.below(1 << (bits - 1))] {
    wanted = min(count, 300)
    expect draw(count, key, wanted, edit rng) == model.shuffled(count, key, wanted)
  }
}

test "each hand has a number from every sixteenth" (key: u32, hand_count: u8) {
  var shuffle = Shuffle.new(16 * u32(hand_count), key)
  for _ in 0..hand_count {
    var hand = [u32(0); 16]
    shuffle.fill(edit hand)
    expect hand.map(number => Int(number / hand_count)).sorted() == List.filled_by(16, i => i)
  }
}
