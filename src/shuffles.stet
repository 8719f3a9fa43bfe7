// Gives out each number below a count once, in an order that looks random, without listing them.
//
// The numbers are dealt around into hands of 16, like cards, so each hand is spread evenly over all
// of them. The hands are played one after another in a scrambled order, and each is shuffled. So
// there's no period that could line up with a frame's rows. And any short run is about half low and
// half high, where one shuffle of all the numbers would leave a patch now and then.
import cpu/simd512

const hand_size = 16
type Card = u8 where it < hand_size
type CardCount = u8 where it <= hand_size
type HandNumber = u32 where it < 1 << 28

// Shuffling each hand would be slow, so it picks one of these orders.
const orders = List.filled_by(256, make_order).join([])

fn make_order(pick: Size) -> List<Card> {
  List.filled_by(hand_size, card => Card(card)).sorted_by(card => mix(u32(pick * hand_size + card)))
}

// Of n hands, each has the number `lowest + card * n` for each card. `flip` inverts some bits of
// every card. That makes them all equally likely in each place, though the orders are few.
type Hand { lowest: HandNumber = 0, pick: u8 = 0, flip: Card = 0, played: CardCount }

// `step` counts the tries at choosing a hand.
pub type Shuffle { count: u32, seed: u32, step: u32 = 0, hand: Hand }

// Each count and key has an order of its own.
pub fn Shuffle.new(count: u32, key: u32) -> Shuffle {
  Shuffle { count, seed: mix(mix(count) ^ key), hand: Hand { played: hand_size } }
}

pub inline fn Shuffle.next(edit self) -> u32 {
  loop {
    if @hand.played == hand_size { @take_hand() }
    number = @number_at(@hand.played)
    @hand.played += 1

    // The few numbers that only fill up the hands are passed over.
    if number < @count { return number }
  }
}

// Does as `next` would for each of the numbers, a whole hand at a time where it can.
pub simd fn Shuffle.fill(edit self, edit numbers: [u32]) {
  simd512.enable()
  var at = 0
  while at < numbers.size {
    if @hand.played == hand_size { @take_hand() }
    if @has_whole_hand() and at + hand_size <= numbers.size {
      var row = [u32(0); hand_size]
      for k in 0..hand_size { row[k] = @number_at(k) }
      for k in 0..hand_size { numbers[at + k] = row[k] }
      @hand.played = hand_size
      at += hand_size
    } else {
      numbers[at] = @next()
      at += 1
    }
  }
}

inline fn Shuffle.hand_count(self) -> u32 { u32((Int(@count) + hand_size - 1) / hand_size) }
inline fn Shuffle.number_of(self, card: Card) -> u32 { @hand.lowest + u32(card) * @hand_count() }

inline fn Shuffle.number_at(self, place: Size) -> u32 {
  @number_of(orders[Int(@hand.pick) * hand_size + place] ^ @hand.flip)
}

inline fn Shuffle.has_whole_hand(self) -> Bool {
  @hand.played == 0 and @number_of(hand_size - 1) < @count
}

inline fn Shuffle.take_hand(edit self) {
  var lowest = @hand_count()
  while lowest >= @hand_count() {
    lowest = scramble(@step, u64(@hand_count() - 1).bit_width(), @seed)
    @step += 1
  }

  hash = mix(@step ^ @seed)
  @hand = Hand { lowest, pick: u8.wrap(hash), flip: u8(hash >> 28), played: 0 }
}

// Reorders the numbers that have this many bits. Each step could be undone, so no two meet.
inline fn scramble(number: u32, bits: Size, seed: u32) -> u32 {
  var x = number
  mask = u32((1 << bits) - 1)
  for round in 0..3 {
    x = ((x +% (seed >> (8 * round))) *% 0x9e37_79b5) & mask
    x ^= x >> (bits / 2 + 1)
  }

  x
}

// A hash in which each bit of the number affects every bit.
inline fn mix(number: u32) -> u32 {
  var x = (number ^ (number >> 16)) *% 0x7feb_352d
  x = (x ^ (x >> 15)) *% 0x846c_a68b
  x ^ (x >> 16)
}
