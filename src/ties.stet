// Shares out levels among pixels that tie in both level and surroundings.
//
// If they were ranked from the top of the frame, a flat area would break into bands. So each takes
// a rank that's `stride` after the last one's, wrapping around, which visits every rank once and
// spreads the levels evenly.
import ./splitting { Group }

// A tie's guide has at least this many entries for each level that it's divided into, unless it has
// one for every pixel.
const guide_density = 4

// The tie's guide begins at `guide`, and has the level of every rank that's a multiple of
// `1 << shift` after its first.
type Tie { first_rank: u32, count: u32, stride: u32, turn: u32, guide: u32, shift: Shift }
type Shift = u8 where it < 32

// `numbers` has each tie's position, at the first boundary that divides it.
pub type Ties { numbers: List<u16>, ties: List<Tie>, guides: List<u16> }

pub fn Ties.new(groups: [Group], boundaries: [u32]) -> Ties {
  var numbers = List.filled(boundaries.size, u16(0)), ties = List<Tie>(), guides = List<u16>()
  for number, group in groups {
    var end = Int(group.boundary)
    while boundaries[end] < group.first_rank + group.count { end += 1 }
    spacing = group.count / (guide_density * (end - group.boundary))
    shift = max(u64(spacing).bit_width() - 1, 0)
    numbers[group.boundary] = u16(number)
    ties.push(Tie {
      first_rank: group.first_rank,
      count: group.count,
      stride: stride_for(group.count),
      turn: 0,
      guide: u32(guides.size),
      shift: u8(shift),
    })

    var level = Int(group.boundary) - 1
    for turn in 0..Int(group.count) by 1 << shift {
      while boundaries[level + 1] <= group.first_rank + turn { level += 1 }
      guides.push(u16(level))
    }
  }

  Ties { numbers, ties, guides }
}

// Ranks the next pixel of the tie whose first boundary this is, and returns its level.
pub inline fn Ties.next_level(edit self, boundary: Size, boundaries: [u32]) -> u16 {
  edit tie = @ties[@numbers[boundary]]
  turn = Int(tie.turn)
  next = turn + tie.stride
  tie.turn = u32(next - Int(next >= tie.count) * tie.count)

  // The guide is seldom more than one short, and that step needs no branch.
  rank = turn + tie.first_rank
  var level = Int(@guides[tie.guide + (turn >> tie.shift)])
  level += Int(boundaries[level + 1] <= rank)
  while boundaries[level + 1] <= rank { level += 1 }
  u16(level)
}

// Steps of the golden ratio stay the most evenly spread, however many have been taken.
fn stride_for(count: u32) -> u32 {
  require count >= 2

  var stride = u32(Int(count) * 618_033_989 / 1_000_000_000)
  while stride.gcd(count) != 1 { stride += 1 }
  stride
}
