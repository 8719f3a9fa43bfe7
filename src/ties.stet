// Shares out levels among pixels that tie in both level and surroundings.
//
// If they were ranked from the top of the frame, a flat area would break into bands. So each takes
// the next rank of a shuffle, which looks like grain. Each tie has its own, or those that lie side
// by side, as on a smooth ramp, would line up in streaks.
import masks
import cpu/simd
import cpu/simd512
import ./lookups { entry_of, level_in, no_step, several_steps, step_in }
import ./picks
import ./shuffles { Shuffle }
import ./spans { Levels }
import ./splitting { Group }

// A tie's turns are looked up in its guide, which has an entry for each run of `1 << shift`. That
// has the run's first level, and its step says where in the run the next level starts.
type Shift = u8 where it <= 15

// A guide has at least this many entries for each of the tie's boundaries, or one for each turn.
const guide_density = 4

// The mask of a row of 16 pixels that are all picked.
const whole_row = 0xffff

// A turn is a rank, counted from `first_rank`. `guide` is the position of the tie's first entry.
type Tie { first_rank: u32, turns: Shuffle, guide: u32, shift: Shift }

// `numbers` has each tie's position, at the first boundary that divides it.
pub type Ties { boundaries: List<u32>, numbers: List<u16>, ties: List<Tie>, guides: List<u32> }

pub fn Ties.new(groups: [Group], take boundaries: List<u32>) -> Ties {
  var numbers = List.filled(boundaries.size, u16(0)), ties = List<Tie>(), guides = List<u32>()
  ties.reserve(groups.size)
  for number, group in groups {
    var end = Int(group.boundary)
    while boundaries[end] < group.first_rank + group.count { end += 1 }
    spacing = group.count / (guide_density * (end - group.boundary))
    shift = u8((u64(spacing).bit_width() - 1).clamp(0, 15))
    numbers[group.boundary] = u16(number)
    ties.push(Tie {
      first_rank: group.first_rank,
      turns: Shuffle.new(group.count, group.first_rank),
      guide: u32(guides.size),
      shift,
    })

    add_guide(group, shift, boundaries, edit guides)
  }

  Ties { boundaries, numbers, ties, guides }
}

fn add_guide(group: Group, shift: Shift, boundaries: [u32], edit guides: List<u32>) {
  end = Int(group.first_rank) + group.count
  var level = Int(group.boundary) - 1
  for rank in Int(group.first_rank)..end by 1 << shift {
    while boundaries[level + 1] <= rank { level += 1 }
    run_end = min(rank + (1 << shift), end)
    step = if boundaries[level + 1] >= run_end {
      no_step
    } else if boundaries[level + 2] >= run_end {
      boundaries[level + 1] - rank
    } else {
      several_steps
    }

    guides.push(entry_of(u32(level), u32(step)))
  }
}

// Ranks the next pixel of the tie whose first boundary this is, and returns its level.
pub inline fn Ties.next_level(edit self, boundary: Size) -> u16 {
  edit tie = @ties[@numbers[boundary]]
  turn = Int(tie.turns.next())
  entry = @guides[tie.guide + (turn >> tie.shift)]
  if step_in(entry) == several_steps {
    return search(@boundaries, level_in(entry), tie.first_rank + turn)
  }

  u16(level_in(entry) + Int(turn & ((1 << tie.shift) - 1) >= step_in(entry)))
}

fn search(boundaries: [u32], lowest: Size, rank: Size) -> u16 {
  var level = lowest
  while boundaries[level + 1] <= rank { level += 1 }
  u16(level)
}

// Does as `next_level` would for each picked pixel in turn, 16 at a time.
pub simd fn Ties.deal_picked(edit self, boundary: Size, picked: [u64], edit dealt: Levels) {
  require picked.size <= spans.max_blocks
  claim every x, level in dealt { level == (old dealt)[x] or picks.is_picked(picked, x) }

  simd512.enable()
  simd.enable_gathers()
  edit tie = @ties[@numbers[boundary]]
  var drawn = [u32(0); spans.max_size], at = 0
  tie.turns.fill(edit drawn[..picked.sum(mask => mask.count_ones())])
  (guide, shift) = (@guides[tie.guide..], Int(tie.shift))
  in_run = (u32(1) << shift) - 1
  for row in 0..4 * picked.size {
    mask = u32((picked[row / 4] >> (row % 4 * 16)) & whole_row)

    if mask == 0 { continue }

    var earlier = [u32(0); 16], turns = [u32(0); 16], runs = [u32(0); 16]
    var entries = [u32(0); 16], levels = [u32(0); 16], kept = [u32(0); 16]
    next = drawn[at..at + 16]
    if mask == whole_row {
      for k in 0..16 { turns[k] = next[k] }
    } else {
      for k in 0..16 { earlier[k] = u32((mask & ((u32(1) << k) - 1)).count_ones()) }
      for k in 0..16 { turns[k] = next[Int(earlier[k])] }
    }

    for k in 0..16 { runs[k] = turns[k] >> shift }
    for k in 0..16 { entries[k] = guide[Int(runs[k])] }
    for k in 0..16 {
      levels[k] = level_in(entries[k]) + u32(turns[k] & in_run >= step_in(entries[k]))
    }

    for k in 0..16 { kept[k] = dealt[16 * row + k] }
    for k in 0..16 {
      kept[k] = if (mask >> k) & 1 == 1 { levels[k] } else { kept[k] }
    }

    for k in 0..16 { dealt[16 * row + k] = u16(kept[k]) }

    var crowded = u64(masks.bitmask_x16(k => step_in(entries[k]) == several_steps)) & u64(mask)
    while crowded != 0 {
      invariant crowded & u64(mask) == crowded

      k = masks.first_set_bit(crowded)
      turn = next[(mask & ((u32(1) << k) - 1)).count_ones()]
      dealt[16 * row + k] = search(@boundaries, dealt[16 * row + k], Int(tie.first_rank) + turn)
      crowded = masks.clear_first_set_bit(crowded)
    }

    at += mask.count_ones()
  }
}
