// An entry of a table that says which level a pixel gets, packed so that one gather fetches it all.
//
// The low half is a level, and the high half is a step: the value of some 15-bit key at which
// pixels pass from that level to the next. The key is a sum in a plan, and a turn in a tie's guide.

// These are above every key, so no pixel passes them. With several steps, it takes a search.
pub const no_step = 0x8000
pub const several_steps = 0xffff
pub const max_key = no_step - 1

pub inline fn entry_of(level: u32, step: u32) -> u32 { (step << 16) | level }
pub inline fn level_in(entry: u32) -> u32 { entry & 0xffff }
pub inline fn step_in(entry: u32) -> u32 { entry >> 16 }

expect level_in(entry_of(65_535, no_step)) == 65_535
expect step_in(entry_of(7, several_steps)) == several_steps
