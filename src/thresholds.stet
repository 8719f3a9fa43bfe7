// A threshold says where a boundary falls among one level's pixels, in the order of their sums:
// before all those with some sum, or among them, which makes them a tie. It's stored as twice that
// sum, plus 1 if it's among them, so that thresholds compare as their places do.

pub inline fn before_sum(sum: u32) -> u32 { 2 * sum }
pub inline fn among_sum(sum: u32) -> u32 { 2 * sum + 1 }
pub inline fn sum_at(threshold: u32) -> u32 { threshold / 2 }

expect before_sum(7) < among_sum(7) < before_sum(8)
expect sum_at(before_sum(7)) == 7 and sum_at(among_sum(7)) == 7
