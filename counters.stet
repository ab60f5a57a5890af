// Counts of what a drive has done over its life.

// This panics at 2^63, which would take centuries of real time. It's the one panic that the claims
// on a drive's calls allow.
pub inline fn count_up(edit counter: Int, more: Int) { counter += more }
