// The order of suggestions by their scores, and of reasons by their contributions.

// The larger amount wins, and a tie goes to the earlier row, which is the better seller. It has no
// branch, so a loop over the lanes can compare them all at once.
pub inline fn beats(amount: F32, row: u32, other_amount: F32, other_row: u32) -> Bool {
  (amount > other_amount) | ((amount == other_amount) & (row < other_row))
}
