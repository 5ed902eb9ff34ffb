// Tells evidence from noise. A score or a contribution that should be 0 seldom comes out as exactly
// that, and what's left of it depends on the seed.

// The least F32 that isn't below 0.000001. The literal 1e-6 would be rounded down.
pub const least_evidence: F32 = 1.0000001e-6

pub inline fn is_noise(score: F32) -> Bool { score.abs() < least_evidence }

// It's 0, or else it's evidence.
pub spec fn is_clean(score: F32) -> Bool {
  score == 0 or score >= least_evidence or score <= -least_evidence
}

// Returns the score that's shown, and by which a list is picked.
pub inline fn without_noise(score: F32) -> F32 {
  if is_noise(score) { 0 } else { score }
}

// Orders items as a list does, by one number. So thousands of items that tie at 0 can be ruled out
// by a comparison, like any others. Noise is replaced by a number that falls with the row, and is
// still noise for the last row that a u32 has. Far rows may be rounded to the same one.
pub inline fn standing(score: F32, row: u32) -> F32 {
  if is_noise(score) { F32(row) * -1e-16 } else { score }
}
