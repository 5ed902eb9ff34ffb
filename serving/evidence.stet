// Tells evidence from noise. A score or a contribution that should be 0 seldom comes out as exactly
// that, and what's left of it depends on the seed.

// The least F32 that isn't below 0.000001. The literal 1e-6 would be rounded down.
pub const least_evidence: F32 = 1.0000001e-6

// Returns the score that's shown, and by which a list is picked.
pub inline fn without_noise(score: F32) -> F32 {
  if score.abs() < least_evidence { 0 } else { score }
}
