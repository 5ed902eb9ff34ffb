// Corrects a profile that 32-bit floats may have got too far wrong, by one step of iterative
// refinement. What it leaves over in solver.stet's equations is worked out in 64 bits, and the same
// factors then solve for that remainder.

import ./cholesky { Tile, row_start, tile_size, zero_quad }
import ./lanes { Lanes, Wide, lane_count, total, wide_plus_scaled, wide_zeros, widened }
import ./links { Row }
import ./profiles { Profiles }

// A profile is off by about 2⁻²⁴ times this: its length times its largest confidence.
pub fn error_bound(profile: [Lanes], row: Row, boost: F32) -> F64 {
  var strongest = F32(1)
  for strength in row.strengths { strongest = max(strongest, strength) }
  profiles.length(profile) * (1 + boost * strongest)
}

// `profile` was solved for `row`, whose matrix was factorized in this lane of `factors`.
pub fn refine(
  edit profile: [Lanes],
  fixed: Profiles,
  row: Row,
  boost: F32,
  factors: [Tile],
  lane: Size,
) {
  require profile.size == fixed.width, lane < lane_count
  require factors.size >= row_start(fixed.rank.ceil_div(tile_size))
  proved require row.is_below(fixed.count)

  rest = remainder(profile, fixed, row, boost)
  var change = List.filled(fixed.rank.ceil_div(tile_size), zero_quad)
  for p in 0..fixed.rank {
    change[p / tile_size][p % tile_size][lane] = F32(rest[p / lane_count][p % lane_count])
  }

  cholesky.solve_one(factors, lane, edit change)
  for p in 0..fixed.rank {
    profile[p / lane_count][p % lane_count] += change[p / tile_size][p % tile_size][lane]
  }
}

// Returns Σ (1 + weight − weight · z·x) · z − x, which is 0 for the exact profile x.
simd fn remainder(profile: [Lanes], fixed: Profiles, row: Row, boost: F64) -> List<Wide> {
  require profile.size == fixed.width
  proved require row.is_below(fixed.count)
  claim result.size == fixed.width

  wide = profile.map(vector => widened(vector))
  var rest = List.filled(fixed.width, wide_zeros), fetched: Size = 16
  for v in 0..fixed.width {
    for k in 0..lane_count { rest[v][k] = -wide[v][k] }
  }

  for link, to in row.to {
    fixed.prefetch_next(row.to, edit fetched)
    var products = wide_zeros
    for v in 0..fixed.width {
      var linked = widened(fixed.vector(to, v)), own = copy wide[v]
      for k in 0..lane_count { products[k] = linked[k].mul_add(own[k], products[k]) }
    }

    amount = 1 + boost * row.strength(link) * (1 - total(products))
    for v in 0..fixed.width {
      rest[v] = wide_plus_scaled(rest[v], widened(fixed.vector(to, v)), amount)
    }
  }

  rest
}
