// Estimates whether rounding could have decided a model that was trained in 32 bits.
//
// Where profiles are nearly alike, as when items are chosen in whole sets, they hardly differ along
// some directions. Whitening stretches those directions, and the rounding errors with them, and
// later sweeps can grow a whole taste from what was only an error.
//
// The functions are in the order of the estimate: from a row's equations to its profile's error,
// from a side's errors to the risk of one step, and from the riskiest step to the verdict. It isn't
// a bound. Its figures were found by experiment, with the runs that tests/whole_sets.stet draws.

import ./cholesky { Tile, on_diagonal, row_of, row_start, tile_size }
import ./lanes { Lanes, lane_count, plus, zeros }
import ./links { Links }
import ./profiles { Profiles, Rank }
import ./settings { Sweeps }
import ./whitening { Whitening }

// Returns the strain of each lane's matrix I + Σ weight · z zᵀ (see solver.stet), which is the mean
// of the sum's diagonal. That sum's rounding errors go straight into the profile.
pub simd fn strains(triangle: [Tile], rank: Rank) -> Lanes {
  require triangle.size >= row_start(rank.ceil_div(tile_size))

  var sum = zeros
  for p in 0..rank {
    sum = plus(sum, row_of(triangle, p / tile_size)[p / tile_size][on_diagonal(p % tile_size)])
  }

  for k in 0..lane_count { sum[k] = sum[k] / F32(rank) - 1 }
  sum
}

// Estimates a solved profile's squared error, where rounding one of length 1 makes an error of 1.
pub inline fn squared_error(profile: [Lanes], strain: F64) -> F64 {
  length = profiles.length(profile)
  length * length * (1 + 4 * strain * strain)
}

// Estimates how many times larger the errors in a side's whitened profiles are than their own
// rounding would make them. An error points any way, so it's stretched by the mean over all
// directions, and then the squares of all the whitened numbers add up to about the rank.
pub fn of_step(squared_error_sum: F64, whitening: Whitening) -> F64 {
  (squared_error_sum * whitening.change.sum_of_squares()).sqrt() / F64(whitening.change.size)
}

// Whether 32 bits are trusted for a run that had this `largest` risk, and ended with these items.
pub fn is_acceptable(largest: F64, sweeps: Sweeps, items: Profiles, by_item: Links) -> Bool {
  require items.count == by_item.count()

  largest <= limit(sweeps) and not has_whole_sets(items, by_item)
}

// Errors build up over the sweeps until the profiles settle, so a long run is allowed less. The
// large shop's risk is 1.7 with the defaults, and at most 3.9 with the package's own candidates.
fn limit(sweeps: Sweeps) -> F64 { 4.5 / (F64(sweeps.clamp(10, 40)) / 10).sqrt() }

// Whether a quarter of the links are those of an item that has an earlier twin, with the same
// choosers and so the same profile. Sums of such profiles round the same way in every term and
// every sweep, so their errors build up faster than `of_step` expects.
fn has_whole_sets(items: Profiles, by_item: Links) -> Bool {
  require items.count == by_item.count()

  var seen = Set<(u32, u32)>(), all = 0.0, of_twins = 0.0
  for item in 0..items.count {
    // Two numbers are enough to tell profiles apart. Those that shrank to nothing aren't twins.
    (numbers, size) = (items.row(item)[0], F64(by_item.size_of(item)))
    if numbers[0] != 0 and not seen.add((numbers[0].bits(), numbers[1].bits())) { of_twins += size }
    all += size
  }

  of_twins > all / 4
}
