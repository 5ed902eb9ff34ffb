// Changes the coordinates of one side's profiles Y, so that the part of the equations that everyone
// shares, YᵀY + λI, becomes the identity. Scores are the same in either set of coordinates.
//
// That matrix is the only one that can be badly conditioned, as it is when a million people choose
// the same few items. So it's summed and factorized in 64 bits, once for each half of a sweep.

import parallel
import ./lanes { lane_count }
import ./profiles { Profiles, Rank, vectors_for }

// The regularization is so small beside the profiles that rounding would decide the answer.
pub data TooLittleRegularization {}

pub TooLittleRegularization is Shown {
  fn text(self) -> Text { "the regularization is too small for this history" }
}

// If a pivot is a smaller part of its diagonal entry than this, it's near the rounding error of the
// 32-bit profiles' squares.
const smallest_pivot = 1e-10

// This is fixed, so that the sums are the same on any number of cores.
const part_count = 32

// Whitens the profiles. Returns the matrix that takes a profile that was fitted to them back to the
// original coordinates.
pub fn whiten(edit profiles: Profiles, regularization: F64) -> Profiles {
  rank = profiles.rank
  var shared = outer_product_sum(profiles)
  for i in 0..rank { shared[i][i] += regularization }

  inverse = inverted(cholesky(shared))
  profiles.multiply(Profiles.filled_by(rank, rank, (i, j) => F32(inverse[j][i])))
  Profiles.filled_by(rank, rank, (i, j) => F32(inverse[i][j]))
}

type Matrix = List<List<F64>>

fn zero_matrix(size: Size) -> Matrix { List.filled(size, List.filled(size, 0.0)) }

// Returns the lower triangle of YᵀY.
fn outer_product_sum(profiles: Profiles) -> Matrix {
  parallel.fold(
    part_count,
    part_count,
    zero_matrix(profiles.rank),
    (edit sum, part) => {
      count = profiles.count
      add_rows(edit sum, profiles, count * part / part_count, count * (part + 1) / part_count)
    },
    (edit sum, take later) => {
      for i, row in later {
        for j, x in row { sum[i][j] += x }
      }
    },
  )
}

simd fn add_rows(edit sum: Matrix, profiles: Profiles, first: Int, end: Int) {
  for row in first..end {
    for v, vector in profiles.row(row) {
      for i in v * lane_count..profiles.rank {
        factor = F64(profiles.at(row, i))
        edit out = sum[i][v * lane_count..]
        for k in 0..min(lane_count, out.size) { out[k] += factor * F64(vector[k]) }
      }
    }
  }
}

// Returns the lower triangular L for which L Lᵀ is `matrix`.
fn cholesky(matrix: Matrix) -> Matrix {
  var lower = zero_matrix(matrix.size)
  for i in 0..matrix.size {
    for j in 0..=i {
      var rest = matrix[i][j]
      for p in 0..j { rest -= lower[i][p] * lower[j][p] }

      // This also refuses a NaN or an infinity, which any earlier overflow would have left here.
      if i == j and not (rest > smallest_pivot * matrix[i][i]) { fail TooLittleRegularization {} }
      lower[i][j] = if i == j { rest.sqrt() } else { rest / lower[j][j] }
    }
  }

  lower
}

fn inverted(lower: Matrix) -> Matrix {
  var inverse = zero_matrix(lower.size)
  for i in 0..lower.size {
    for j in 0..=i {
      var rest = if i == j { 1.0 } else { 0.0 }
      for p in j..i { rest -= lower[i][p] * inverse[p][j] }
      inverse[i][j] = rest / lower[i][i]
    }
  }

  inverse
}
