// Changes the coordinates of one side's profiles Y, so that the part of the equations that everyone
// shares, YᵀY + λI, becomes the identity. Scores are the same in either set of coordinates.
//
// That matrix is the only one that can be badly conditioned, as it is when a million people choose
// the same few items. So it's summed and factorized in 64 bits, once for each half of a sweep.

import ./matrix { Matrix, add_scaled, identity, product, transposed }
import ./profiles { Rank }

// The regularization is so small beside the profiles that rounding would decide the answer.
pub data TooLittleRegularization {}

pub TooLittleRegularization is Shown {
  fn text(self) -> Text { "the regularization is too small for this history" }
}

// How a side's profiles are kept. If a pivot is a smaller part of its diagonal entry than
// `smallest_pivot`, it's near the rounding error of their squares, and is refused.
pub table Precision | smallest_pivot: F64 {
  in_32_bits        | 1e-10
  in_64_bits        | 1e-15
}

// The coordinates that profiles are written in. A row times `back` is in the original ones.
//
// A profile that's fitted to whitened ones comes out in their coordinates. It's left in those,
// since one multiplication can both take it back and whiten it in its turn.
pub type Coordinates { back: Matrix }

pub fn Coordinates.rank(self) -> Rank { @back.size }

pub fn Coordinates.original(rank: Rank) -> Coordinates {
  claim result.rank() == rank

  Coordinates { back: identity(rank) }
}

// A row times `change` is whitened, and a profile that's fitted to such rows is in `coordinates`.
pub type Whitening { pub readonly change: Matrix, pub readonly coordinates: Coordinates }
  where change.size == coordinates.back.size

// Works out the whitening of profiles that are written in `from`, and whose YᵀY is `sum`.
pub fn Whitening.of(
  sum: Matrix,
  from: Coordinates,
  regularization: F64,
  precision: Precision,
) -> Whitening {
  require from.rank() == sum.size

  claim if succeeds { result.change.size == sum.size }

  var shared = product(transposed(from.back), product(sum, from.back))
  for i in 0..sum.size { shared.row(i)[i] += regularization }

  inverse = inverted(cholesky(shared, precision))
  Whitening {
    change: product(from.back, transposed(inverse)),
    coordinates: Coordinates { back: inverse },
  }
}

// Returns the lower triangular L for which L Lᵀ is `matrix`.
fn cholesky(square: Matrix, precision: Precision) -> Matrix {
  claim if succeeds { result.size == square.size }

  var lower = Matrix.zeros(square.size)
  for i in 0..square.size {
    for j in 0..=i {
      var rest = square.row(i)[j]
      for p in 0..j { rest -= lower.row(i)[p] * lower.row(j)[p] }

      // This also refuses a NaN or an infinity, which any earlier overflow would have left here.
      if i == j and not (rest > precision.smallest_pivot * square.row(i)[i]) {
        fail TooLittleRegularization {}
      }

      lower.row(i)[j] = if i == j { rest.sqrt() } else { rest / lower.row(j)[j] }
    }
  }

  lower
}

fn inverted(lower: Matrix) -> Matrix {
  claim result.size == lower.size

  var inverse = Matrix.zeros(lower.size)
  for i in 0..lower.size {
    var row = List.filled(lower.size, 0.0)
    row[i] = 1
    for p in 0..i {
      add_scaled(edit row[..p + 1], inverse.row(p)[..p + 1], -lower.row(i)[p])
    }

    for j in 0..=i { inverse.row(i)[j] = row[j] / lower.row(i)[i] }
  }

  inverse
}
