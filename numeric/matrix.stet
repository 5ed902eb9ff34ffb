// A square matrix in 64 bits, with a row and a column for each number of a profile.

import parallel
import ./profiles { Rank }

pub type Matrix { pub readonly size: Rank, entries: List<F64> } where entries.size == size * size

pub inline fn Matrix.row(self, i: Size) -> edit [F64] { @entries.chunk(i, @size) }

pub fn Matrix.zeros(size: Rank) -> Matrix {
  claim result.size == size

  Matrix { size, entries: List.filled(size * size, 0.0) }
}

pub inline fn Matrix.filled_by(size: Rank, entry: fn(Size, Size) -> F64) -> Matrix {
  var matrix = Matrix.zeros(size)
  for i in 0..size {
    for j in 0..size { matrix.row(i)[j] = entry(i, j) }
  }

  matrix
}

pub fn Matrix.sum_of_squares(self) -> F64 { @entries.sum(entry => entry * entry) }

pub fn identity(size: Rank) -> Matrix {
  claim result.size == size

  Matrix.filled_by(size, (i, j) => if i == j { 1 } else { 0 })
}

pub fn transposed(matrix: Matrix) -> Matrix {
  claim result.size == matrix.size

  Matrix.filled_by(matrix.size, (i, j) => matrix.row(j)[i])
}

pub fn product(left: Matrix, right: Matrix) -> Matrix {
  require left.size == right.size

  claim result.size == left.size

  size = left.size
  var entries = List.filled(size * size, 0.0)

  // A part has 32 rows, so a matrix of the usual rank stays on one core.
  parallel.each_index(size.ceil_div(32), part => {
    edit rows = entries.chunk_up_to(part, 32 * size)
    for i in 0..min(32, size - 32 * part) {
      for p, factor in left.row(32 * part + i) {
        if factor != 0 { add_scaled(edit rows.chunk(i, size), right.row(p), factor) }
      }
    }
  })

  Matrix { size, entries }
}

pub simd fn add_scaled(edit sum: [F64], row: [F64], factor: F64) {
  require sum.size == row.size

  for j in 0..row.size { sum[j] += factor * row[j] }
}

// Returns the x for which `matrix` times x is `side`. The matrix has to be symmetric and positive
// definite, so it needs no pivoting, and only its upper triangle is read.
pub simd fn solution(take matrix: Matrix, take side: List<F64>) -> List<F64> {
  require side.size == matrix.size
  claim result.size == old side.size

  size = matrix.size
  for i in 0..size {
    matrix.entries.edit_split((i + 1) * size, (edit above, edit below) => {
      own = above[i * size..]
      for j in i + 1..size {
        factor = own[j] / own[i]
        edit row = below.chunk(j - i - 1, size)
        for p in j..size { row[p] -= factor * own[p] }
        side[j] -= factor * side[i]
      }
    })
  }

  for i in reverse 0..size {
    side[i] /= matrix.row(i)[i]
    for j in 0..i { side[j] -= matrix.row(j)[i] * side[i] }
  }

  side
}
