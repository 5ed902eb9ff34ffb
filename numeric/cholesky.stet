// Solves sixteen symmetric systems of equations side by side, one in each lane, since each step of
// a small Cholesky factorization waits for the one before, and so one system can't fill a vector.
//
// The matrices are cut into tiles of four by four, which fit in the registers.

import ./lanes { Lanes, Square, lane_count, minus_product, product, zeros }

pub const tile_size = 4

// Four numbers of each lane's vector.
pub type Quad = [Lanes; tile_size]

// Entry (r, c) of a tile is at `4 * r + c`.
pub type Tile = Square

// Returns where a tile has entry (r, r).
pub inline fn on_diagonal(r: Int) -> Int {
  require 0 <= r < tile_size

  tile_size * r + r
}

pub const zero_quad: Quad = [zeros; tile_size]

// The tiles along one side of a matrix, up to those of the highest rank.
pub type TileCount = Int where 0 <= it <= 256

// A lower triangle is kept as a list of tiles, row by row.
pub inline fn row_start(row: TileCount) -> Size { (row * (row + 1)) >> 1 }

// Returns one row of a triangle, whose last tile is on the diagonal.
pub inline fn row_of(triangle: [Tile], row: TileCount) -> edit [Tile] {
  triangle[row_start(row)..row_start(row) + row + 1]
}

// Replaces a lower triangle of `size` rows of tiles with its Cholesky factor, which has reciprocals
// on the diagonal.
pub simd fn factorize(edit triangle: [Tile], size: TileCount) {
  require triangle.size >= row_start(size)

  for j in 0..size {
    top = row_start(j)
    factorize_diagonal(edit row_of(edit triangle, j))
    for i in j + 1..size {
      at = row_start(i)
      triangle.edit_split(at, (edit above, edit below) => {
        factorize_below(edit below[..j + 1], above[top..top + j + 1])
      })
    }
  }
}

// Works out the last tile of a row. Here and below, tiles are moved a vector at a time, since one
// that's copied whole goes through memory.
inline fn factorize_diagonal(edit row: [Tile]) {
  last = row.size - 1
  var rest = [zero_quad; tile_size]
  for r in 0..tile_size {
    for c in 0..=r { rest[r][c] = row[last][4 * r + c] }
  }

  for at in 0..last {
    for p in 0..tile_size {
      var column = zero_quad
      for r in 0..tile_size { column[r] = row[at][4 * r + p] }
      for r in 0..tile_size {
        for c in 0..=r { rest[r][c] = minus_product(rest[r][c], column[r], column[c]) }
      }
    }
  }

  for p in 0..tile_size {
    for k in 0..lane_count { rest[p][p][k] = 1 / rest[p][p][k].sqrt() }
    for r in p + 1..tile_size {
      rest[r][p] = product(rest[r][p], rest[p][p])
      for c in p + 1..=r {
        rest[r][c] = minus_product(rest[r][c], rest[r][p], rest[c][p])
      }
    }
  }

  for r in 0..tile_size {
    for c in 0..=r { row[last][4 * r + c] = rest[r][c] }
  }
}

// Works out the last tile of the start of a row, from the finished row that ends above that tile.
inline fn factorize_below(edit row: [Tile], above: [Tile]) {
  require row.size == above.size

  last = row.size - 1
  var rest = [zero_quad; tile_size]
  for r in 0..tile_size {
    for c in 0..tile_size { rest[r][c] = row[last][4 * r + c] }
  }

  for at in 0..last {
    for p in 0..tile_size {
      var column = zero_quad
      for c in 0..tile_size { column[c] = above[at][4 * c + p] }
      for r in 0..tile_size {
        var factor = copy row[at][4 * r + p]
        for c in 0..tile_size { rest[r][c] = minus_product(rest[r][c], factor, column[c]) }
      }
    }
  }

  for c in 0..tile_size {
    for r in 0..tile_size {
      for p in 0..c {
        rest[r][c] = minus_product(rest[r][c], rest[r][p], above[last][4 * c + p])
      }

      rest[r][c] = product(rest[r][c], above[last][on_diagonal(c)])
      row[last][4 * r + c] = rest[r][c]
    }
  }
}

// Solves each lane's system for that lane of `side`, in place.
pub simd fn solve_each(factors: [Tile], edit side: [Quad]) {
  require side.size <= 256, factors.size >= row_start(side.size)

  substitute(factors, edit side, entry => entry)
}

// Solves one lane's system for every lane of `sides`, in place.
pub simd fn solve_one(factors: [Tile], lane: Size, edit sides: [Quad]) {
  require lane < lane_count, sides.size <= 256, factors.size >= row_start(sides.size)

  substitute(factors, edit sides, entry => [entry[lane]; lane_count])
}

// Solves L Lᵀ x = side, by substituting forward and then backward.
inline fn substitute(factors: [Tile], edit side: [Quad], pick: fn(Lanes) -> Lanes) {
  for j in 0..side.size {
    diagonal = row_of(factors, j)[j]
    var known = zero_quad
    for c in 0..tile_size {
      known[c] = side[j][c]
      for p in 0..c {
        known[c] = minus_product(known[c], pick(diagonal[4 * c + p]), known[p])
      }

      known[c] = product(known[c], pick(diagonal[on_diagonal(c)]))
      side[j][c] = known[c]
    }

    for i in j + 1..side.size {
      tile = row_of(factors, i)[j]
      for r in 0..tile_size {
        var rest = copy side[i][r]
        for c in 0..tile_size { rest = minus_product(rest, pick(tile[4 * r + c]), known[c]) }
        side[i][r] = rest
      }
    }
  }

  for i in reverse 0..side.size {
    row = row_of(factors, i)
    var known = zero_quad
    for r in reverse 0..tile_size {
      known[r] = side[i][r]
      for p in reverse r + 1..tile_size {
        known[r] = minus_product(known[r], pick(row[i][4 * p + r]), known[p])
      }

      known[r] = product(known[r], pick(row[i][on_diagonal(r)]))
      side[i][r] = known[r]
    }

    for j in reverse 0..i {
      for c in 0..tile_size {
        var rest = copy side[j][c]
        for r in reverse 0..tile_size {
          rest = minus_product(rest, pick(row[j][4 * r + c]), known[r])
        }

        side[j][c] = rest
      }
    }
  }
}
