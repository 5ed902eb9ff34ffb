// A table with a short list of numbers for each user or each item.

import ./lanes { Lanes, Wide, lane_count, wide_plus_scaled, wide_zeros, widened, zeros }
import ./matrix { Matrix }

// How many numbers a profile has. A solver holds 32 * rank² bytes, which is 32 MB at the limit.
pub type Rank = Int where 1 <= it <= 1024

// How many vectors a profile takes.
pub type Width = Int where 1 <= it <= 64

// Each row is padded with zeros to a whole number of vectors.
pub type Profiles {
  pub readonly rank: Rank,
  pub readonly width: Width,
  pub readonly count: Size,
  pub readonly vectors: List<Lanes>,
} where vectors.size == count * width, (width - 1) * lane_count < rank <= width * lane_count

pub fn vectors_for(rank: Rank) -> Width { rank.ceil_div(lane_count) }

pub fn Profiles.zeros(count: Size, rank: Rank) -> Profiles {
  claim result.count == count and result.rank == rank

  width = vectors_for(rank)
  Profiles { rank, width, count, vectors: List.filled(count * width, zeros) }
}

pub inline fn Profiles.filled_by(count: Size, rank: Rank, number: fn(Int, Int) -> F32) -> Profiles {
  claim result.count == count and result.rank == rank

  var profiles = Profiles.zeros(count, rank)
  for row in 0..count {
    edit vectors = profiles.row(row)
    for p in 0..rank { vectors[p / lane_count][p % lane_count] = number(row, p) }
  }

  profiles
}

pub inline fn Profiles.row(self, row: Int) -> edit [Lanes] {
  @vectors[row * @width..row * @width + @width]
}

pub inline fn Profiles.vector(self, row: u32, v: Size) -> read Lanes {
  proved require row < @count and v < @width

  vector_in(@vectors, @count, @width, row, v)
}

// Returns vector v of a row, in a table of `_count` rows.
pub inline fn vector_in(
  table: [Lanes],
  _count: Size,
  width: Width,
  row: u32,
  v: Size,
) -> read Lanes {
  proved require table.size == _count * width and row < _count and v < width

  table[row * width + v]
}

// Starts loading the next of these rows into the cache, if any is left. The processor finds the
// rest of a long one by itself.
pub inline fn Profiles.prefetch_next(self, rows: [u32], edit done: Size) {
  row = rows.get(done) else return
  @vectors.prefetch(row * @width)
  @vectors.prefetch(row * @width + 1)
  done += 1
}

pub inline fn Profiles.at(self, row: Int, p: Size) -> F32 {
  @row(row)[p / lane_count][p % lane_count]
}

pub fn Profiles.are_equal(self, row: u32, other: u32) -> Bool {
  require row < @count, other < @count

  @row(row) == @row(other)
}

pub fn Profiles.numbers(self, row: Int) -> List<F32> {
  require 0 <= row < @count

  List.filled_by(@rank, p => @at(row, p))
}

pub inline fn Profiles.all_rows(self) -> edit [Lanes] { @vectors[..] }

pub simd fn length(profile: [Lanes]) -> F64 {
  var squares = [0.0; lane_count]
  for vector in profile {
    for k in 0..lane_count {
      squares[k] = F64(vector[k]).mul_add(F64(vector[k]), squares[k])
    }
  }

  squares.sum().sqrt()
}

// Replaces each row with its product with a square matrix. Its terms can be far larger than their
// sum, so they're worked out in 64 bits. A negligible number becomes 0.
pub fn Profiles.multiply(edit self, matrix: Matrix) {
  require matrix.size == @rank

  width = @width
  var columns = List.filled(width * width, [wide_zeros; lane_count])
  for p in 0..@rank {
    for j, entry in matrix.row(p) {
      columns[j / lane_count * width + p / lane_count][p % lane_count][j % lane_count] = entry
    }
  }

  @vectors.parallel_chunks(2048 * width, (_, edit rows) => multiply_rows(edit rows, columns, width))
}

// `columns[v * width + u]` has vector v of the matrix's sixteen rows from 16 * u. Four rows are
// multiplied at a time, so each of those vectors that's loaded is used four times.
simd fn multiply_rows(edit rows: [Lanes], columns: [[Wide; lane_count]], width: Width) {
  require columns.size == width * width

  var before = List.filled(width, [wide_zeros; 4])
  for start in 0..rows.size by 4 * width {
    for at in 0..4 * width { rows.prefetch(start + 16 * width + at) }
    edit group = rows[start..].first_items(4 * width)
    count = group.size / width
    for r in 0..count {
      for v in 0..width { before[v][r] = widened(group[r * width + v]) }
    }

    for v in 0..width {
      var sums = [wide_zeros; 4]
      for u, square in columns.chunk(v, width) {
        numbers = before[u]
        for p in 0..lane_count {
          var vector = copy square[p]
          for r in 0..4 { sums[r] = wide_plus_scaled(sums[r], vector, numbers[r][p]) }
        }
      }

      for r in 0..4 {
        if r < count { group[r * width + v] = stored(sums[r]) }
      }
    }
  }
}

// Two numbers below this could have a subnormal product, and on some processors those take a
// hundred times as long. Whitened profiles are shorter than 1, so such a number adds nothing that
// matters.
pub const negligible = 1e-18

inline fn stored(vector: Wide) -> Lanes {
  var out = zeros
  for k in 0..lane_count {
    out[k] = F32(if vector[k].abs() < negligible { 0.0 } else { vector[k] })
  }

  out
}
