// The two steps of training, with profiles that are kept and solved for in 64 bits. The equations
// are those of whitening.stet, solver.stet and few_links.stet, but each row is solved by itself.

import parallel
import ../history/buckets { are_bounds }
import ./lanes { Wide, lane_count, total, wide_plus_scaled, wide_zeros, widened }
import ./links { Links, Row }
import ./matrix { Matrix, solution }
import ./profiles { Profiles, Rank, Width, negligible, vectors_for }
import ./squares { Squares }
import ./whitening { Coordinates, Whitening }

// If a pivot is a smaller part of its diagonal entry than this, it's near that entry's rounding
// error.
const smallest_pivot = 1e-15

// Products of smaller numbers could be subnormal, which is slow.
const smallest_number = 1e-100

// Each row is padded with zeros to a whole number of vectors.
pub type WideProfiles {
  pub readonly rank: Rank,
  width: Width,
  pub readonly count: Size,
  vectors: List<Wide>,
} where vectors.size == count * width, (width - 1) * lane_count < rank <= width * lane_count

pub fn WideProfiles.zeros(count: Size, rank: Rank) -> WideProfiles {
  claim result.count == count and result.rank == rank

  width = vectors_for(rank)
  WideProfiles { rank, width, count, vectors: List.filled(count * width, wide_zeros) }
}

pub fn WideProfiles.of(narrow: Profiles) -> WideProfiles {
  claim result.count == narrow.count and result.rank == narrow.rank

  vectors = narrow.vectors.map(vector => widened(vector))
  WideProfiles { rank: narrow.rank, width: narrow.width, count: narrow.count, vectors }
}

pub fn WideProfiles.rounded(self) -> Profiles {
  claim result.count == @count and result.rank == @rank

  Profiles.filled_by(@count, @rank, (row, p) => {
    number = @row(row)[p / lane_count][p % lane_count]
    F32(if number.abs() < negligible { 0.0 } else { number })
  })
}

inline fn WideProfiles.row(self, row: Int) -> [Wide] {
  proved require 0 <= row < @count

  @vectors.chunk(row, @width)
}

// Whitens profiles that are written in `from`. Returns the coordinates of those that will be fitted
// to them.
pub fn WideProfiles.whiten(edit self, from: Coordinates, regularization: F64) -> Coordinates {
  require from.rank() == @rank
  claim @count == old @count and @rank == old @rank
  claim if succeeds { result.rank() == @rank }

  width = @width
  var squares = Squares.in_parts(@count, (edit sum, first, end) => {
    add_rows(edit sum, @vectors[first * width..end * width], width)
  })

  whitening = Whitening.of(squares.take_sum(@rank), from, regularization, smallest_pivot)
  var padded = WideProfiles.zeros(@rank, @rank)
  for p in 0..@rank {
    for j, entry in whitening.change.row(p) {
      padded.vectors[p * width + j / lane_count][j % lane_count] = entry
    }
  }

  @vectors.parallel_chunks(1024 * width, (_, edit rows) => multiply_rows(edit rows, padded))
  whitening.coordinates
}

simd fn add_rows(edit sum: Squares, rows: [Wide], width: Width) {
  sum.add(rows.size / width, width, (row, v) => rows[row * width + v], at => rows.prefetch(at))
}

// Replaces each row with its product with a square matrix.
simd fn multiply_rows(edit rows: [Wide], matrix: WideProfiles) {
  require matrix.count == matrix.rank

  var before = List.filled(matrix.width, wide_zeros)
  for at in 0..rows.size / matrix.width {
    edit row = rows.chunk(at, matrix.width)
    before.copy_from(row)
    for v in 0..matrix.width {
      var sum = wide_zeros
      for p in 0..matrix.rank {
        sum = wide_plus_scaled(sum, matrix.row(p)[v], before[p / lane_count][p % lane_count])
      }

      for k in 0..lane_count {
        row[v][k] = if sum[k].abs() < smallest_number { 0.0 } else { sum[k] }
      }
    }
  }
}

// Finds the best profile for each row of `links`, given the other side's whitened ones.
pub fn WideProfiles.fit(edit self, fixed: WideProfiles, links: Links, parts: [Size], boost: F64) {
  require @count == links.count(), @rank == fixed.rank
  proved require links.are_below(fixed.count) and are_bounds(parts, parts.size - 1, links.count())
  claim @count == old @count and @rank == old @rank

  starts = parts.map(row => row * fixed.width)
  parallel.parts(edit @vectors, starts, (part, edit rows) => {
    fit_rows(edit rows, fixed, links, parts[part], parts[part + 1], boost)
  })
}

fn fit_rows(
  edit rows: [Wide],
  fixed: WideProfiles,
  links: Links,
  first: Size,
  end: Size,
  boost: F64,
) {
  require first <= end <= links.count(), rows.size == (end - first) * fixed.width
  proved require links.are_below(fixed.count)

  var squares = Squares.new()
  for at in 0..end - first {
    row = links.row(first + at)
    edit profile = rows.chunk(at, fixed.width)
    for edit vector in profile { vector = wide_zeros }
    if row.to.size > fixed.rank {
      solve_long(edit profile, fixed, row, boost, edit squares)
    } else if row.to.size > 0 {
      solve_short(edit profile, fixed, row, boost)
    }
  }
}

// `profile` starts as zeros, here and below.
simd fn solve_long(
  edit profile: [Wide],
  fixed: WideProfiles,
  row: Row,
  boost: F64,
  edit squares: Squares,
) {
  require profile.size == fixed.width
  proved require row.is_below(fixed.count)

  for link, to in row.to {
    add_row(edit profile, fixed.row(to), 1 + boost * row.strength(link))
  }

  side = List.filled_by(fixed.rank, p => profile[p / lane_count][p % lane_count])
  squares.add(row.to.size, fixed.width, (link, v) => weighted(fixed, row, link, v, boost), _ => {})
  var matrix = squares.take_sum(fixed.rank)
  for p in 0..fixed.rank { matrix.row(p)[p] += 1 }
  for p, number in solution(matrix, side) { profile[p / lane_count][p % lane_count] = number }
}

// Returns vector v of a linked profile, times the root of the link's weight.
inline fn weighted(fixed: WideProfiles, row: Row, link: Size, v: Size, boost: F64) -> Wide {
  proved require link < row.to.size and row.is_below(fixed.count)

  wide_plus_scaled(wide_zeros, fixed.row(row.to[link])[v], (boost * row.strength(link)).sqrt())
}

simd fn solve_short(edit profile: [Wide], fixed: WideProfiles, row: Row, boost: F64) {
  require profile.size == fixed.width, 1 <= row.to.size <= fixed.rank
  proved require row.is_below(fixed.count)

  var matrix = Matrix.zeros(row.to.size)
  for i, to in row.to {
    for j in i..row.to.size {
      matrix.row(i)[j] = boost * dot(fixed.row(to), fixed.row(row.to[j]))
    }

    matrix.row(i)[i] += 1 / F64(row.strength(i))
  }

  side = List.filled_by(row.to.size, link => 1 / F64(row.strength(link)) + boost)
  for link, amount in solution(matrix, side) {
    add_row(edit profile, fixed.row(row.to[link]), amount)
  }
}

inline fn add_row(edit sum: [Wide], row: [Wide], factor: F64) {
  for v in 0..sum.size { sum[v] = wide_plus_scaled(sum[v], row[v], factor) }
}

inline fn dot(a: [Wide], b: [Wide]) -> F64 {
  var products = wide_zeros
  for v in 0..a.size {
    var left = copy a[v], right = copy b[v]
    for k in 0..lane_count { products[k] = left[k].mul_add(right[k], products[k]) }
  }

  total(products)
}
