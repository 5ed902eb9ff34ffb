// Changes the coordinates of one side's profiles Y, so that the part of the equations that everyone
// shares, YᵀY + λI, becomes the identity. Scores are the same in either set of coordinates.
//
// That matrix is the only one that can be badly conditioned, as it is when a million people choose
// the same few items. So it's summed and factorized in 64 bits, once for each half of a sweep.

import parallel
import ./lanes { Lanes, Wide, lane_count, wide_zeros }
import ./matrix { Matrix, add_scaled, identity, product, transposed }
import ./profiles { Profiles, Rank, Width }

// The regularization is so small beside the profiles that rounding would decide the answer.
pub data TooLittleRegularization {}

pub TooLittleRegularization is Shown {
  fn text(self) -> Text { "the regularization is too small for this history" }
}

// If a pivot is a smaller part of its diagonal entry than this, it's near the rounding error of the
// 32-bit profiles' squares.
const smallest_pivot = 1e-10

// The number of parts depends only on the data, so that the sums are the same on any number of
// cores.
const most_parts = 32

// How many rows are widened to 64 bits at a time.
const chunk_size = 64

// The coordinates that profiles are written in. A row times `back` is in the original ones.
//
// A profile that's fitted to whitened ones comes out in their coordinates. It's left in those,
// since one multiplication can both take it back and whiten it in its turn.
pub type Coordinates { back: Matrix }

pub fn Coordinates.rank(self) -> Rank { @back.size }

pub fn Coordinates.original(rank: Rank) -> Coordinates {
  claim result.rank() == rank

  Coordinates { back: identity(rank) }
}

// Whitens profiles that are written in `from`. Returns the coordinates of those that will be fitted
// to them.
pub fn whiten(edit profiles: Profiles, from: Coordinates, regularization: F64) -> Coordinates {
  require from.rank() == profiles.rank

  claim profiles.count == old profiles.count and profiles.rank == old profiles.rank
  claim if succeeds { result.rank() == profiles.rank }

  rank = profiles.rank
  var shared = product(transposed(from.back), product(outer_product_sum(profiles), from.back))
  for i in 0..rank { shared.row(i)[i] += regularization }

  inverse = inverted(cholesky(shared))
  profiles.multiply(product(from.back, transposed(inverse)))
  Coordinates { back: inverse }
}

// Eight rows of sixteen entries.
type Block = [Wide; 8]

const zero_block: Block = [wide_zeros; 8]

// Returns YᵀY. Block `i * width + v` of the sums has vector v of the eight rows from 8 * i. A block
// that a list doesn't have yet counts as zeros.
fn outer_product_sum(profiles: Profiles) -> Matrix {
  claim result.size == profiles.rank

  (count, width) = (profiles.count, profiles.width)
  part_count = min(most_parts, 1 + count / 1024)
  var sums = parallel.fold(
    part_count,
    part_count,
    List<Block>(),
    (edit blocks, part) => {
      (first, end) = (count * part / part_count, count * (part + 1) / part_count)
      add_rows(edit blocks, profiles.vectors[first * width..end * width], width)
    },
    (edit blocks, take later) => add_blocks(edit blocks, later),
  )

  sums.grow_to(2 * width * width, zero_block)
  Matrix.filled_by(profiles.rank, (a, b) => {
    (i, j) = (max(a, b), min(a, b))
    sums[i / 8 * width + j / lane_count][i % 8][j % lane_count]
  })
}

fn add_blocks(edit blocks: List<Block>, later: [Block]) {
  blocks.grow_to(later.size, zero_block)
  for at, block in later {
    for r, row in block { add_scaled(edit blocks[at][r], row, 1) }
  }
}

// Fills in only the blocks that reach the lower triangle.
simd fn add_rows(edit blocks: List<Block>, rows: [Lanes], width: Width) {
  blocks.grow_to(2 * width * width, zero_block)
  var wide = List.filled(width, [wide_zeros; chunk_size])

  // The next chunk is prefetched, a vector for every two rows of products.
  var ahead = 0
  for chunk in rows.chunks(chunk_size * width) {
    ahead += chunk.size
    count = min(chunk_size, chunk.size / width)
    for v in 0..width {
      edit column = wide[v]
      for row in 0..count {
        var vector = copy chunk[row * width + v]
        for k in 0..lane_count { column[row][k] = F64(vector[k]) }
      }
    }

    for i in 0..2 * width {
      for v in 0..=i >> 1 {
        add_products(
          edit blocks[i * width + v],
          wide[i >> 1][..count],
          (i & 1) * 8,
          wide[v][..count],
          row => if v == 0 { rows.prefetch(ahead + (i * chunk_size + row) / 2) },
        )
      }
    }
  }
}

inline fn add_products(
  edit block: Block,
  left: [Wide],
  first: Size,
  right: [Wide],
  meanwhile: fn(Int),
) {
  require left.size == right.size, first <= 8

  var sums = [wide_zeros; 8]
  for row in 0..left.size {
    meanwhile(row)
    var vector = copy right[row]
    for r in 0..8 {
      factor = left[row][first + r]
      for k in 0..lane_count { sums[r][k] = factor.mul_add(vector[k], sums[r][k]) }
    }
  }

  for r in 0..8 {
    for k in 0..lane_count { block[r][k] += sums[r][k] }
  }
}

// Returns the lower triangular L for which L Lᵀ is `matrix`.
fn cholesky(square: Matrix) -> Matrix {
  claim if succeeds { result.size == square.size }

  var lower = Matrix.zeros(square.size)
  for i in 0..square.size {
    for j in 0..=i {
      var rest = square.row(i)[j]
      for p in 0..j { rest -= lower.row(i)[p] * lower.row(j)[p] }

      // This also refuses a NaN or an infinity, which any earlier overflow would have left here.
      if i == j and not (rest > smallest_pivot * square.row(i)[i]) {
        fail TooLittleRegularization {}
      }

      lower.row(i)[j] = if i == j { rest.sqrt() } else { rest / lower.row(j)[j] }
    }
  }

  lower
}

fn inverted(lower: Matrix) -> Matrix {
  claim result.size == lower.size

  var inverse = Matrix.zeros(lower.size)
  for i in 0..lower.size {
    var row = List.filled(lower.size, 0.0)
    row[i] = 1
    for p in 0..i {
      add_scaled(edit row[..p + 1], inverse.row(p)[..p + 1], -lower.row(i)[p])
    }

    for j in 0..=i { inverse.row(i)[j] = row[j] / lower.row(i)[i] }
  }

  inverse
}
