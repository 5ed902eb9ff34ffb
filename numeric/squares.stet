// Adds up Σ y yᵀ over many profiles y, in 64 bits.

import parallel
import ./lanes { Wide, lane_count, wide_zeros }
import ./matrix { Matrix, add_scaled }
import ./profiles { Rank, Width, vectors_for }

// The number of parts depends only on the data, so that the sums are the same on any number of
// cores.
const most_parts = 32

// How many rows are laid side by side at a time.
const chunk_size = 64

// Eight rows of sixteen entries.
type Block = [Wide; 8]

const zero_block: Block = [wide_zeros; 8]

// Block `i * width + v` has vector v of the eight rows from 8 * i. A block that the list doesn't
// have yet counts as zeros, and only those that reach the lower triangle are filled in.
pub type Squares { blocks: List<Block> = [], columns: List<[Wide; chunk_size]> = [] }

pub fn Squares.new() -> Squares { Squares {} }

// Shares `count` rows among the cores. `add` is given each part's first row and its end.
pub inline fn Squares.in_parts(count: Size, add: fn(edit Squares, Size, Size)) -> Squares {
  part_count = min(most_parts, 1 + count / 1024)
  parallel.fold(
    part_count,
    part_count,
    Squares.new(),
    (edit sum, part) => add(edit sum, count * part / part_count, count * (part + 1) / part_count),
    (edit sum, take later) => add_blocks(edit sum.blocks, later.blocks),
  )
}

// Adds `count` rows, where `vector(row, v)` is vector v of one. `prefetch` is called for every two
// rows of products, with the place of a vector in the next chunk, counted from the first row's.
pub inline fn Squares.add(
  edit self,
  count: Size,
  width: Width,
  vector: fn(Size, Size) -> Wide,
  prefetch: fn(Int),
) {
  @blocks.grow_to(2 * width * width, zero_block)
  @columns.grow_to(width, [wide_zeros; chunk_size])
  edit blocks = @blocks[..2 * width * width]
  edit columns = @columns[..width]
  for first in 0..count by chunk_size {
    size = min(chunk_size, count - first)
    for v in 0..width {
      edit column = columns[v]
      for row in 0..size { column[row] = vector(first + row, v) }
    }

    ahead = (first + size) * width
    for i in 0..2 * width {
      for v in 0..=i >> 1 {
        add_products(
          edit blocks[i * width + v],
          columns[i >> 1][..size],
          (i & 1) * 8,
          columns[v][..size],
          row => if v == 0 { prefetch(ahead + (i * chunk_size + row) / 2) },
        )
      }
    }
  }
}

// Returns the sum so far, and starts again from zero.
pub fn Squares.take_sum(edit self, rank: Rank) -> Matrix {
  claim result.size == rank

  width = vectors_for(rank)
  @blocks.grow_to(2 * width * width, zero_block)
  sum = Matrix.filled_by(rank, (a, b) => {
    (i, j) = (max(a, b), min(a, b))
    @blocks[i / 8 * width + j / lane_count][i % 8][j % lane_count]
  })

  @blocks.clear()
  sum
}

fn add_blocks(edit blocks: List<Block>, later: [Block]) {
  blocks.grow_to(later.size, zero_block)
  for at, block in later {
    for r, row in block { add_scaled(edit blocks[at][r], row, 1) }
  }
}

inline fn add_products(
  edit block: Block,
  left: [Wide],
  first: Size,
  right: [Wide],
  meanwhile: fn(Int),
) {
  require left.size == right.size, first <= 8

  var sums = [wide_zeros; 8]
  for row in 0..left.size {
    meanwhile(row)
    var vector = copy right[row]
    for r in 0..8 {
      factor = left[row][first + r]
      for k in 0..lane_count { sums[r][k] = factor.mul_add(vector[k], sums[r][k]) }
    }
  }

  for r in 0..8 {
    for k in 0..lane_count { block[r][k] += sums[r][k] }
  }
}
