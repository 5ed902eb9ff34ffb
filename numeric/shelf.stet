// Items' profiles, laid out to be scored 64 at a time.
//
// A score can't be more than the product of the two profiles' lengths. So with the longest profiles
// first, a search can stop as soon as the rest are too short to matter, and its answer is exact.

import parallel
import ./lanes { Lanes, lane_count, plus_scaled, transposed, zeros }
import ./profiles { Profiles, Width }

pub const block_size = 64

// A number for each of a block's places, such as its item's score. Each vector has a quarter.
pub type BlockNumbers = [Lanes; 4]

pub const block_zeros: BlockNumbers = [zeros; 4]

pub data Block {
  // The row of the item in each place, and a bit for each place that has one.
  rows: [u32; block_size],
  filled: u64,

  // The length of the longest profile in this block or a later one.
  longest: F64,
}

// `numbers[block * width * 16 + p]` has number p of each of that block's profiles.
pub type Shelf {
  pub readonly width: Width,
  pub readonly rows: List<u32>,
  pub readonly blocks: List<Block>,
  numbers: List<BlockNumbers>,
} where numbers.size == blocks.size * width * lane_count
  claim are_blocks_of(@blocks, @rows)

spec fn are_blocks_of(blocks: [Block], rows: [u32]) -> Bool {
  blocks.size == rows.size.ceil_div(block_size)
    and every at, block in blocks { block.is_part_of(rows, at) }
}

// The block has the rows from place `at * block_size`.
pub spec fn Block.is_part_of(self, rows: [u32], at: Int) -> Bool {
  at >= 0 and every k in 0..block_size {
    has_bit(@filled, k) == (at * block_size + k < rows.size)
      and if at * block_size + k < rows.size {
        @rows[k] == rows[at * block_size + k]
      } else {
        rows.has(@rows[k])
      }
  }
}

// Shelves these rows of `items`, in the order given. `lengths` has each row's length.
pub fn Shelf.of(items: Profiles, lengths: [F64], take rows: List<u32>) -> Shelf {
  require lengths.size == items.count
  proved require every row in rows { row < items.count }
  claim result.rows == rows and result.width == items.width

  var blocks = List.filled_by(rows.size.ceil_div(block_size), at => Block.of(rows, at, lengths))
  for at in reverse 1..blocks.size {
    invariant are_blocks_of(blocks, rows)

    blocks[at - 1].longest = max(blocks[at - 1].longest, blocks[at].longest)
  }

  stride = items.width * lane_count
  var numbers = List.filled(blocks.size * stride, block_zeros)
  parallel.each_index(blocks.size.ceil_div(64), part => {
    edit own = numbers.chunk_up_to(part, 64 * stride)
    for at, block in blocks.chunk_up_to(part, 64) {
      lay_out(items, block.rows, edit own.chunk(at, stride))
    }
  })

  Shelf { width: items.width, rows, blocks, numbers }
}

fn Block.of(rows: [u32], at: Size, lengths: [F64]) -> Block {
  require at * block_size < rows.size
  proved require every row in rows { row < lengths.size }
  claim result.is_part_of(rows, at)

  members = rows[at * block_size..].first_items(block_size)
  var block = Block { rows: [members[0]; block_size], filled: low_bits(members.size), longest: 0 }
  block.rows[..members.size].copy_from(members)
  for row in members { block.longest = max(block.longest, lengths[row]) }
  block
}

inline fn low_bits(count: Size) -> u64 {
  require 1 <= count <= 64

  claim every k in 0..64 { has_bit(result, k) == (k < count) }

  u64.max_value() >> (64 - count)
}

simd fn lay_out(items: Profiles, rows: [u32; block_size], edit numbers: [BlockNumbers]) {
  require numbers.size == items.width * lane_count
  proved require every row in rows { row < items.count }

  for quarter in 0..4 {
    for v in 0..items.width {
      vectors = transposed(lane => items.vector(rows[quarter * lane_count + lane], v))
      edit part = numbers.chunk(v, lane_count)
      for p in 0..lane_count { part[p][quarter] = vectors[p] }
    }
  }
}

// Whether an item in this block or a later one could score `bar` or more, for a profile of this
// length. The margins are well above what rounding and underflow can add to a score.
pub inline fn Block.may_reach(self, profile_length: F64, bar: F32) -> Bool {
  claim result or bar > -F32.infinity()

  not (@longest * profile_length * 1.001 + 1e-40 < F64(bar))
}

// Scores one block for the n profiles that are in `rows` of a table. A row's scores go to
// `scores[row * stride]`.
pub inline fn Shelf.score<n>(
  self,
  block: Size,
  table: [Lanes],
  rows: [Size; n],
  edit scores: [BlockNumbers],
  stride: Size,
) {
  require block < @blocks.size
  proved require every row in rows {
    (row + 1) * @width <= table.size and row * stride < scores.size
  }

  var sums = [block_zeros; n]
  for v in 0..@width {
    part = @numbers.chunk(block * @width + v, lane_count)
    var factors = [zeros; n]
    for r in 0..n { factors[r] = table[rows[r] * @width + v] }
    for p, numbers in part {
      var vectors = block_zeros
      for c in 0..4 { vectors[c] = numbers[c] }
      for r in 0..n {
        factor = factors[r][p]
        for c in 0..4 { sums[r][c] = plus_scaled(sums[r][c], vectors[c], factor) }
      }
    }
  }

  for r in 0..n {
    edit own = scores[rows[r] * stride]
    for c in 0..4 { own[c] = sums[r][c] }
  }
}
