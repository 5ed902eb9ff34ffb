// A table like that of profiles.stet, in 64 bits.

import ./lanes { Wide, lane_count, wide_plus_scaled, wide_zeros, widened }
import ./matrix { Matrix }
import ./profiles { Profiles, Rank, Width, negligible, vectors_for }

// Products of smaller numbers could be subnormal, which is slow.
const smallest_number = 1e-100

// Each row is padded with zeros to a whole number of vectors.
pub type WideProfiles {
  pub readonly rank: Rank,
  pub readonly width: Width,
  pub readonly count: Size,
  pub readonly vectors: List<Wide>,
} where vectors.size == count * width, (width - 1) * lane_count < rank <= width * lane_count

pub fn WideProfiles.zeros(count: Size, rank: Rank) -> WideProfiles {
  claim result.count == count and result.rank == rank

  width = vectors_for(rank)
  WideProfiles { rank, width, count, vectors: List.filled(count * width, wide_zeros) }
}

pub fn WideProfiles.of(narrow: Profiles) -> WideProfiles {
  claim result.count == narrow.count and result.rank == narrow.rank

  vectors = narrow.vectors.map(vector => widened(vector))
  WideProfiles { rank: narrow.rank, width: narrow.width, count: narrow.count, vectors }
}

pub fn WideProfiles.rounded(self) -> Profiles {
  claim result.count == @count and result.rank == @rank

  Profiles.filled_by(@count, @rank, (row, p) => {
    number = @row(row)[p / lane_count][p % lane_count]
    F32(if number.abs() < negligible { 0.0 } else { number })
  })
}

pub inline fn WideProfiles.row(self, row: Int) -> [Wide] {
  proved require 0 <= row < @count

  @vectors.chunk(row, @width)
}

pub inline fn WideProfiles.all_rows(self) -> edit [Wide] { @vectors[..] }

// Replaces each row with its product with a square matrix.
pub fn WideProfiles.multiply(edit self, matrix: Matrix) {
  require matrix.size == @rank

  width = @width
  var padded = WideProfiles.zeros(@rank, @rank)
  for p in 0..@rank {
    for j, entry in matrix.row(p) {
      padded.vectors[p * width + j / lane_count][j % lane_count] = entry
    }
  }

  @vectors.parallel_chunks(1024 * width, (_, edit rows) => multiply_rows(edit rows, padded))
}

simd fn multiply_rows(edit rows: [Wide], matrix: WideProfiles) {
  require matrix.count == matrix.rank

  var before = List.filled(matrix.width, wide_zeros)
  for at in 0..rows.size / matrix.width {
    edit row = rows.chunk(at, matrix.width)
    before.copy_from(row)
    for v in 0..matrix.width {
      var sum = wide_zeros
      for p in 0..matrix.rank {
        sum = wide_plus_scaled(sum, matrix.row(p)[v], before[p / lane_count][p % lane_count])
      }

      for k in 0..lane_count {
        row[v][k] = if sum[k].abs() < smallest_number { 0.0 } else { sum[k] }
      }
    }
  }
}
