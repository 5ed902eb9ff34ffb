// Finds the profiles that best fit people's choices, while the other side is held fixed.
//
// The fixed profiles z must have been whitened (see whitening.stet). A row's profile x is then the
// solution of
//
//     (I + Σ weight · z zᵀ) x = Σ (1 + weight) · z
//
// where the sums are over its links, and a weight is the boost times the link's strength. The
// matrix's eigenvalues are between 1 and 1 + the largest weight, whatever the data, which is why
// 32-bit floats are enough.

import ./cholesky { Quad, Tile, row_start, tile_size, zero_quad }
import ./lanes { Lanes, lane_count, plus_scaled, scaled, transposed, zero_square, zeros }
import ./links { Links, Row }
import ./profiles { Profiles, Width }
import ./sums { Sums }

// Solves for up to sixteen rows at a time, one in each lane, and keeps its memory for the next.
pub type Solver { boost: F32, sums: Sums? = none, factors: List<Tile> = [], sides: List<Quad> = [] }

pub fn Solver.new(boost: F32) -> Solver { Solver { boost } }

// Writes the profiles of up to sixteen rows of `links` to `out`, starting with row `first`.
pub fn Solver.solve(edit self, fixed: Profiles, links: Links, first: Int, edit out: [Lanes]) {
  count = out.size / fixed.width
  size = fixed.rank.ceil_div(tile_size)
  if @sums is none { @sums = Sums.new(fixed.width) }
  edit sums = @sums else panic("it was just made")
  for lane in 0..count { sums.add_up(lane, fixed, links, first + lane, @boost) }

  @factors.grow_to(row_start(4 * fixed.width), zero_square)
  @sides.grow_to(4 * fixed.width, zero_quad)
  sums.write_equations(edit @factors, edit @sides[..4 * fixed.width])
  cholesky.factorize(edit @factors, size)
  cholesky.solve_each(@factors, edit @sides[..size])
  write_profiles(@sides, fixed.width, count, edit out)
}

simd fn write_profiles(numbers: [Quad], width: Width, count: Size, edit out: [Lanes]) {
  for v in 0..width {
    quads = numbers.chunk(v, 4)
    vectors = transposed(p => quads[p / tile_size][p % tile_size])
    for lane in 0..lane_count {
      if lane < count { out[lane * width + v] = vectors[lane] }
    }
  }
}

// Splits the scores of sixteen items into one part for each of `row`'s links, which was last
// solved for in `lane`. `panel` has an item in each lane, and so has each part.
//
// A profile is A⁻¹ Σ (1 + weight) · z, where A is the matrix above. So the score of an item s is
// the sum of (1 + weight) · z · (A⁻¹ s) over the links, exactly.
pub simd fn Solver.split_scores(
  self,
  lane: Size,
  fixed: Profiles,
  row: Row,
  edit panel: [Quad],
  edit parts: List<Lanes>,
) {
  cholesky.solve_one(@factors, lane, edit panel[..fixed.rank.ceil_div(tile_size)])
  parts.clear()
  for i, to in row.to {
    var sum = zeros
    for v, vector in fixed.row(to) {
      quads = panel.chunk(v, 4)
      for p in 0..lane_count {
        sum = plus_scaled(sum, quads[p / tile_size][p % tile_size], vector[p])
      }
    }

    parts.push(scaled(sum, 1 + @boost * row.strength(i)))
  }
}
