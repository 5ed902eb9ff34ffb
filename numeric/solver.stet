// Finds the profiles that best fit people's choices, while the other side is held fixed.
//
// The fixed profiles z must have been whitened (see whitening.stet). A row's profile x is then the
// solution of
//
//     (I + Σ weight · z zᵀ) x = Σ (1 + weight) · z
//
// where the sums are over its links. The matrix's eigenvalues are between 1 and 1 + the largest
// weight, whatever the data, which is why 32-bit floats are enough.
//
// Each step of a small Cholesky factorization waits for the one before, so one system can't fill a
// vector. Sixteen systems are solved side by side instead, one in each lane.

import ./lanes { Lanes, lane_count, plus_scaled, scaled, tile, zeros }
import ./links { Link, Links }
import ./profiles { Profiles, Rank, vectors_for }

// How many links are summed at a time. Their profiles stay in the first-level cache.
const chunk_size = 96

const tile_height = 4

pub type Solved {
  // The lower triangles of the Cholesky factors, row by row, with reciprocals on the diagonal.
  factors: List<Lanes>,

  // `profiles[p][lane]` is number p of that lane's profile. It's 0 in an unused lane.
  pub readonly profiles: List<Lanes>,
}

// Solves for up to 16 rows of `links`, starting at `first`.
pub fn solve(fixed: Profiles, links: Links, first: Size) -> Solved {
  var factors = identities(fixed.rank), profiles = List.filled(fixed.rank, zeros)
  var panels = List.filled(chunk_size * vectors_for(fixed.rank), zeros)
  for lane in 0..min(lane_count, links.count() - first) {
    for chunk in links.row(first + lane).chunks(chunk_size) {
      gather(fixed, chunk, lane, edit panels, edit profiles)
      add_outer_products(panels, chunk.size, fixed.rank, lane, edit factors)
    }
  }

  factorize(edit factors, fixed.rank)
  substitute(factors, edit profiles)
  Solved { factors, profiles }
}

// Solves the same systems for other right-hand sides, which are laid out as `profiles` is.
pub fn Solved.solve_for(self, edit sides: [Lanes]) {
  require sides.size == @profiles.size

  substitute(@factors, edit sides)
}

inline fn row_start(row: Int) -> Int { row * (row + 1) / 2 }

fn identities(rank: Rank) -> List<Lanes> {
  var triangle = List.filled(row_start(rank), zeros)
  for i in 0..rank { triangle[row_start(i) + i] = [1; lane_count] }
  triangle
}

// Copies √weight · z for each link into `panels`, where panel v holds vector v of every link, and
// adds the links to one lane's right-hand side.
simd fn gather(
  fixed: Profiles,
  chunk: [Link],
  lane: Size,
  edit panels: [Lanes],
  edit side: [Lanes],
) {
  require lane < lane_count

  for v in 0..vectors_for(fixed.rank) {
    edit panel = panels[v * chunk.size..(v + 1) * chunk.size]
    var sum = zeros
    for i, link in chunk {
      vector = fixed.row(link.to)[v]
      panel[i] = scaled(vector, link.weight.sqrt())
      sum = plus_scaled(sum, vector, 1 + link.weight)
    }

    for k in 0..min(lane_count, side.size - v * lane_count) {
      side[v * lane_count + k][lane] += sum[k]
    }
  }
}

// Adds the outer product of each gathered profile with itself to one lane's lower triangle.
simd fn add_outer_products(
  panels: [Lanes],
  size: Size,
  rank: Rank,
  lane: Size,
  edit triangle: [Lanes],
) {
  require lane < lane_count

  for top in 0..rank by tile_height {
    home = top / lane_count
    left = panels[home * size..(home + 1) * size]
    for v in 0..=home {
      sums = tile<tile_height, lane_count>(left, top % lane_count, panels[v * size..(v + 1) * size])
      for r in 0..min(tile_height, rank - top) {
        edit row = triangle[row_start(top + r) + v * lane_count..row_start(top + r + 1)]
        for k in 0..min(lane_count, row.size) { row[k][lane] += sums[r][k] }
      }
    }
  }
}

// Returns `start` minus the dot product of `a` and `b`, in each lane.
inline fn minus_dot(start: Lanes, a: [Lanes], b: [Lanes]) -> Lanes {
  require a.size == b.size

  var rest = start
  for p in 0..a.size {
    for k in 0..lane_count { rest[k] = (-a[p][k]).mul_add(b[p][k], rest[k]) }
  }

  rest
}

inline fn product(a: Lanes, b: Lanes) -> Lanes {
  var out = zeros
  for k in 0..lane_count { out[k] = a[k] * b[k] }
  out
}

simd fn factorize(edit triangle: [Lanes], rank: Rank) {
  for j in 0..rank {
    top = row_start(j)
    pivot = minus_dot(triangle[top + j], triangle[top..top + j], triangle[top..top + j])
    var reciprocal = zeros
    for k in 0..lane_count { reciprocal[k] = 1 / pivot[k].sqrt() }
    triangle[top + j] = reciprocal

    for i in j + 1..rank {
      at = row_start(i)
      rest = minus_dot(triangle[at + j], triangle[at..at + j], triangle[top..top + j])
      triangle[at + j] = product(rest, reciprocal)
    }
  }
}

// Solves L Lᵀ x = side in place, by substituting forward and then backward.
simd fn substitute(factors: [Lanes], edit side: [Lanes]) {
  for i in 0..side.size {
    row = factors[row_start(i)..row_start(i + 1)]
    side[i] = product(minus_dot(side[i], row[..i], side[..i]), row[i])
  }

  for i in reverse 0..side.size {
    row = factors[row_start(i)..row_start(i + 1)]
    known = product(side[i], row[i])
    side[i] = known
    for p in 0..i {
      var rest = side[p]
      for k in 0..lane_count { rest[k] = (-row[p][k]).mul_add(known[k], rest[k]) }
      side[p] = rest
    }
  }
}
