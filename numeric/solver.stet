// Finds the profiles that best fit people's choices, while the other side is held fixed.
//
// The fixed profiles z must have been whitened (see whitening.stet). A row's profile x is then the
// solution of
//
//     (I + Σ weight · z zᵀ) x = Σ (1 + weight) · z
//
// where the sums are over its links. The matrix's eigenvalues are between 1 and 1 + the largest
// weight, whatever the data, which is why 32-bit floats are enough.
//
// Each step of a small Cholesky factorization waits for the one before, so one system can't fill a
// vector. Sixteen systems are solved side by side instead, one in each lane.

import ./lanes { Lanes, lane_count, plus, plus_scaled, scaled, tile, zeros }
import ./links { Link, Links }
import ./profiles { Profiles, Rank, vectors_for }

// How many links are summed at a time. Their profiles stay in the first-level cache.
const chunk_size = 96

const tile_height = 4

pub type Solved {
  // The lower triangles of the Cholesky factors, row by row, with reciprocals on the diagonal.
  factors: List<Lanes>,

  // `profiles[p][lane]` is number p of that lane's profile. It's 0 in an unused lane.
  pub readonly profiles: List<Lanes>,
}

// Solves for up to 16 rows of `links`, starting at `first`.
pub fn solve(fixed: Profiles, links: Links, first: Size) -> Solved {
  var factors = List.filled(row_start(fixed.rank) + lane_count, zeros)
  var profiles = List.filled(fixed.rank, zeros)
  var sums = Sums.new(fixed.rank)
  for lane in 0..min(lane_count, links.count() - first) {
    sums.add_up(fixed, links.row(first + lane))
    sums.copy_to_lane(lane, edit factors, edit profiles)
  }

  factorize(edit factors, fixed.rank)
  substitute(factors, edit profiles)
  Solved { factors, profiles }
}

// Solves the same systems for other right-hand sides, which are laid out as `profiles` is.
pub fn Solved.solve_for(self, edit sides: [Lanes]) {
  require sides.size == @profiles.size

  substitute(@factors, edit sides)
}

inline fn row_start(row: Int) -> Int { row * (row + 1) / 2 }

// The two sums over one row's links.
type Sums {
  // Σ weight · z zᵀ, where `matrix[v * height + i]` is vector v of row i. Only the tiles that reach
  // the lower triangle are filled in.
  matrix: List<Lanes>,
  side: List<Lanes>,

  // √weight · z for a chunk of links, where `panels[v * chunk_size + i]` is vector v of link i.
  panels: List<Lanes>,
}

fn Sums.new(rank: Rank) -> Sums {
  width = vectors_for(rank)
  Sums {
    matrix: List.filled(width * width * lane_count, zeros),
    side: List.filled(width, zeros),
    panels: List.filled(width * chunk_size, zeros),
  }
}

simd fn Sums.add_up(edit self, fixed: Profiles, links: [Link]) {
  @matrix.fill(zeros)
  @side.fill(zeros)
  for start in 0..links.size by chunk_size {
    size = min(chunk_size, links.size - start)
    gather(fixed, links[start..start + size], edit @panels, edit @side)
    add_outer_products(@panels, size, fixed.rank, edit @matrix)
  }
}

inline fn gather(fixed: Profiles, chunk: [Link], edit panels: [Lanes], edit side: [Lanes]) {
  for link in chunk { fixed.prefetch(link.to) }
  for v in 0..side.size {
    edit panel = panels[v * chunk_size..v * chunk_size + chunk.size]
    var sum = zeros
    for i, link in chunk {
      vector = fixed.row(link.to)[v]
      panel[i] = scaled(vector, link.weight.sqrt())
      sum = plus_scaled(sum, vector, 1 + link.weight)
    }

    side[v] = plus(side[v], sum)
  }
}

inline fn add_outer_products(panels: [Lanes], size: Size, rank: Rank, edit matrix: [Lanes]) {
  height = vectors_for(rank) * lane_count
  for top in 0..rank by tile_height {
    home = top / lane_count
    left = panels[home * chunk_size..home * chunk_size + size]
    for v in 0..=home {
      right = panels[v * chunk_size..v * chunk_size + size]
      sums = tile<tile_height, lane_count>(left, top % lane_count, right)
      edit rows = matrix[v * height + top..v * height + top + tile_height]
      for r in 0..tile_height { rows[r] = plus(rows[r], sums[r]) }
    }
  }
}

// Whole vectors are copied, which is faster than stopping at the diagonal. What runs past the end
// of a row is overwritten by the next, so the triangle needs one vector's room after its last.
fn Sums.copy_to_lane(self, lane: Size, edit triangle: [Lanes], edit side: [Lanes]) {
  require lane < lane_count

  height = @side.size * lane_count
  for i in 0..side.size {
    side[i][lane] = @side[i / lane_count][i % lane_count]
    for v in 0..=i / lane_count {
      start = row_start(i) + v * lane_count
      edit part = triangle[start..start + lane_count]
      numbers = @matrix[v * height + i]
      for k in 0..lane_count { part[k][lane] = numbers[k] }
    }
  }
}

// Returns `start` minus the dot product of `a` and `b`, in each lane.
inline fn minus_dot(start: Lanes, a: [Lanes], b: [Lanes]) -> Lanes {
  require a.size == b.size

  var rest = start
  for p in 0..a.size {
    for k in 0..lane_count { rest[k] = (-a[p][k]).mul_add(b[p][k], rest[k]) }
  }

  rest
}

inline fn product(a: Lanes, b: Lanes) -> Lanes {
  var out = zeros
  for k in 0..lane_count { out[k] = a[k] * b[k] }
  out
}

// Replaces the lower triangle of a matrix S with the Cholesky factor of I + S.
simd fn factorize(edit triangle: [Lanes], rank: Rank) {
  for j in 0..rank {
    top = row_start(j)
    diagonal = plus(triangle[top + j], [1; lane_count])
    pivot = minus_dot(diagonal, triangle[top..top + j], triangle[top..top + j])
    var reciprocal = zeros
    for k in 0..lane_count { reciprocal[k] = 1 / pivot[k].sqrt() }
    triangle[top + j] = reciprocal

    for i in j + 1..rank {
      at = row_start(i)
      rest = minus_dot(triangle[at + j], triangle[at..at + j], triangle[top..top + j])
      triangle[at + j] = product(rest, reciprocal)
    }
  }
}

// Solves L Lᵀ x = side in place, by substituting forward and then backward.
simd fn substitute(factors: [Lanes], edit side: [Lanes]) {
  for i in 0..side.size {
    row = factors[row_start(i)..row_start(i + 1)]
    side[i] = product(minus_dot(side[i], row[..i], side[..i]), row[i])
  }

  for i in reverse 0..side.size {
    row = factors[row_start(i)..row_start(i + 1)]
    known = product(side[i], row[i])
    side[i] = known
    for p in 0..i {
      var rest = side[p]
      for k in 0..lane_count { rest[k] = (-row[p][k]).mul_add(known[k], rest[k]) }
      side[p] = rest
    }
  }
}
