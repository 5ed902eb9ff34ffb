// A row with fewer links than the rank has a smaller system that gives the same profile. The
// profile is a mixture of the linked ones, x = Σ amount · z, and the amounts are the solution of
//
//     (diag(1 / strength) + boost · Z Zᵀ) amounts = 1 / strength + boost
//
// where Z has a row for each link. Sixteen rows are worked on side by side, one in each lane.

import ./cholesky { Quad, Tile, row_start, tile_size, zero_quad }
import ./lanes { Lanes, lane_count, plus, plus_product, scaled, transposed, zeros }
import ./links { Links }
import ./profiles { Profiles }

// A lane that has fewer links than another is padded with links of strength 0. Their infinite
// diagonal entries make their amounts exactly 0, so no lane's answer depends on the other lanes.
const padding: Lanes = [F32.infinity(); lane_count]

pub type Linked {
  // The number of groups of four links.
  pub readonly size: Size = 0,

  // For each link and lane, the row that it leads to and one over its strength.
  to: List<[u32; lane_count]> = [],
  diagonal: List<Lanes> = [],

  // `numbers[g * width * 16 + p][r]` is number p of the profile of link r in group g.
  numbers: List<Quad> = [],
}

pub fn Linked.new() -> Linked { Linked {} }

// Loads the profiles that `count` rows link to, starting with row `first`.
pub simd fn Linked.load(edit self, fixed: Profiles, links: Links, first: Int, count: Size) {
  require count <= lane_count

  var longest: Size = 0
  for lane in 0..count { longest = max(longest, links.size_of(first + lane)) }
  @size = longest.ceil_div(tile_size)
  @to.grow_to(longest, [0; lane_count])
  @diagonal.grow_to(@size * tile_size, padding)
  @numbers.grow_to(@size * fixed.width * lane_count, zero_quad)

  edit to = @to[..longest]
  edit diagonal = @diagonal[..@size * tile_size]
  for edit entry in diagonal { entry = padding }
  for lane in 0..count {
    row = links.row(first + lane)
    for i, target in row.to {
      to[i][lane] = target
      diagonal[i][lane] = 1
    }

    for i, strength in row.strengths { diagonal[row.single_count() + i][lane] = 1 / strength }
  }

  if fixed.width == 2 {
    gather(fixed.vectors, 2, to, edit @numbers)
  } else {
    gather(fixed.vectors, fixed.width, to, edit @numbers)
  }
}

inline fn gather(
  table: [Lanes],
  width: profiles.Width,
  to: [[u32; lane_count]],
  edit numbers: [Quad],
) {
  for i, targets in to {
    for v in 0..width {
      vectors = transposed(lane => table[targets[lane] * width + v])
      edit part = numbers.chunk((i >> 2) * width + v, lane_count)
      for p in 0..lane_count { part[p][i & 3] = vectors[p] }
    }
  }
}

// The profiles in `ahead` are prefetched meanwhile, one at a time, since many at once would stall.
pub simd fn Linked.write_equations(
  self,
  fixed: Profiles,
  boost: F32,
  ahead: [u32],
  edit triangle: [Tile],
  edit side: [Quad],
) {
  stride = fixed.width * lane_count
  var fetched: Size = 0
  for i in 0..@size {
    left = @numbers.chunk(i, stride)[..fixed.rank]
    edit row = triangle[row_start(i)..row_start(i) + i + 1]
    for j in 0..i {
      write_products(
        left,
        @numbers.chunk(j, stride)[..fixed.rank],
        false,
        boost,
        edit row[j],
        () => fixed.prefetch_next(ahead, edit fetched),
      )
    }

    write_products(
      left,
      left,
      true,
      boost,
      edit row[i],
      () => fixed.prefetch_next(ahead, edit fetched),
    )

    for r, entry in @diagonal.chunk(i, tile_size) {
      row[i][5 * r] = plus(row[i][5 * r], entry)
      for k in 0..lane_count {
        side[i][r][k] = if entry[k] <= 1 { entry[k] + boost } else { 0 }
      }
    }
  }
}

inline fn write_products(
  left: [Quad],
  right: [Quad],
  is_diagonal: Bool,
  boost: F32,
  edit tile: Tile,
  meanwhile: fn(),
) {
  require left.size == right.size

  var sums = [zero_quad; tile_size]
  for p in 0..left.size {
    meanwhile()
    var column = zero_quad
    for c in 0..tile_size { column[c] = right[p][c] }
    for r in 0..tile_size {
      var factor = if is_diagonal { column[r] } else { left[p][r] }
      for c in 0..tile_size {
        if c <= r or not is_diagonal { sums[r][c] = plus_product(sums[r][c], factor, column[c]) }
      }
    }
  }

  for r in 0..tile_size {
    for c in 0..tile_size { tile[4 * r + c] = scaled(sums[r][c], boost) }
  }
}

// Writes the profiles of the first `count` lanes, one after another.
pub simd fn Linked.mix(
  self,
  amounts: [Quad],
  width: profiles.Width,
  count: Size,
  edit out: [Lanes],
) {
  for v in 0..width {
    var sums = [zeros; lane_count]
    for group, quad in amounts {
      part = @numbers.chunk(group * width + v, lane_count)
      for r in 0..tile_size {
        var amount = copy quad[r]
        for p in 0..lane_count { sums[p] = plus_product(sums[p], amount, part[p][r]) }
      }
    }

    vectors = transposed(p => sums[p])
    for lane in 0..lane_count {
      if lane < count { out[lane * width + v] = vectors[lane] }
    }
  }
}
