// A row with fewer links than the rank has a smaller system that gives the same profile. The
// profile is a mixture of the linked ones, x = Σ amount · z, and the amounts are the solution of
//
//     (diag(1 / strength) + boost · Z Zᵀ) amounts = 1 / strength + boost
//
// where Z has a row for each link. Sixteen rows are worked on side by side, one in each lane.

import ./cholesky { Quad, Tile, TileCount, on_diagonal, row_of, row_start, tile_size, zero_quad }
import ./lanes { Lanes, lane_count, plus, plus_product, scaled, transposed, zeros }
import ./links { Links }
import ./profiles { Profiles }

// A lane that has fewer links than another is padded with links of strength 0. Their infinite
// diagonal entries make their amounts exactly 0, so no lane's answer depends on the other lanes.
const padding: Lanes = [F32.infinity(); lane_count]

pub type Linked {
  // The number of groups of four links.
  pub readonly size: TileCount = 0,
  pub readonly width: profiles.Width = 1,

  // For each link and lane, the row that it leads to and one over its strength.
  to: List<[u32; lane_count]> = [],
  diagonal: List<Lanes> = [],

  // `numbers[g * width * 16 + p][r]` is number p of the profile of link r in group g.
  numbers: List<Quad> = [],
} where diagonal.size >= size * tile_size, numbers.size >= size * width * lane_count

pub fn Linked.new() -> Linked { Linked {} }

// Loads the profiles that `count` rows link to, starting with row `first`.
pub simd fn Linked.load(edit self, fixed: Profiles, links: Links, first: Size, count: Size) {
  require count <= lane_count, first + count <= links.count()
  proved require links.are_below(fixed.count)
  proved require every row in first..first + count { links.targets(row).size <= fixed.rank }
  claim @width == fixed.width
  claim every row in first..first + count { links.targets(row).size <= @size * tile_size }

  var longest: Size = 0
  for lane in 0..count {
    invariant longest <= fixed.rank and (longest == 0 or fixed.count > 0)

    longest = max(longest, links.row(first + lane).to.size)
  }

  (@size, @width) = (longest.ceil_div(tile_size), fixed.width)
  @to.grow_to(longest, [0; lane_count])
  @diagonal.grow_to(@size * tile_size, padding)
  @numbers.grow_to(@size * fixed.width * lane_count, zero_quad)

  edit to = @to[..longest]
  edit diagonal = @diagonal[..@size * tile_size]
  for edit entry in diagonal { entry = padding }
  for edit entry in to { entry = [0; lane_count] }
  for lane in 0..count {
    row = links.row(first + lane)
    for i, target in row.to {
      to[i][lane] = target
      diagonal[i][lane] = 1
    }

    for i, strength in row.strengths { diagonal[row.single_count() + i][lane] = 1 / strength }
  }

  if fixed.width == 2 {
    gather(fixed, 2, to, edit @numbers)
  } else {
    gather(fixed, fixed.width, to, edit @numbers)
  }
}

spec fn are_below(to: [[u32; lane_count]], count: Int) -> Bool {
  every i in 0..to.size {
    every lane in 0..lane_count { to[i][lane] < count }
  }
}

inline fn gather(
  fixed: Profiles,
  width: profiles.Width,
  to: [[u32; lane_count]],
  edit numbers: [Quad],
) {
  require width == fixed.width, numbers.size >= to.size.ceil_div(tile_size) * width * lane_count
  proved require are_below(to, fixed.count)

  table = fixed.vectors[..]
  for i, targets in to {
    for v in 0..width {
      vectors = transposed(lane => profiles.vector_in(table, fixed.count, width, targets[lane], v))
      edit part = numbers.chunk((i >> 2) * width + v, lane_count)
      for p in 0..lane_count { part[p][i & 3] = vectors[p] }
    }
  }
}

// The profiles in `ahead` are prefetched meanwhile, one at a time, since many at once would stall.
pub simd fn Linked.write_equations(
  self,
  fixed: Profiles,
  boost: F32,
  ahead: [u32],
  edit triangle: [Tile],
  edit side: [Quad],
) {
  require fixed.width == @width, triangle.size >= row_start(@size), side.size >= @size

  stride = fixed.width * lane_count
  var fetched: Size = 0
  for i in 0..@size {
    left = @numbers.chunk(i, stride)[..fixed.rank]
    edit row = row_of(edit triangle, i)
    for j in 0..i {
      write_products(
        left,
        @numbers.chunk(j, stride)[..fixed.rank],
        false,
        boost,
        edit row[j],
        () => fixed.prefetch_next(ahead, edit fetched),
      )
    }

    write_products(
      left,
      left,
      true,
      boost,
      edit row[i],
      () => fixed.prefetch_next(ahead, edit fetched),
    )

    for r, entry in @diagonal.chunk(i, tile_size) {
      row[i][on_diagonal(r)] = plus(row[i][on_diagonal(r)], entry)
      for k in 0..lane_count {
        side[i][r][k] = if entry[k] <= 1 { entry[k] + boost } else { 0 }
      }
    }
  }
}

inline fn write_products(
  left: [Quad],
  right: [Quad],
  is_diagonal: Bool,
  boost: F32,
  edit tile: Tile,
  meanwhile: fn(),
) {
  require left.size == right.size

  var sums = [zero_quad; tile_size]
  for p in 0..left.size {
    meanwhile()
    var column = zero_quad
    for c in 0..tile_size { column[c] = right[p][c] }
    for r in 0..tile_size {
      var factor = if is_diagonal { column[r] } else { left[p][r] }
      for c in 0..tile_size {
        if c <= r or not is_diagonal { sums[r][c] = plus_product(sums[r][c], factor, column[c]) }
      }
    }
  }

  for r in 0..tile_size {
    for c in 0..tile_size { tile[4 * r + c] = scaled(sums[r][c], boost) }
  }
}

// Writes the profiles of the first `count` lanes, one after another.
pub simd fn Linked.mix(self, amounts: [Quad], count: Size, edit out: [Lanes]) {
  require amounts.size == @size, out.size == count * @width

  width = @width
  for v in 0..width {
    var sums = [zeros; lane_count]
    for group, quad in amounts {
      part = @numbers.chunk(group * width + v, lane_count)
      for r in 0..tile_size {
        var amount = copy quad[r]
        for p in 0..lane_count { sums[p] = plus_product(sums[p], amount, part[p][r]) }
      }
    }

    vectors = transposed(p => sums[p])
    for lane in 0..lane_count {
      if lane < count { out[lane * width + v] = vectors[lane] }
    }
  }
}
