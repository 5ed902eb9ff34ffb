// Finds the profiles that best fit people's choices, while the other side is held fixed.
//
// The fixed profiles z must have been whitened (see whitening.stet). A row's profile x is then the
// solution of
//
//     (I + Σ weight · z zᵀ) x = Σ (1 + weight) · z
//
// where the sums are over its links, and a weight is the boost times the link's strength. The
// matrix's eigenvalues are between 1 and 1 + the largest weight, whatever the data, which is why
// 32-bit floats are enough for it. But x's error also grows with x's length, which is about the
// square root of the number of links. So a long x is corrected in 64 bits (see refining.stet).

import ./cholesky { Quad, Tile, TileCount, row_start, tile_size, zero_quad }
import ./few_links { Linked }
import ./lanes { Lanes, lane_count, plus, plus_scaled, scaled, transposed, zero_square, zeros }
import ./links { Links, Row }
import ./profiles { Profiles, Width }
import ./refining
import ./risk
import ./sums { Sums }

// A long row's profile is corrected if its `refining.error_bound` reaches one of these. The first
// keeps a person's scores well within a whole run's tolerance. Training can afford the second,
// since it watches what becomes of its errors (see risk.stet).
const serving_bound = 250.0
const training_bound = 1000.0

// Solves for up to sixteen rows at a time, one in each lane, and keeps its memory for the next.
pub type Solver {
  boost: F32,
  bound: F64,
  sums: Sums? = none,
  linked: Linked = Linked.new(),
  factors: List<Tile> = [],
  sides: List<Quad> = [],

  // Each lane's strain in the last batch (see risk.stet). It's 0 for a short or corrected row.
  pub readonly strains: Lanes = zeros,
}

pub fn Solver.for_serving(boost: F32) -> Solver { Solver { boost, bound: serving_bound } }

pub fn Solver.for_training(boost: F32) -> Solver { Solver { boost, bound: training_bound } }

// Whether a row is solved as in few_links.stet.
inline fn is_short(link_count: Int, fixed: Profiles) -> Bool { link_count <= fixed.rank }

// The rows are all short, or all long.
pub spec fn is_batch(fixed: Profiles, links: Links, first: Int, count: Int) -> Bool {
  every row in first..first + count {
    (links.targets(row).size <= fixed.rank) == (links.targets(first).size <= fixed.rank)
  }
}

// It has room for the equations of a row with so many links.
pub spec fn Solver.has_room(self, fixed: Profiles, link_count: Int) -> Bool {
  @factors.size >= row_start(min(max(link_count, 0), fixed.rank).ceil_div(tile_size))
}

// Returns how many of the rows from `first` up to `end` can be solved together. Short rows can't
// be solved with long ones, so sort the rows by their sizes.
pub fn batch_size(fixed: Profiles, links: Links, first: Size, end: Size) -> Size {
  require first < end <= links.count()

  claim 1 <= result <= min(lane_count, end - first)
  claim is_batch(fixed, links, first, result)

  kind = is_short(links.size_of(first), fixed)
  var size: Size = 1
  while size < min(lane_count, end - first)
      and is_short(links.size_of(first + size), fixed) == kind {
    size += 1
  }

  size
}

// Writes the profiles of a batch of rows to `out`, starting with row `first`.
pub fn Solver.solve(
  edit self,
  fixed: Profiles,
  links: Links,
  first: Size,
  count: Size,
  edit out: [Lanes],
) {
  require 1 <= count <= lane_count, first + count <= links.count(), out.size == count * fixed.width
  proved require links.are_below(fixed.count) and is_batch(fixed, links, first, count)
  claim every row in first..first + count { @has_room(fixed, links.targets(row).size) }

  if is_short(links.size_of(first), fixed) {
    @linked.load(fixed, links, first, count)
    @make_room(@linked.size)
    end = links.before(first + count)
    ahead = links.near(end, end - links.before(first))
    @linked.write_equations(fixed, @boost, ahead, edit @factors, edit @sides)
    for at in 0..out.size { out.prefetch(at) }
    solve_equations(edit @factors, edit @sides[..@linked.size])
    @linked.mix(@sides[..@linked.size], count, edit out)
    @strains = zeros
  } else {
    @make_room(4 * fixed.width)
    if @sums is none { @sums = Sums.new(fixed.width) }
    edit sums = @sums else never
    if sums.width != fixed.width { sums = Sums.new(fixed.width) }
    for lane in 0..count { sums.add_up(lane, fixed, links, first + lane, @boost) }
    sums.write_equations(edit @factors, edit @sides[..4 * fixed.width])
    @strains = risk.strains(@factors, fixed.rank)
    solve_equations(edit @factors, edit @sides[..fixed.rank.ceil_div(tile_size)])
    write_profiles(@sides, fixed.width, count, edit out)
    for lane in 0..count {
      row = links.row(first + lane)
      edit profile = out.chunk(lane, fixed.width)
      if refining.error_bound(profile, row, @boost) < @bound { continue }
      refining.refine(edit profile, fixed, row, @boost, @factors, lane)
      @strains[lane] = 0
    }
  }
}

inline fn Solver.make_room(edit self, size: TileCount) {
  @factors.grow_to(row_start(size), zero_square)
  @sides.grow_to(size, zero_quad)
}

inline fn solve_equations(edit factors: [Tile], edit sides: [Quad]) {
  cholesky.factorize(edit factors, sides.size)
  cholesky.solve_each(factors, edit sides)
}

simd fn write_profiles(numbers: [Quad], width: Width, count: Size, edit out: [Lanes]) {
  require numbers.size >= 4 * width, out.size == count * width

  for v in 0..width {
    quads = numbers.chunk(v, 4)
    vectors = transposed(p => quads[p / tile_size][p % tile_size])
    for lane in 0..lane_count {
      if lane < count { out[lane * width + v] = vectors[lane] }
    }
  }
}

// Splits the scores of sixteen items into one part for each link of `row`, which was last solved
// for in `lane`. `panel` has an item in each lane, and is spoiled. Link i's part ends up in
// `parts[i / 4][i % 4]`.
//
// A profile is A⁻¹ Σ (1 + weight) · z, where A is the matrix above. So the score of an item s is
// the sum of (1 + weight) · z · (A⁻¹ s) over the links, exactly. For a short row, whose own matrix
// is M, those same parts are (1 + weight) / strength times M⁻¹ Z s.
pub simd fn Solver.split_scores(
  self,
  lane: Size,
  fixed: Profiles,
  row: Row,
  edit panel: [Quad],
  edit parts: [Quad],
) {
  require lane < lane_count, panel.size >= 4 * fixed.width
  require parts.size == row.to.size.ceil_div(tile_size)
  proved require @has_room(fixed, row.to.size) and row.is_below(fixed.count)

  if is_short(row.to.size, fixed) {
    multiply_links(fixed, row.to, panel, edit parts)
    twins = find_twins(fixed, row, @boost, parts)
    cholesky.solve_one(@factors, lane, edit parts)
    scale_parts(row, edit parts, strength => 1 / strength + @boost)
    for (later, earlier) in twins {
      parts[later >> 2][later & 3] = parts[earlier >> 2][earlier & 3]
    }
  } else {
    cholesky.solve_one(@factors, lane, edit panel[..fixed.rank.ceil_div(tile_size)])
    multiply_links(fixed, row.to, panel, edit parts)
    scale_parts(row, edit parts, strength => 1 + @boost * strength)
  }
}

// Multiplies each linked profile by each lane of the panel. The last link fills up its group.
simd fn multiply_links(fixed: Profiles, to: [u32], panel: [Quad], edit products: [Quad]) {
  require panel.size >= 4 * fixed.width, products.size == to.size.ceil_div(tile_size)
  proved require every target in to { target < fixed.count }

  for v in 0..fixed.width {
    quads = panel.chunk(v, 4)
    var numbers = zero_square
    for p in 0..lane_count { numbers[p] = quads[p / tile_size][p % tile_size] }
    for group in 0..products.size {
      var sums = zero_quad, vectors = zero_quad
      for r in 0..tile_size {
        vectors[r] = fixed.vector(to[min(group * tile_size + r, to.size - 1)], v)
      }

      for p in 0..lane_count {
        for r in 0..tile_size { sums[r] = plus_scaled(sums[r], numbers[p], vectors[r][p]) }
      }

      for r in 0..tile_size {
        products[group][r] = if v == 0 { sums[r] } else { plus(products[group][r], sums[r]) }
      }
    }
  }
}

inline fn scale_parts(row: Row, edit parts: [Quad], factor: fn(F32) -> F32) {
  for i in 0..row.single_count() {
    parts[i >> 2][i & 3] = scaled(parts[i >> 2][i & 3], factor(1))
  }

  for at, strength in row.strengths {
    i = row.single_count() + at
    parts[i >> 2][i & 3] = scaled(parts[i >> 2][i & 3], factor(strength))
  }
}

// Items that the same people chose have the same profile, and tie as reasons. Rounding in M⁻¹
// would break those ties at random, so this finds the links that must share an earlier one's part.
inline fn find_twins(
  fixed: Profiles,
  row: Row,
  boost: F32,
  products: [Quad],
) -> List<(Size, Size)> {
  proved require row.is_below(fixed.count) and products.size == row.to.size.ceil_div(tile_size)
  claim every twin in result { twin.0 < row.to.size and twin.1 < row.to.size }

  var twins = List<(Size, Size)>()
  var seen = [u64(0); 16]
  for i in 0..row.to.size {
    invariant every twin in twins { twin.0 < i and twin.1 < i }

    // Twins have the same products, so the low bits of one rule out nearly every link.
    mark = products[i >> 2][i & 3][0]
    (word, bit) = ((mark.bits() >> 6) & 15, u64(1) << (mark.bits() & 63))
    is_new = seen[word] & bit == 0
    seen[word] |= bit
    if is_new { continue }

    for j in 0..i {
      if products[j >> 2][j & 3][0] == mark
          and boost * row.strength(i) == boost * row.strength(j)
          and fixed.are_equal(row.to[i], row.to[j]) {
        twins.push((i, j))
        break
      }
    }
  }

  twins
}
