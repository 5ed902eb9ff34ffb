// Adds up Σ weight · z zᵀ and Σ (1 + weight) · z over a row's links, where z is the linked profile.
// Training spends most of its time here.
//
// The matrix is summed along its diagonals. Multiplying a vector by itself turned by d lanes gives
// the sixteen entries that are d apart, so a symmetric matrix wastes almost no lanes, and five
// turns are enough to make every distance. A rank of 32 takes 34 products and 10 turns for each
// link.

import ./cholesky { Quad, Tile, on_diagonal, row_of, row_start, tile_size }
import ./lanes { Lanes, lane_count, plus_product, plus_scaled, scaled, transposed, zeros }
import ./links { Links }
import ./profiles { Profiles, Width }

// How many links are summed at a time. Their profiles stay in the first-level cache, and the next
// chunk's are loaded meanwhile.
const chunk_size = 64

// Like profiles all round the same way, so a total's error grows with each chunk that's added to
// it. After this many links, it's carried over to a sum that loses nothing.
const carry_interval = 16 * chunk_size

// A *pass* over a chunk reads two vectors of each profile, and adds up as many products as fit in
// the registers. In a *term*, 0 to 15 stand for the first vector turned by that many lanes, and 16
// to 31 for the second.
type Term = (Int, Int)

const own_terms = [(0, 0), (0, 1), (0, 2), (2, 5), (1, 5), (0, 5), (2, 8), (1, 8), (0, 8)]

// These two cover a pair of vectors between them, if the second takes them in the other order.
const first_half_terms = half_terms((0, 16))
const second_half_terms = half_terms((8, 16))

fn half_terms(last: Term) -> [Term; 17] {
  all = own_terms.list() + [(1, 16), (2, 16), (5, 16), (1, 30), (2, 30), (5, 30), (8, 30), last]
  var terms = [last; 17]
  terms.copy_from(all)
  terms
}

const cross_terms = all_distances()

fn all_distances() -> [Term; 16] {
  var terms = [(0, 0); 16]
  for t in 0..16 { terms[t] = (t % 4, 16 + t / 4 * 4) }
  terms
}

type Kind = first_half | second_half | own | cross

fn Kind.terms(self) -> [Term] {
  match self {
    :first_half => first_half_terms
    :second_half => second_half_terms
    :own => own_terms
    :cross => cross_terms
  }
}

type Position = Int where 0 <= it < 64

// One row's sum for each term of a pass. The last is the first vector's part of the side.
type Totals = [Lanes; 18]

const side_at = 17

// Where a sum goes in a triangle of tiles.
data Place { tile: u16, entry: u8 where it < 16 }

type Pass {
  kind: Kind,
  first: Position,
  second: Position,
  places: [[Place; lane_count]; side_at] = [[Place { tile: 0, entry: 0 }; lane_count]; side_at],
}

fn Pass.new(kind: Kind, first: Position, second: Position, _width: Width) -> Pass {
  proved require first < _width and second < _width
  claim result.fits(_width)

  var pass = Pass { kind, first, second }
  for t, term in kind.terms() {
    invariant pass.fits(_width)

    for k in 0..lane_count {
      invariant pass.fits(_width)

      (a, b) = (pass.coordinate(term.0, k), pass.coordinate(term.1, k))
      (i, j) = (u32(max(a, b)), u32(min(a, b)))
      pass.places[t][k] = Place {
        tile: u16(row_start(i / tile_size) + j / tile_size),
        entry: u8(i % tile_size * tile_size + j % tile_size),
      }
    }
  }

  pass
}

// Returns which number of a profile is in lane k of one side of a term.
inline fn Pass.coordinate(self, turn: Int, k: Int) -> Int {
  (if turn < lane_count { @first } else { @second }) * lane_count + ((k + turn) & 15)
}

// The sums of sixteen rows, where `totals[pass][lane]` is one row's.
pub type Sums { pub readonly width: Width, passes: List<Pass>, totals: List<[Totals; lane_count]> }
  where totals.size == passes.size, passes.size >= width
  claim every pass in @passes { pass.fits(@width) }

spec fn Pass.fits(self, width: Width) -> Bool {
  @first < width and @second < width and every t in 0..side_at {
    every k in 0..lane_count { @places[t][k].tile < row_start(4 * width) }
  }
}

pub fn Sums.new(width: Width) -> Sums {
  claim result.width == width

  var passes = List<Pass>()
  for v in 0..width {
    passes.push(
      if v % 2 == 1 {
        Pass.new(:second_half, v, v - 1, width)
      } else if v + 1 < width {
        Pass.new(:first_half, v, v + 1, width)
      } else {
        Pass.new(:own, v, v, width)
      }
    )
  }

  for u in 2..width {
    for v in 0..u - u % 2 { passes.push(Pass.new(:cross, u, v, width)) }
  }

  Sums { width, totals: List.filled(passes.size, [[zeros; 18]; lane_count]), passes }
}

// Some of a row's links. Each is paired with one from further on, to be prefetched.
data Chunk { to: [u32], strengths: [F32], ahead: [u32], boost: F32 }

// Sums row `at` of the links for one lane.
pub simd fn Sums.add_up(
  edit self,
  lane: Size,
  fixed: Profiles,
  links: Links,
  at: Size,
  boost: F32,
) {
  require lane < lane_count, at < links.count(), fixed.width == @width
  proved require links.are_below(fixed.count)

  for edit totals in @totals {
    for t in 0..18 { totals[lane][t] = zeros }
  }

  row = links.row(at)
  singles = row.single_count()
  var carried = List<Totals>()
  for start in 0..row.to.size by chunk_size {
    if start > 0 and start % carry_interval == 0 { carry(edit @totals, lane, edit carried) }
    end = min(start + chunk_size, row.to.size)
    chunk = Chunk {
      to: row.to[start..end],
      strengths: row.strengths[max(start - singles, 0)..max(end - singles, 0)],
      ahead: links.near(links.before(at) + start + chunk_size, end - start),
      boost,
    }

    // With the width as a literal, the usual ranks take a sixth fewer instructions.
    table = fixed.vectors[..]
    if fixed.width == 2 {
      chunk.add(table, 2, 0, 1, first_half_terms, edit @totals[0][lane])
      chunk.add(table, 2, 1, 0, second_half_terms, edit @totals[1][lane])
      continue
    }

    for p, pass in @passes {
      edit totals = @totals[p][lane]
      (width, u, v) = (fixed.width, pass.first, pass.second)
      match pass.kind {
        :first_half => chunk.add(table, width, u, v, first_half_terms, edit totals)
        :second_half => chunk.add(table, width, u, v, second_half_terms, edit totals)
        :own => chunk.add(table, width, u, u, own_terms, edit totals)
        :cross => chunk.add(table, width, u, v, cross_terms, edit totals)
      }
    }
  }

  for p, earlier in carried {
    for t in 0..18 {
      @totals[p][lane][t] = lanes.plus(@totals[p][lane][t], earlier[t])
    }
  }
}

// Moves a lane's totals to `carried`. As in Kahan's summation, what's rounded off stays behind.
simd fn carry(edit totals: [[Totals; lane_count]], lane: Size, edit carried: List<Totals>) {
  require lane < lane_count, carried.size <= totals.size

  claim carried.size == totals.size

  carried.grow_to(totals.size, [zeros; 18])
  for p in 0..totals.size {
    for t in 0..18 {
      sum = lanes.plus(carried[p][t], totals[p][lane][t])
      totals[p][lane][t] = lanes.minus(totals[p][lane][t], lanes.minus(sum, carried[p][t]))
      carried[p][t] = sum
    }
  }
}

inline fn Chunk.add<n>(
  self,
  table: [Lanes],
  width: Width,
  u: Position,
  v: Position,
  terms: [Term; n],
  edit totals: Totals,
) {
  require @ahead.size == @to.size, @strengths.size <= @to.size

  var sums = [zeros; n], side = zeros
  singles = @to.size - @strengths.size
  for i in 0..singles {
    table.prefetch(@ahead[i] * width + u)
    start = @to[i] * width
    var high = copy table[start + max(u, v)], low = copy table[start + min(u, v)]
    var first = if u > v { high } else { low }, second = if u > v { low } else { high }
    side = lanes.plus(side, first)
    add_terms(edit sums, first, second, terms)
  }

  var stronger = side
  for i in singles..@to.size {
    table.prefetch(@ahead[i] * width + u)
    start = @to[i] * width
    strength = @strengths[i - singles]
    var first = copy table[start + u], second = copy table[start + v]
    side = lanes.plus(side, first)
    stronger = plus_scaled(stronger, first, strength)
    root = strength.sqrt()
    add_terms(edit sums, scaled(first, root), scaled(second, root), terms)
  }

  for t in 0..n { totals[t] = plus_scaled(totals[t], sums[t], @boost) }
  totals[side_at] = lanes.plus(totals[side_at], plus_scaled(side, stronger, @boost))
}

inline fn add_terms<n>(edit sums: [Lanes; n], first: Lanes, second: Lanes, terms: [Term; n]) {
  for t in 0..n {
    (a, b) = terms[t]
    sums[t] = plus_product(sums[t], turned(first, second, a), turned(first, second, b))
  }
}

inline fn turned(first: Lanes, second: Lanes, turn: Int) -> Lanes {
  var out = zeros
  for k in 0..lane_count {
    out[k] = if turn < lane_count { first[(k + turn) & 15] } else { second[(k + turn) & 15] }
  }

  out
}

// Writes each row's equations to its lane, with the identity added to the matrix.
pub simd fn Sums.write_equations(self, edit triangle: [Tile], edit side: [Quad]) {
  require side.size == 4 * @width, triangle.size >= row_start(side.size)

  for p, pass in @passes {
    totals = @totals[p]
    for t in 0..pass.kind.terms().size {
      entries = transposed(lane => totals[lane][t])
      for k in 0..lane_count {
        place = pass.places[t][k]
        triangle[place.tile][place.entry] = entries[k]
      }
    }

    if pass.kind is :cross { continue }
    numbers = transposed(lane => totals[lane][side_at])
    edit quads = side.chunk(pass.first, 4)
    for k in 0..lane_count { quads[k / tile_size][k % tile_size] = numbers[k] }
  }

  for i in 0..side.size {
    edit tile = row_of(edit triangle, i)[i]
    for r in 0..tile_size {
      tile[on_diagonal(r)] = lanes.plus(tile[on_diagonal(r)], [1; lane_count])
    }
  }
}
