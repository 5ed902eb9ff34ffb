// Training in 64 bits, with the same steps as quick.stet. The equations are those of solver.stet
// and few_links.stet, but each row is solved by itself.

import parallel
import ./lanes { Wide, lane_count, total, wide_plus_scaled, wide_zeros }
import ./links { Links, Row }
import ./matrix { Matrix, solution }
import ./profiles { Profiles, Width }
import ./settings { Boost, Settings, first_profiles }
import ./side { Side, are_facing }
import ./squares { Squares }
import ./whitening { Coordinates, Whitening }
import ./wide_profiles { WideProfiles }

// Returns the items' whitened profiles, which are only rounded at the end.
pub fn learn(by_user: Side, by_item: Side, settings: Settings) -> Profiles {
  proved require are_facing(by_user, by_item)
  claim if succeeds { result.count == by_item.links.count() }

  var items = WideProfiles.of(first_profiles(by_item.links.count(), settings))
  var users = WideProfiles.zeros(by_user.links.count(), settings.rank)
  var whitening = whiten(edit items, Coordinates.original(settings.rank), settings.regularization)
  for _ in 0..settings.sweeps {
    fit(edit users, items, by_user, settings.boost)
    whitening = whiten(edit users, whitening.coordinates, settings.regularization)

    fit(edit items, users, by_item, settings.boost)
    whitening = whiten(edit items, whitening.coordinates, settings.regularization)
  }

  items.rounded()
}

// Whitens profiles that are written in `from`.
fn whiten(edit profiles: WideProfiles, from: Coordinates, regularization: F64) -> Whitening {
  require from.rank() == profiles.rank

  claim profiles.count == old profiles.count and profiles.rank == old profiles.rank
  claim if succeeds { result.change.size == profiles.rank }

  whitening = Whitening.of(outer_product_sum(profiles), from, regularization, :in_64_bits)
  profiles.multiply(whitening.change)
  whitening
}

// Returns YᵀY.
fn outer_product_sum(profiles: WideProfiles) -> Matrix {
  claim result.size == profiles.rank

  width = profiles.width
  var squares = Squares.in_parts(profiles.count, (edit sum, first, end) => {
    add_rows(edit sum, profiles.vectors[first * width..end * width], width)
  })

  squares.take_sum(profiles.rank)
}

simd fn add_rows(edit sum: Squares, rows: [Wide], width: Width) {
  sum.add(rows.size / width, width, (row, v) => rows[row * width + v], at => rows.prefetch(at))
}

// Finds the best profile for each of a side's rows, while the other side is held fixed.
fn fit(edit fitted: WideProfiles, fixed: WideProfiles, side: Side, boost: Boost) {
  require fitted.count == side.links.count(), fitted.rank == fixed.rank
  proved require side.links.are_below(fixed.count)
  claim fitted.count == old fitted.count and fitted.rank == old fitted.rank

  starts = side.parts.map(row => row * fixed.width)
  parallel.parts(edit fitted.all_rows(), starts, (part, edit rows) => {
    fit_rows(edit rows, fixed, side.links, side.parts[part], side.parts[part + 1], boost)
  })
}

fn fit_rows(
  edit rows: [Wide],
  fixed: WideProfiles,
  links: Links,
  first: Size,
  end: Size,
  boost: F64,
) {
  require first <= end <= links.count(), rows.size == (end - first) * fixed.width
  proved require links.are_below(fixed.count)

  var squares = Squares.new()
  for at in 0..end - first {
    row = links.row(first + at)
    edit profile = rows.chunk(at, fixed.width)
    for edit vector in profile { vector = wide_zeros }
    if row.to.size > fixed.rank {
      solve_long(edit profile, fixed, row, boost, edit squares)
    } else if row.to.size > 0 {
      solve_short(edit profile, fixed, row, boost)
    }
  }
}

// `profile` starts as zeros, here and below.
simd fn solve_long(
  edit profile: [Wide],
  fixed: WideProfiles,
  row: Row,
  boost: F64,
  edit squares: Squares,
) {
  require profile.size == fixed.width
  proved require row.is_below(fixed.count)

  for link, to in row.to {
    add_row(edit profile, fixed.row(to), 1 + boost * row.strength(link))
  }

  side = List.filled_by(fixed.rank, p => profile[p / lane_count][p % lane_count])
  squares.add(row.to.size, fixed.width, (link, v) => weighted(fixed, row, link, v, boost), _ => {})
  var matrix = squares.take_sum(fixed.rank)
  for p in 0..fixed.rank { matrix.row(p)[p] += 1 }
  for p, number in solution(matrix, side) { profile[p / lane_count][p % lane_count] = number }
}

// Returns vector v of a linked profile, times the root of the link's weight.
inline fn weighted(fixed: WideProfiles, row: Row, link: Size, v: Size, boost: F64) -> Wide {
  proved require link < row.to.size and row.is_below(fixed.count)

  wide_plus_scaled(wide_zeros, fixed.row(row.to[link])[v], (boost * row.strength(link)).sqrt())
}

simd fn solve_short(edit profile: [Wide], fixed: WideProfiles, row: Row, boost: F64) {
  require profile.size == fixed.width, 1 <= row.to.size <= fixed.rank
  proved require row.is_below(fixed.count)

  var matrix = Matrix.zeros(row.to.size)
  for i, to in row.to {
    for j in i..row.to.size {
      matrix.row(i)[j] = boost * dot(fixed.row(to), fixed.row(row.to[j]))
    }

    matrix.row(i)[i] += 1 / F64(row.strength(i))
  }

  side = List.filled_by(row.to.size, link => 1 / F64(row.strength(link)) + boost)
  for link, amount in solution(matrix, side) {
    add_row(edit profile, fixed.row(row.to[link]), amount)
  }
}

inline fn add_row(edit sum: [Wide], row: [Wide], factor: F64) {
  for v in 0..sum.size { sum[v] = wide_plus_scaled(sum[v], row[v], factor) }
}

inline fn dot(a: [Wide], b: [Wide]) -> F64 {
  var products = wide_zeros
  for v in 0..a.size {
    var left = copy a[v], right = copy b[v]
    for k in 0..lane_count { products[k] = left[k].mul_add(right[k], products[k]) }
  }

  total(products)
}
