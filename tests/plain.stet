// The plain version that the package is checked against: textbook alternating least squares on a
// full table, in 64 bits, by Gaussian elimination. It calls nothing of the package's.

pub type Vector = List<F64>

pub fn dot(a: [F64], b: [F64]) -> F64 {
  var sum = 0.0
  for p in 0..a.size { sum += a[p] * b[p] }
  sum
}

pub fn confidence(times_chosen: Int, boost: F64) -> F64 { 1 + boost * F64(1 + times_chosen).log2() }

// A score that's nearer to zero than this is 0, and a choice that added less isn't a reason.
pub const cutoff = 0.000001

pub fn score(user: [F64], item: [F64]) -> F64 {
  product = dot(user, item)
  if -cutoff < product < cutoff { 0.0 } else { product }
}

// Returns the x for which `matrix` times x is `side`.
pub fn solution(take matrix: List<Vector>, take side: Vector) -> Vector {
  for i in 0..side.size {
    for other in 0..side.size {
      if other == i { continue }
      factor = matrix[other][i] / matrix[i][i]
      for j in i..side.size { matrix[other][j] -= factor * matrix[i][j] }
      side[other] -= factor * side[i]
    }
  }

  List.filled_by(side.size, i => side[i] / matrix[i][i])
}

// Returns `diagonal` times the identity, plus each profile's outer product times its weight.
pub fn weighted_squares(profiles: [Vector], weights: [F64], diagonal: F64) -> List<Vector> {
  rank = profiles[0].size
  var matrix = List.filled(rank, List.filled(rank, 0.0))
  for i in 0..rank { matrix[i][i] = diagonal }
  for row, profile in profiles {
    if weights[row] == 0 { continue }
    for i in 0..rank {
      for j in 0..rank { matrix[i][j] += weights[row] * profile[i] * profile[j] }
    }
  }

  matrix
}

pub fn chosen_sum(profiles: [Vector], times: [Int], boost: F64) -> Vector {
  var sum = List.filled(profiles[0].size, 0.0)
  for row, profile in profiles {
    if times[row] == 0 { continue }
    for p in 0..sum.size { sum[p] += confidence(times[row], boost) * profile[p] }
  }

  sum
}

// Returns the best profile for someone who was paired with each of `fixed` so many times.
pub fn best_profile(fixed: [Vector], times: [Int], boost: F64, regularization: F64) -> Vector {
  matrix = weighted_squares(fixed, times.map(n => confidence(n, boost)), regularization)
  solution(matrix, chosen_sum(fixed, times, boost))
}

// Returns `best_profile` for each row of `times`. The part of the matrix that they all share is
// only summed once, as in the paper, so that a table of some thousands of rows takes seconds.
pub fn best_profiles(
  fixed: [Vector],
  times: [List<Int>],
  boost: F64,
  regularization: F64,
) -> List<Vector> {
  shared = weighted_squares(fixed, fixed.map(_ => 1.0), regularization)
  times.map(row => {
    weights = row.map(n => if n == 0 { 0.0 } else { confidence(n, boost) - 1 })
    var matrix = weighted_squares(fixed, weights, 0)
    for i in 0..matrix.size {
      for j in 0..matrix.size { matrix[i][j] += shared[i][j] }
    }

    solution(matrix, chosen_sum(fixed, row, boost))
  })
}

// Returns the items' profiles, where `times[user][item]` says how often each pair was chosen.
pub fn trained_items(
  times: [List<Int>],
  take items: List<Vector>,
  sweeps: Int,
  boost: F64,
  regularization: F64,
) -> List<Vector> {
  by_item = List.filled_by(items.size, item => times.map(row => row[item]))
  for _ in 0..sweeps {
    users = best_profiles(items, times, boost, regularization)
    items = best_profiles(users, by_item, boost, regularization)
  }

  items
}

// Returns how much of an item's score is due to each chosen item, given whitened profiles. The
// parts add up to the score.
pub fn contributions(items: [Vector], times: [Int], boost: F64, item: Int) -> Vector {
  matrix = weighted_squares(items, times.map(n => confidence(n, boost) - 1), 1)
  direction = solution(matrix, items[item])
  List.filled_by(items.size, other => {
    if times[other] == 0 {
      0.0
    } else {
      confidence(times[other], boost) * dot(direction, items[other])
    }
  })
}

// Returns one user's score for each item, given whitened profiles.
pub fn scores(items: [Vector], times: [Int], boost: F64) -> Vector {
  matrix = weighted_squares(items, times.map(n => confidence(n, boost) - 1), 1)
  profile = solution(matrix, chosen_sum(items, times, boost))
  items.map(item => score(profile, item))
}
