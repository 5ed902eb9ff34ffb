import random
import ./profiles { Profiles }
import ./quick { whiten }

test "whitening turns the shared matrix into the identity" {
  rank = each(1, 5, 16, 20)
  var rng = random.new(2)
  before = Profiles.filled_by(each(0, 3, 70, 1030), rank, (_, _) => F32(rng.normal()))
  var after = copy before
  var from = Coordinates.original(rank)
  if each(false, true) {
    var other = Profiles.filled_by(9, rank, (_, _) => F32(rng.normal()))
    from = whiten(edit other, from, 3).coordinates
  }

  back = whiten(edit after, from, 0.5).coordinates.back

  // In the new coordinates, YᵀY is ZᵀZ, and λI is λ times `back` times its transpose.
  for i in 0..rank {
    for j in 0..rank {
      var sum = 0.0
      for row in 0..after.count { sum += F64(after.at(row, i)) * after.at(row, j) }
      for p in 0..rank { sum += 0.5 * back.row(i)[p] * back.row(j)[p] }
      expect sum.is_near(if i == j { 1 } else { 0 }, 1e-5)
    }
  }
}

test "profiles that rounding or an overflow has spoiled are refused" {
  number = each(F32(1e6), F32.infinity(), F32.nan())
  var profiles = Profiles.filled_by(2, 2, (_, _) => number)
  expect whiten(edit profiles, Coordinates.original(2), 1) fails TooLittleRegularization {}
}
