test "multiplying gives the matrix product, at ranks around a vector's size" {
  rank = each(1, 15, 16, 17, 33)
  before = Profiles.filled_by(each(0, 1, 513), rank, (row, p) => F32((row + 3 * p) % 7 - 3))
  matrix = Matrix.filled_by(rank, (row, p) => F64((5 * row + p) % 11 - 5))

  var after = copy before
  after.multiply(matrix)
  for row in 0..before.count {
    for column in 0..rank {
      var expected = F32(0)
      for p in 0..rank { expected += before.at(row, p) * F32(matrix.row(p)[column]) }
      expect after.at(row, column) == expected
    }
  }
}
