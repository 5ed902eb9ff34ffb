// Small whole numbers are exact in an F32, so these products have no rounding.
test "a tile is part of a matrix product" (small: u8) {
  depth = Int(small)
  var left = List.filled(depth, zeros), right = List.filled(depth, zeros)
  for p in 0..depth {
    for k in 0..lane_count {
      left[p][k] = F32((p * 3 + k) % 7 - 3)
      right[p][k] = F32((p + k * 5) % 11 - 5)
    }
  }

  sums = tile<4, lane_count>(left, 8, right)
  for r in 0..4 {
    for k in 0..lane_count {
      var expected = F32(0)
      for p in 0..depth { expected += left[p][8 + r] * right[p][k] }
      expect sums[r][k] == expected
    }
  }
}
