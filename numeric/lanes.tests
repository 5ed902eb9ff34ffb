test "transposing puts each column in its lane" {
  var columns = zero_square
  for k in 0..lane_count {
    for r in 0..lane_count { columns[k][r] = F32(100 * k + r) }
  }

  rows = transposed(k => columns[k])
  for r in 0..lane_count {
    for k in 0..lane_count { expect rows[r][k] == F32(100 * k + r) }
  }
}
