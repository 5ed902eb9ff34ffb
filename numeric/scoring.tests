// Small whole numbers are exact in an F32, so these scores have no rounding.
test "each score is the dot product of two profiles" {
  (rank, item_count, user_count) = (each(1, 17), each(1, 256, 257), each(1, 2, 16))
  items = Profiles.filled_by(item_count, rank, (item, p) => F32((item * 3 + p * p) % 23 - 11))
  var users = List.filled(rank, zeros)
  for p in 0..rank {
    for user in 0..lane_count { users[p][user] = F32((user * 5 + p) % 19 - 9) }
  }

  panels = ItemPanels.of(items)
  var scores = no_scores
  for item in 0..item_count {
    if item % block_size == 0 {
      panels.score_block(item / block_size, users, user_count, edit scores)
    }

    for user in 0..user_count {
      var expected = F32(0)
      for p in 0..rank { expected += users[p][user] * items.at(item, p) }
      expect scores[user][item % block_size / lane_count][item % lane_count] == expected
    }
  }
}
