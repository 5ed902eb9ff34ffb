test "zeros of either sign tie, in a short list and a long one" {
  var shortlist = Shortlist.new(each(5, 17)), best = List<Candidate>()
  for (row, score) in [(9, F32(0)), (4, -1), (3, -0.0), (1, 0), (7, 0.5)] {
    shortlist.offer(u32(row), score)
  }

  shortlist.finish(edit best)
  expect best.map(each => each.row) == [7, 1, 3, 9, 4]
  expect best.map(each => each.score) == [0.5, 0, 0, 0, -1]
}
