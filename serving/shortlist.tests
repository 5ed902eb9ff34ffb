test "zeros of either sign tie, in a short list and a long one" {
  var shortlist = Shortlist.new(each(5, 17)), best = List<Candidate>()
  for (row, score) in [(9, F32(0)), (4, -1), (3, -0.0), (1, 0), (7, 0.5)] {
    shortlist.offer(u32(row), score)
  }

  shortlist.finish(edit best)
  expect best.map(each => each.row) == [7, 1, 3, 9, 4]
  expect best.map(each => each.score) == [0.5, 0, 0, 0, -1]
}

// 1e-6 is rounded down in an F32, so that score is nearer to zero than 0.000001.
test "the cutoff is at 0.000001 on either side" {
  (under, over) = (F32(1e-6), F32(1e-6).nextafter(1))
  var shortlist = Shortlist.new(each(5, 17)), best = List<Candidate>()
  for (row, score) in [(0, -over), (1, -under), (2, F32(1e-10)), (3, under), (4, over)] {
    shortlist.offer(u32(row), score)
  }

  shortlist.finish(edit best)
  expect best.map(each => each.row) == [4, 1, 2, 3, 0]
  expect best.map(each => each.score.bits()) == [over.bits(), 0, 0, 0, (-over).bits()]
}
