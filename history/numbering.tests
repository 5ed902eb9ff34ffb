fn check_against_a_set(ids: [Int]) -> Numbering {
  var numbering = Numbering.new(), plain = Set<Int>()
  for id in ids {
    expect numbering.find(id).map(number => Int(number)) == plain.position(id)
    plain.add(id)
    expect Int(numbering.add(id)) == plain.position(id)
  }

  expect numbering.ids == plain.keys() and Numbering.of(ids).ids == plain.keys()
  numbering
}

test "an id's number is its position in a Set" (ids: [Int]) { _ = check_against_a_set(ids + ids) }

test "ids that all pick the same slot are still told apart" {
  // This undoes the hash's multiplication.
  ids = List.filled_by(100, hash => Int.wrap(u64(hash) *% 0xf1de_83e1_9937_733d))
  expect check_against_a_set(ids + ids).index.crowded.size == 100 - reach
}
