type Key = u32 where it < 5

test "each key's values come together, in their order" (pairs: [(Key, Int)]) {
  var out = List.filled(pairs.size, 0)
  bounds = sort_into(pairs.map(pair => pair.1), pairs.map(pair => u32(pair.0)), 5, edit out)
  expect out == pairs.sorted_by(pair => pair.0).map(pair => pair.1)
  expect bounds == List.filled_by(6, key => pairs.count(pair => pair.0 < key))
}
