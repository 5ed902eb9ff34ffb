import ../history/numbering { Numbering }
import ../numeric/profiles { Profiles }
import ../tests/helpers { items_below }

test "a chosen item that doesn't count moves no score, and isn't offered" {
  items = Profiles.filled_by(4, 1, (row, _) => 0.5 - 0.1 * F32(row))
  known = Catalog.new(Numbering.of([0, 1, 2, 3]), items, 4)
  stock = known.stock(items_below(4))
  (counted, history) = (Row { to: [3], strengths: [] }, Row { to: [1, 3], strengths: [] })

  people = [PastLinks.of(counted), PastLinks { history, counted }]
  var line = Lineup.new(known, stock, people, 4)
  var lists = List.filled(2, List<shortlist.Candidate>())
  for turn in 0..2 {
    (at, lane) = (line.order[turn], line.lane_for(turn))
    lists[at] = line.picker.lists[lane]
  }

  expect lists[0].map(each => each.row) == [0, 1, 2] and lists[0].all(each => each.score > 0)
  expect lists[1] == [lists[0][0], lists[0][2]]
}
