test "repeats become one link, with diminishing strength" {
  links = Links.of([[7, 9, 2, 7, 7], []])
  expect links.count() == 2 and links.row(1).to.is_empty()
  row = links.row(0)
  expect row.to == [2, 9, 7] and [0, 1, 2].map(link => row.strength(link)) == [1, 1, 2]
}

type Column = u32 where it < 6

test "transposing keeps each link and its strength" (rows: List<List<Column>>) {
  links = Links.of(rows.map(row => row.map(column => u32(column))))
  other = links.transposed(6)
  expect other.count() == 6
  for at in 0..rows.size {
    row = links.row(at)
    for link, to in row.to {
      back = other.row(to)
      expect back.to.find(u32(at)) is some(i) and back.strength(i) == row.strength(link)
    }
  }

  expect other.transposed(rows.size) == links
}
