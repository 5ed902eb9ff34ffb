test "repeats become one link, with diminishing weight" {
  links = Links.of([links_to([7, 2, 7, 7], 5), links_to([], 5)])
  expect links.count() == 2 and links.row(1).is_empty()
  expect links.row(0) == [Link { to: 2, weight: 5 }, Link { to: 7, weight: 10 }]
}

type Column = u32 where it < 6

test "transposing keeps each link and its weight" (rows: List<List<Column>>) {
  links = Links.of(rows.map(row => links_to(row.map(column => u32(column)), 1)))
  other = links.transposed(6)
  expect other.count() == 6
  for row in 0..rows.size {
    for link in links.row(row) { expect other.row(link.to).has(Link { ..link, to: u32(row) }) }
  }

  expect other.transposed(rows.size) == links
}
