test "repeats become one link, with diminishing weight" {
  var links = Links.new()
  links.add_row([7, 2, 7, 7], 5)
  links.add_row([], 5)
  expect links.count() == 2 and links.row(1).is_empty()
  expect links.row(0) == [Link { to: 2, weight: 5 }, Link { to: 7, weight: 10 }]
}

type Column = u32 where it < 6

test "transposing keeps each link and its weight" (rows: List<List<Column>>) {
  var links = Links.new()
  for row in rows { links.add_row(row.map(column => u32(column)), 1) }

  other = links.transposed(6)
  expect other.count() == 6
  for row in 0..rows.size {
    for link in links.row(row) { expect other.row(link.to).has(Link { ..link, to: u32(row) }) }
  }

  expect other.transposed(rows.size) == links
}
