// Each row has a link to each different number in its list. Other modules' tests use this too.
pub fn links_from(rows: [List<u32>]) -> Links {
  var links = Links.new()
  for row in rows { links.add_choices(copy row) }
  links
}

test "repeats become one link, with diminishing strength" {
  links = links_from([[7, 9, 2, 7, 7], []])
  expect links.count() == 2 and links.row(1).to.is_empty()
  row = links.row(0)
  expect row.to == [2, 9, 7] and [0, 1, 2].map(link => row.strength(link)) == [1, 1, 2]
}

type Column = u32 where it < 6

test "transposing keeps each link and its strength" (rows: List<List<Column>>) {
  links = links_from(rows.map(row => row.map(column => u32(column))))
  other = links.transposed(6)
  expect other.count() == 6
  for at in 0..rows.size {
    row = links.row(at)
    for link, to in row.to {
      back = other.row(to)
      expect back.to.find(u32(at)) is some(i) and back.strength(i) == row.strength(link)
    }
  }

  expect other.transposed(rows.size) == links
}

test "a strength is the logarithm of one more than the repeats, however many" {
  times = each(2, 63, 64, 1000)
  expect links_from([List.filled(times, 5)]).row(0).strengths == [F32(1 + times).log2()]
}

test "a table that's filled in several parts is the same" {
  rows = List.filled_by(9000, row => List.filled_by(row % 5, at => u32(row * at % 4)))
  var joined = Links.new()
  for part in rows.chunks(4001) { joined.extend(links_from(part)) }
  expect joined == links_from(rows)
}

test "a table that's transposed in several bands and parts is the plain one" {
  rows = List.filled_by(300, row => List.filled_by(row % 90, at => u32(row * at % 1100)))
  var columns = List.filled(1100, List<u32>())
  for row, chosen in rows {
    for column in chosen { columns[column].push(u32(row)) }
  }

  expect links_from(rows).transposed(1100) == links_from(columns)
}
