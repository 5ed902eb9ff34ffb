import random
import ../choices { ItemId }
import ../numeric/links { links_from }
import ../numeric/profiles { Profiles }
import ../tests/helpers { plain_vector }
import ../tests/plain
import ./evidence { least_evidence }
import ./stock { Listed }

// With few different scores, there are many ties. The scales are powers of two, so nothing is
// rounded. The small ones put some or all of a person's scores under the cutoff.
test "the best candidates are the first of a plain sort" (seed: Int) {
  var rng = random.new(seed)
  item_count = [0, 1, 15, 17, 64, 256, 300, 512, 900, 1500][rng.below(10)]
  count = [1, 3, 10, 16, 17, 40, 1000, 1 << 56][rng.below(8)]
  catalog = List.filled_by(item_count, row => u32(row))
  long_share = [1.0, 1.0, 0.2, 0.01][rng.below(4)]
  sizes = catalog.map(_ => F32(if rng.chance(long_share) { 1.0 } else { 0.5.powi(22) }))
  items = Profiles.filled_by(item_count, 2, (row, _) => sizes[row] * F32(rng.between(-9, 9)))
  lengths = catalog.map(row => length(items.row(row)))
  stocked = rng.sample(catalog, rng.between(0, item_count))
  stock = Stock.of(
    items,
    lengths,
    if rng.chance(0.8) { stocked.sorted_by(row => -lengths[row]) } else { stocked },
  )
  ids = catalog.map(row => Int(row))
  available = Set.of(rng.sample(ids, rng.between(item_count / 2, item_count)).map(id => ItemId(id)))

  // The second batch finds whatever the first has left behind.
  var picker = Picker.new(stock, lane_count, count)
  for _ in 0..2 {
    histories = List.filled_by([1, 3, 5, 16][rng.below(4)], _ => rng.sample(catalog, rng.below(20)))
    scales = histories.map(_ => F32(0.5.powi([0, 0, 2, 22, 23, 24, 30][rng.below(7)])))
    users = Profiles.filled_by(histories.size, 2, (i, _) => scales[i] * F32(rng.between(-1, 1)))
    availability: Availability = :only(Listed { ids, available })
    linked = links_from(histories)
    rows = List.filled_by(histories.size, i => linked.row(i))
    picker.pick(stock, availability, users.vectors, rows, count)
    for i in 0..histories.size {
      var expected = List<Candidate>()
      for row in stocked.sorted() {
        if available.has(ItemId(row)) and not histories[i].has(row) {
          score = plain.score(plain_vector(users.numbers(i)), plain_vector(items.numbers(row)))
          expected.push(Candidate { row, score: F32(score) })
        }
      }

      expected.sort_with((a, b) => a.score > b.score)
      expect picker.lists[i] == expected.first_items(count)
    }
  }
}

// The later rows are a little longer, so they're searched first. But every score is rounded up to
// the same number, which is more than the product of any two lengths, and a tie goes to row 0.
test "the search goes on while rounding or underflow could make a tie" {
  (user_number, item_number, step) = each(
    (F32(0.75), F32.from_bits(0x3fc0_0001), F32(0)),  // This one is rounded to 24 bits.
    (F32(1e-23), F32(1e-22), F32(1e-26)),             // This one is rounded to the least F32.
  )
  items = Profiles.filled_by(700, 1, (row, _) => item_number + F32(row) * step)
  rows = List.filled_by(700, row => u32(row))
  lengths = rows.map(row => length(items.row(row)))
  score = user_number * item_number
  expect rows.all(row => user_number * items.at(row, 0) == score)
  expect lengths.all(own => own * F64(user_number) < F64(score))

  shown = if score < plain.cutoff { F32(0) } else { score }
  (stock, count) = (Stock.of(items, lengths, rows.reversed()), each(1, 17))
  var picker = Picker.new(stock, 1, count)
  user = Profiles.filled_by(1, 1, (_, _) => user_number)
  picker.pick(stock, :all, user.vectors, [Row { to: [], strengths: [] }], count)
  expect picker.lists[0] == rows[..count].map(row => Candidate { row, score: shown })
}

// The product of the lengths is under the cutoff, but the score is rounded up to it.
test "a score that rounding lifts to the cutoff isn't taken for 0" {
  (user_number, item_number) = (F32(0.75), least_evidence / 0.75)
  expect F64(user_number) * F64(item_number) < F64(least_evidence)

  items = Profiles.filled_by(2, 1, (row, _) => if row == 1 { item_number } else { 0 })
  stock = Stock.of(items, [0, item_number], [1, 0])
  var picker = Picker.new(stock, 1, 1)
  user = Profiles.filled_by(1, 1, (_, _) => user_number)
  picker.pick(stock, :all, user.vectors, [Row { to: [], strengths: [] }], 1)
  expect picker.lists[0] == [Candidate { row: 1, score: least_evidence }]
}

test "an item whose score isn't finite goes last, and isn't lost" {
  odd = each(F32.nan(), F32.infinity(), -F32.infinity())
  items = Profiles.filled_by(3, 1, (row, _) => [odd, -1, 1][row])
  (stock, count) = (Stock.of(items, [1, 1, 1], [0, 1, 2]), each(3, 17))
  var picker = Picker.new(stock, 1, count)
  user = Profiles.filled_by(1, 1, (_, _) => 1)
  picker.pick(stock, :all, user.vectors, [Row { to: [], strengths: [] }], count)
  expect picker.lists[0].map(each => each.row) == [2, 1, 0]
}
