import random

// With few different scores, there are many ties.
test "the best candidates are the first of a plain sort" (seed: Int) {
  var rng = random.new(seed)
  item_count = [0, 1, 15, 17, 64, 256, 300, 512, 900][rng.below(9)]
  count = [1, 3, 10, 16, 17, 40, 1000, 1 << 56][rng.below(8)]
  catalog = List.filled_by(item_count, row => u32(row))
  items = Profiles.filled_by(item_count, 2, (_, _) => F32(rng.between(-9, 9)))
  lengths = catalog.map(row => shelf.length(items.row(row)))
  stocked = rng.sample(catalog, rng.between(0, item_count))
  stock = Stock.of(
    items,
    lengths,
    if rng.chance(0.8) { stocked.sorted_by(row => -lengths[row]) } else { stocked },
  )
  available = Set.of(rng.sample(catalog, rng.between(item_count / 2, item_count)))

  // The second batch finds whatever the first has left behind.
  var ranker = Ranker.new(stock, lane_count, count)
  for _ in 0..2 {
    chosen = List.filled_by([1, 3, 5, 16][rng.below(4)], _ => rng.sample(catalog, rng.below(20)))
    users = Profiles.filled_by(chosen.size, 2, (_, _) => F32(rng.between(-1, 1)))
    ranker.rank(stock, users.vectors, chosen.size, Links.of(chosen), 0, row => available.has(row))
    for i in 0..chosen.size {
      var expected = List<Candidate>()
      for row in stocked.sorted() {
        if available.has(row) and not chosen[i].has(row) {
          score = users.at(i, 0) * items.at(row, 0) + users.at(i, 1) * items.at(row, 1)
          expected.push(Candidate { row, score })
        }
      }

      expected.sort_with((a, b) => a.score > b.score)
      expect ranker.lists[i] == expected.first_items(count)
    }
  }
}
