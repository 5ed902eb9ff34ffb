import random
import ../numeric/lanes { zeros }
import ../numeric/profiles { Profiles }

// With few different scores, there are many ties.
test "the best candidates are the first of a plain sort" (seed: Int) {
  var rng = random.new(seed)
  item_count = [0, 1, 15, 17, 256, 300][rng.below(6)]
  count = [0, 1, 3, 10, 1000, 1 << 56][rng.below(6)]
  catalog = List.filled_by(item_count, row => ItemId(1000 - row))
  items = Profiles.filled_by(item_count, 1, (_, _) => F32(rng.between(-9, 9)))
  available = Set.of(rng.sample(catalog, rng.between(0, item_count)))
  chosen = List.filled_by([1, 3, 16][rng.below(3)], _ => rng.sample(catalog, rng.below(20)))
  var users = [zeros]
  for edit number in users[0] { number = F32(rng.between(-1, 1)) }

  lists = best_candidates(ItemPanels.of(items), users, Set.of(catalog), available, chosen, count)
  expect lists.size == chosen.size
  for i, list in lists {
    var expected = List<Candidate>()
    for row, item in catalog {
      if available.has(item) and not chosen[i].has(item) {
        expected.push(Candidate { item, row, score: users[0][i] * items.at(row, 0) })
      }
    }

    expected.sort_with((a, b) => a.score > b.score)
    expect list == expected.first_items(count)
  }
}
