import ../tests/helpers { items_below }
import ../tests/samples { three_tastes }

test "each candidate gets the comparison that it would by itself" (seed: Int) {
  split = Split.by_time(three_tastes(seed, 30, 24), three_tastes(seed +% 1, 40, 30))
  available = items_below(30).filter(item => Int(item) % 4 != 0)
  (first, last) =
    (Settings { rank: 3, sweeps: 1 }, Settings { rank: 17, sweeps: 2, boost: 20, seed })
  broken = Settings { rank: 40, regularization: 1e-300 }
  expect compare_each(split, available, 5, [first, broken, last])
    == [some(compare(split, available, 5, first)), none, some(compare(split, available, 5, last))]
}

test "without settings, both rows of a comparison are the bestsellers'" (seed: Int) {
  split = Split.by_time(three_tastes(seed, 30, 24), three_tastes(seed +% 1, 40, 30))
  available = items_below(30).filter(item => Int(item) % 4 != 0)
  count = each(1, 5, 17)
  usual = compare(split, available, count, Settings { rank: 3, sweeps: 1 })
  expect compare(split, available, count, none)
    == Comparison { ..usual, personal: usual.bestsellers }
}
