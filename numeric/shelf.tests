import random
import ./profiles { length }

// Small whole numbers are exact in an F32, so these scores have no rounding.
test "each score is the dot product of two profiles, and is within its block's reach" {
  (rank, item_count) = (each(1, 17), each(1, 64, 65, 257))
  items = Profiles.filled_by(item_count, rank, (item, p) => F32((item * 3 + p * p) % 23 - 11))
  users = Profiles.filled_by(16, rank, (user, p) => F32((user * 5 + p) % 19 - 9))
  lengths = List.filled_by(item_count, item => length(items.row(item)))
  rows = List.filled_by(item_count, item => u32(item)).reversed()
  shelf = Shelf.of(items, lengths, rows)
  expect shelf.blocks.sum(block => block.filled.count_ones()) == item_count

  members: [Size; 4] = [3, 15, 0, 3]
  for place, item in rows {
    (block, at) = (place / block_size, place % block_size)
    var scores = [block_zeros; 16], alone = [block_zeros]
    shelf.score<4>(block, users.vectors, members, edit scores, 1)
    shelf.score<1>(block, users.vectors, [15], edit alone, 0)
    expect alone[0] == scores[15] and shelf.blocks[block].rows[at] == item
    for user in members {
      var expected = F32(0)
      for p in 0..rank { expected += users.at(user, p) * items.at(item, p) }
      expect scores[user][at / lane_count][at % lane_count] == expected
      expect shelf.blocks[..block + 1].all(
        each => each.may_reach(length(users.row(user)), expected)
      )
    }
  }
}

// Profiles that point the same way have a score that's right at the bound. With equal numbers,
// every step of the sum may round up. The smallest scales underflow.
test "no rounding takes a score beyond its block's reach" (seed: Int) {
  var rng = random.new(seed)
  rank = [1, 2, 32, 1024][rng.below(4)]
  scale = F32([1, 1e-10, 1e-19, 1e-21, 1e-22, 3e-23][rng.below(6)])
  for _ in 0..8 {
    (number, spread) = (scale * F32(0.5 + rng.float()), [F32(0), 1][rng.below(2)])
    profile = Profiles.filled_by(1, rank, (_, _) => number * (1 + spread * F32(rng.normal())))
    own_length = length(profile.row(0))
    shelf = Shelf.of(profile, [own_length], [0])
    var scores = [block_zeros]
    shelf.score<1>(0, profile.vectors, [0], edit scores, 0)
    expect shelf.blocks[0].may_reach(own_length, scores[0][0][0])
  }
}

test "a long profile at the end of a shelf keeps every earlier block within reach" {
  items = Profiles.filled_by(200, 1, (row, _) => if row == 199 { 8 } else { 1 })
  rows = List.filled_by(200, row => u32(row))
  shelf = Shelf.of(items, rows.map(row => length(items.row(row))), rows)
  expect shelf.blocks.all(block => block.may_reach(1, 8) and not block.may_reach(1, 9))
}
