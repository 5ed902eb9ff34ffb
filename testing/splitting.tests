import ../tests/helpers { choice }

// Each of 50 users has chosen each of 40 items. Some ids are negative.
fn grid() -> List<Choice> { List.filled_by(2000, i => choice(i / 40 - 25, i % 40 - 20)) }

test "about the given share is held back, from every user and every item" {
  split = Split.at_random(grid(), 0.25)
  expect 450 <= split.held_back.size <= 550 and split.training.size + split.held_back.size == 2000
  for part in [split.training, split.held_back] {
    expect Set.of(part.map(each => each.user)).size == 50
    expect Set.of(part.map(each => each.item)).size == 40
  }

  expect Split.at_random(grid(), 0.25, seed: 1).held_back != split.held_back
  expect Split.at_random(grid(), 0).held_back.is_empty()
  expect Split.at_random(grid(), 1).training.is_empty()
}

test "a pair's repeats all go to one side" (user: Int, item: Int, seed: Int) {
  split = Split.at_random(List.filled(5, choice(user, item)), 0.5, seed)
  expect split.training.size == 5 or split.held_back.size == 5
}

test "a later choice that repeats an earlier one isn't tested on" {
  split = Split.by_time([choice(1, 1)], [choice(1, 1), choice(1, 2), choice(2, 1)])
  expect split.training == [choice(1, 1)] and split.held_back == [choice(1, 2), choice(2, 1)]
}

test "marked choices are kept in order, across the parts" {
  choices = List.filled_by(2 * part_size + 7, at => choice(at, -at))
  step = each(3, part_size + 5)
  expect those_marked(choices, choices.map(each => Int(each.user) % step == 0), true)
    == choices.filter(each => Int(each.user) % step == 0)
}
