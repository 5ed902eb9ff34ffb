import random
import tastes { Accuracy, Choice, Comparison, ItemId, NothingToTest, Settings, Split, UserId }
import ./helpers { choice, items_below }
import ./samples { nine_choices, three_tastes, two_groups }

test "bestsellers leave out what's unavailable or already chosen" {
  model = tastes.train(two_groups(), Settings { rank: 2 })
  expect model.bestsellers(UserId(9), items_below(7), 3) == [ItemId(5), ItemId(0), ItemId(1)]
  expect model.bestsellers(UserId(0), items_below(4), 3) == [ItemId(0)]
  expect model.bestsellers(UserId(0), items_below(8), 0).is_empty()
}

test "a comparison that's worked out by hand" {
  later = [
    choice(0, 0),  // Only the personal list finds these two.
    choice(1, 1),
    choice(1, 1),   // A repeat counts once.
    choice(1, 8),   // Training never saw this item.
    choice(8, 4),   // Both lists find this.
    choice(2, 50),  // This is unavailable, so user 2 isn't tested.
    choice(77, 5),  // A newcomer gets the top bestseller, which is item 4.
  ]
  result =
    tastes.compare(Split.by_time(two_groups(), later), items_below(9), 1, Settings { rank: 2 })
  expect result == Comparison {
    users: 4,
    choices: 5,
    personal: Accuracy { hits: 3, recall: 0.6, hit_rate: 0.75, items_offered: 3 },
    bestsellers: Accuracy { hits: 1, recall: 0.2, hit_rate: 0.25, items_offered: 1 },
  }

  expect "{result}" == """
    Held back: 5 choices by 4 users
                 choices found  users with a hit  items offered
    personal             60.0%             75.0%              3
    bestsellers          20.0%             25.0%              1
    """
}

test "personal lists beat bestsellers when tastes differ" {
  split = Split.at_random(three_tastes(5, 150, 45), 0.2)
  result = tastes.compare(split, items_below(45), 8, Settings { rank: 3 })
  expect result.personal.hits > 2 * result.bestsellers.hits
}

// If the held-back choices leaked, their item would be the bestseller, and on everyone's list.
test "an item that only the held-back choices have is offered to nobody" {
  split = Split.by_time(two_groups(), List.filled_by(20, user => choice(user, 8)))
  result = tastes.compare(split, items_below(9), 9, Settings { rank: 2 })
  expect result.personal.hits == 0 and result.personal.items_offered == 8
  expect result.bestsellers.hits == 0 and result.bestsellers.items_offered == 8
}

test "changing the held-back choices leaves the model as it was" (seed: Int) {
  history = three_tastes(seed, 20, 12)
  split = Split.at_random(history, 0.3, seed)
  extra = Split.at_random(three_tastes(seed +% 1, 30, 18), 0.3, seed).held_back
  changed = Split.at_random(extra + split.training + extra, 0.3, seed)
  settings = Settings { rank: 3, sweeps: 2 }
  (model, other) =
    (tastes.train(split.training, settings), tastes.train(changed.training, settings))
  for item in items_below(18) { expect model.item_profile(item) == other.item_profile(item) }
}

test "there has to be something to test on" {
  later = each([choice(0, 1)], [choice(0, 99)])
  expect tastes.compare(
    Split.by_time(two_groups(), later),
    items_below(8),
    3,
  ) fails NothingToTest {}
}

const nothing_found = Accuracy { hits: 0, recall: 0, hit_rate: 0, items_offered: 0 }

test "with no earlier choices, neither list has anything to offer" {
  result = tastes.compare(Split.by_time([], [choice(1, 5)]), Set.of([ItemId(5)]), 3)
  expect result.personal == nothing_found and result.bestsellers == nothing_found
  expect "{result}".lines()[0] == "Held back: 1 choice by 1 user"
}

test "holding back everything finds nothing, and holding back nothing is refused" {
  (all, settings) = (items_below(100), Settings { rank: 2 })
  expect tastes.compare(Split.at_random(nine_choices(), 1), all, 3, settings)
    == Comparison { users: 4, choices: 9, personal: nothing_found, bestsellers: nothing_found }
  expect tastes.compare(Split.at_random(nine_choices(), 0), all, 3, settings) fails NothingToTest {}
  expect "{NothingToTest {}}" == "no held-back choice is of an available item"
}

// Works out a comparison from the package's other calls, one user at a time.
fn plain_comparison(
  split: Split,
  available: Set<ItemId>,
  count: Size,
  settings: Settings,
) -> Comparison {
  model = tastes.train(split.training, settings)
  wanted = Set.of(split.held_back.filter(each => available.has(each.item)))
  users = Set.of(wanted.map(each => each.user)).keys()
  personal = users.map(user => model.suggest(user, available, count).map(each => each.item))
  Comparison {
    users: users.size,
    choices: wanted.size,
    personal: plain_accuracy(users, personal, wanted),
    bestsellers: plain_accuracy(
      users,
      users.map(user => model.bestsellers(user, available, count)),
      wanted,
    ),
  }
}

fn plain_accuracy(users: [UserId], lists: [List<ItemId>], wanted: Set<Choice>) -> Accuracy {
  found = List.filled_by(users.size, at => {
    lists[at].count(item => wanted.has(Choice { user: users[at], item }))
  })

  Accuracy {
    hits: found.sum(),
    recall: F64(found.sum()) / F64(wanted.size),
    hit_rate: F64(found.count(hits => hits > 0)) / F64(users.size),
    items_offered: Set.of(lists.flatten()).size,
  }
}

test "a comparison is what the lists of a trained model add up to" (seed: Int) {
  var rng = random.new(seed)
  split = Split.by_time(three_tastes(seed, 30, 24), three_tastes(seed +% 1, 40, 30))
  available = items_below(30).filter(_ => rng.chance(0.8))
  (count, settings) = ([0, 1, 5, 17, 100][rng.below(5)], Settings { rank: 3, sweeps: 1 })
  expect tastes.compare(split, available, count, settings)
    == plain_comparison(split, available, count, settings)
}
