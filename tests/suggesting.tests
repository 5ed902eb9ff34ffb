import random
import tastes { Choice, ItemId, Settings, TooLittleRegularization, UserId }
import ./helpers { choice, ids, items_below, plain_vector }
import ./plain
import ./samples { three_tastes, two_groups }

test "each user is offered what the rest of their group chose" {
  model = tastes.train(two_groups(), Settings { rank: 2 })
  for user in 0..20 {
    missing = if user < 8 { user % 4 } else { 4 + user % 4 }
    expect ids(model.suggest(UserId(user), items_below(8), 1)) == [missing]
  }
}

test "a stranger gets the bestsellers, which count people and not repeats" {
  history = [choice(1, 5), choice(1, 5), choice(1, 5), choice(1, 7), choice(2, 7), choice(2, 3)]
  expect ids(tastes.train(history).suggest(UserId(9), items_below(8), 5)) == [7, 3, 5]
}

test "a list is short or empty when little is left" {
  model = tastes.train(two_groups(), Settings { rank: 2 })
  expect ids(model.suggest(UserId(0), items_below(4), 10)) == [0]
  expect model.suggest(UserId(0), Set(), 10).is_empty()
  expect model.suggest(UserId(0), items_below(8), 0).is_empty()
  expect tastes.train([]).suggest(UserId(0), items_below(8), 10).is_empty()
}

test "ids can be any numbers" {
  (low, high) = (Int.min_value(), Int.max_value())
  model = tastes.train([choice(low, low), choice(high, low), choice(high, high)])
  expect ids(model.suggest(UserId(low), Set.of([ItemId(low), ItemId(high)]), 5)) == [high]
}

test "the order of the choices changes nothing" (seed: Int) {
  history = three_tastes(seed, 20, 12)
  var shuffled = copy history, rng = random.new(seed)
  rng.shuffle(edit shuffled)
  settings = Settings { rank: 3, sweeps: 2 }
  (model, other) = (tastes.train(history, settings), tastes.train(shuffled, settings))
  for item in items_below(12) { expect model.item_profile(item) == other.item_profile(item) }
}

test "a regularization that rounding would swamp is refused" {
  expect tastes.train([choice(1, 1)], Settings {
    regularization: 1e-30,
  }) fails TooLittleRegularization {}

  expect "{TooLittleRegularization {}}" == "the regularization is too small for this history"
}

test "a regularization that leaves nothing of the profiles gives the bestsellers" {
  model = tastes.train(two_groups(), Settings { regularization: each(1e9, F64.max_value()) })
  expect ids(model.suggest(UserId(0), items_below(8), 5)) == [4, 5, 6, 7, 0]
}

test "a score is the dot product of the two profiles" {
  var model = tastes.train(three_tastes(1, 30, 24), Settings { rank: 5 })

  // A choice that's made after training moves the profile, as it does the scores.
  for item in 0..each(0, 3) { model.record(choice(4, item)) }
  user = plain_vector(model.user_profile(UserId(4)))
  for suggestion in model.suggest(UserId(4), items_below(24), 24) {
    item = model.item_profile(suggestion.item) else panic("a suggested item has a profile")
    expect plain.dot(user, plain_vector(item)).is_near(suggestion.score, 1e-6)
  }

  expect model.item_profile(ItemId(24)) is none
}

test "a newcomer is served from their choices alone" {
  model = tastes.train(two_groups(), Settings { rank: 2 })
  expect ids(model.suggest_for_newcomer([ItemId(0), ItemId(2)], items_below(8), 2)).sorted()
    == [1, 3]
  expect model.suggest_for_newcomer(model.history(UserId(3)), items_below(8), 5)
    == model.suggest(UserId(3), items_below(8), 5)
}

test "an item that training didn't see is neither offered nor a clue" {
  model = tastes.train(two_groups(), Settings { rank: 2 })
  expect ids(model.suggest_for_newcomer([ItemId(99)], items_below(100), 100))
    == [4, 5, 6, 7, 0, 1, 2, 3]
}

test "a recorded choice counts at once, for that user alone" {
  var model = tastes.train(two_groups(), Settings { rank: 2 })
  before = model.suggest(UserId(1), items_below(8), 8)
  for item in [0, 1, 2] { model.record(choice(77, item)) }
  model.record(choice(0, 0))

  expect model.users().size == 21 and model.users().last() == UserId(77)
  expect ids(model.suggest(UserId(77), items_below(8), 1)) == [3]
  expect model.suggest(UserId(0), items_below(4), 8).is_empty()
  expect model.suggest(UserId(1), items_below(8), 8) == before
}

test "serving many users together gives each their own list" {
  var model = tastes.train(three_tastes(2, 40, 30), Settings { rank: 4, sweeps: 3 })
  for user in [7, 21, 21, 42] { model.record(choice(user, user % 25)) }

  // Some users come twice, some are strangers, and some have chosen more since training.
  users = List.filled_by(each(0, 1, 16, 17, 50), i => UserId(i * 7 % 45))
  expect model.suggest_for_each(users, items_below(25), 4)
    == users.map(user => model.suggest(user, items_below(25), 4))
}

// Under one user for every 256 items, they're served one by one. So four users are the first group.
test "a few users in a large catalog each get their own list" {
  history = List.filled_by(1100, item => choice(item % 11, item))
    + List.filled_by(220, at => choice(at % 11, at * 7 % 60))
  var model = tastes.train(history, Settings { rank: 2, sweeps: 1 })
  model.record(choice(2, 1))

  users = [7, 2, 99, 0].map(user => UserId(user))
  available = items_below(each(40, 1100))
  own = users.map(user => model.suggest_for_newcomer(model.history(user), available, 5, 2))
  expect own.all(list => list.size == 5 and own.count(other => other == list) == 1)
  for size in 1..=4 {
    expect model.suggest_for_each(users[..size], available, 5, 2) == own[..size]
  }
}

// Most items have one chooser and a few have many, so the profiles' lengths vary widely.
fn long_tail(item_count: Int) -> List<Choice> {
  var rng = random.new(1), history = List.filled_by(item_count, item => choice(item % 60, item))
  for _ in 0..item_count / 3 {
    history.push(choice(rng.below(60), (F64(item_count) * rng.float().powi(6)).to_int_clamped()))
  }

  history
}

// A search for every item can't stop early, so it shows what a shorter one should have found.
test "a short list is the start of the list of everything" {
  model = tastes.train(long_tail(12_000), Settings { rank: 3, sweeps: 1 })
  users = List.filled_by(48, user => UserId(user))
  for step in [17, 2] {
    rising = List.filled_by(12_000 / step, at => ItemId(at * step)).sorted_by(item => {
      profile = plain_vector(model.item_profile(item) else panic("every item was chosen"))
      plain.dot(profile, profile)
    })

    // Up to a sixteenth of the catalog is searched in the Set's own order, and its first 512 items
    // are always scored. Here the shortest profiles come next, and hide the longest.
    available = Set.of(rising[128..640] + rising[..128] + rising[640..])
    together = model.suggest_for_each(users, available, 5, 0)
    for at, user in users[..6] {
      everything = model.suggest(user, available, available.size, 0)
      expect together[at] == everything[..5]
      for count in [5, 20] {
        expect model.suggest(user, available, count, 0) == everything[..count]
      }
    }
  }
}

type Few = Int where 0 <= it < 7
type Pair { user: Few, item: Few }

test "every list is fair, full and in order" (
  past: [Pair],
  since: [Pair],
  stock: [Few],
  count: Few,
) {
  var model = tastes.train(past.map(p => choice(p.user, p.item)), Settings { rank: 2, sweeps: 2 })
  for p in since { model.record(choice(p.user, p.item)) }

  available = Set.of(stock.map(item => ItemId(item)))
  for user, list in model.suggest_for_each(
    List.filled_by(7, user => UserId(user)),
    available,
    count,
  ) {
    allowed = Set.of(stock).filter(item => {
      pair = Pair { user, item }
      past.any(p => p.item == item) and not past.has(pair) and not since.has(pair)
    })

    expect list.size == min(count, allowed.size) and Set.of(ids(list)).size == list.size
    for at, suggestion in list {
      expect Few.of(Int(suggestion.item)) is some(item) and allowed.has(item)
      expect at == 0 or list[at - 1].score >= suggestion.score
    }
  }
}
