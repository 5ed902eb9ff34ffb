import random
import tastes { Choice, ItemId, Recommender, Settings, Suggestion, UserId }
import ./helpers {
  choice, ids, item_table_with_gaps, items_below, items_from, plain_vector, reasons_of, unscored,
}
import ./plain
import ./samples { clubs, nine_choices, primes, three_tastes }
import ./tables { boxed_sets, history_of }

const giver = UserId(0)

fn club_model() -> Recommender { tastes.train(clubs(), Settings { rank: 4 }) }

fn all_score(list: [Suggestion], size: Int, score: F32) -> Bool {
  list.size == size and list.all(each => each.score.is_near(score, 0.001))
}

test "a present stops counting, and counts as a first choice if it's chosen again" {
  var model = club_model()
  (profile, available) = (model.user_profile(giver), items_from(31, 40))
  for (times, score) in [(3, F32(0.478)), (1, F32(0.337))] {
    for _ in 0..times { model.record(choice(0, 30)) }
    swayed = model.suggest(giver, available, 3, 10)
    expect all_score(swayed, 3, score) and swayed.all(each => reasons_of(each)[0] == 30)

    model.disregard(choice(0, 30))
    list = model.suggest(giver, available, 3, 10)
    expect all_score(list, 3, 0.001)
    expect list.all(each => reasons_of(each).sorted() == [0, 1, 2, 3, 4])
    expect model.user_profile(giver) == profile
  }
}

test "a choice from before training stops counting, in one list or in everyone's" {
  var model = club_model()
  available = items_from(5, 10)
  before = model.suggest(giver, available, 5, 10)
  expect all_score(before, 5, 0.810) and ids(before).sorted() == [5, 6, 7, 8, 9]

  model.disregard(choice(0, 0))
  list = model.suggest(giver, available, 5, 10)
  expect all_score(list, 5, 0.745) and ids(list).sorted() == [5, 6, 7, 8, 9]
  for each in list {
    expect reasons_of(each).sorted() == [1, 2, 3, 4]
    expect each.reasons.all(reason => reason.contribution.is_near(0.186, 0.001))
  }

  lists = model.suggest_for_each(model.users(), available, 5, 10)
  expect model.users()[0] == giver and lists[0] == list

  model.disregard(choice(0, 0))
  expect model.suggest_for_each(model.users(), available, 5, 10) == lists
}

test "someone with no other choices gets the bestsellers" {
  var model = club_model()
  for item in 0..5 { model.disregard(choice(0, item)) }
  expect model.user_profile(giver) == [0, 0, 0, 0]
  expect model.suggest(giver, items_from(10, 40), 3) == unscored([10, 11, 12])
  expect model.suggest_for_each([giver], items_from(10, 40), 3) == [unscored([10, 11, 12])]
}

test "disregarding what wasn't chosen does nothing, even to a later choice" {
  var model = club_model()
  for unmade in [choice(0, 5), choice(0, 99), choice(5000, 0)] { model.disregard(unmade) }
  list = model.suggest(giver, items_below(40), 5)
  expect all_score(list, 5, 0.810) and ids(list).sorted() == [5, 6, 7, 8, 9]
  expect model.users().size == 1008

  model.record(choice(0, 5))
  six = model.suggest(giver, items_below(40), 5, 10).first_where(each => each.item == ItemId(6))
    else panic("item 6 is in the club")
  expect six.score.is_near(0.861, 0.001) and reasons_of(six).sorted() == [0, 1, 2, 3, 4, 5]
}

test "the items, the bestsellers and other people's lists stay as they were" {
  (before, all) = (club_model(), items_below(40))
  var model = copy before
  for made in clubs() {
    if made.item == ItemId(0) { model.disregard(made) }
  }

  for item in all { expect model.item_profile(item) == before.item_profile(item) }
  users = before.users()
  (lists, were) = (model.suggest_for_each(users, all, 5), before.suggest_for_each(users, all, 5))
  for at, user in users {
    expect (lists[at] == were[at]) == not before.history(user).has(ItemId(0))
  }

  expect model.users() == users
  expect model.suggest(UserId(5000), all, 3) == unscored([0, 1, 2])
  expect model.bestsellers(UserId(5000), all, 3) == [ItemId(0), ItemId(1), ItemId(2)]
}

test "a choice can be disregarded where the bestsellers won" {
  var (model, report) = tastes.train_tuned(primes(), items_below(100), 3, 0, [Settings {}])
  expect report.winner == :bestsellers

  model.disregard(choice(6, 2))
  expect model.suggest(UserId(6), items_from(5, 100), 3) == unscored([5, 7, 11])
  expect model.suggest(UserId(6), items_below(100), 3) == unscored([5, 7, 11])
}

// Item 0 would be among the best for someone who had only chosen items 1 to 4. With two items
// available, a single list is made in another way.
test "a disregarded item is still never offered to the person who chose it" {
  var model = club_model()
  model.disregard(choice(0, 0))
  expect model.history(giver) == items_below(5).keys()
  for available in [items_below(40), Set.of([ItemId(0), ItemId(5)])] {
    list = model.suggest(giver, available, 40)
    expect ids(list).sorted() == available.map(item => Int(item)).filter(item => item >= 5)
    expect model.suggest_for_each([giver], available, 40) == [list]
    expect model.bestsellers(giver, available, 1) == [ItemId(5)]
  }
}

fn items_of(choices: [Choice], user: UserId) -> List<ItemId> {
  choices.filter(made => made.user == user).map(made => made.item)
}

// The plain version is two lists: every choice that was made, and those that still count. Users 20
// and 21 and items 18 and 19 are new since training, and user 22 stays a stranger.
test "after any steps, everyone is served as a newcomer with their other choices would be" (
  seed: Int,
) {
  var rng = random.new(seed), made = three_tastes(seed, 20, 18)
  settings = Settings { rank: [2, 6][rng.below(2)], sweeps: 2 }
  untouched = tastes.train(made, settings)
  var model = copy untouched, counted = copy made
  for _ in 0..rng.below(80) {
    // Most steps are about a choice that was made before, and often a recent one.
    step = match rng.below(3) {
      0 => choice(rng.below(22), rng.below(20))
      1 => made[rng.below(made.size)]
      else => made[made.size - 1 - rng.below(3)]
    }

    if rng.chance(0.4) {
      model.record(step)
      made.push(step)
      counted.push(step)
    } else {
      model.disregard(step)
      counted.retain(each => each != step)
    }
  }

  expect model.users() == Set.of(made.map(each => each.user)).keys()

  items = item_table_with_gaps(untouched, 20, settings.rank)
  users = List.filled_by(23, user => UserId(user))
  available = Set.of(rng.sample(items_below(20).keys(), [1, 10, 20][rng.below(3)]))
  (count, limit) = ([3, 20][rng.below(2)], [3, 9][rng.below(2)])
  for at, list in model.suggest_for_each(users, available, count, limit) {
    (history, rest) = (items_of(made, users[at]), items_of(counted, users[at]))
    open = available.filter(item => not history.has(item))
    expect list == untouched.suggest_for_newcomer(rest, open, count, limit)
    expect list == model.suggest(users[at], available, count, limit)
    expect model.history(users[at]) == history

    times = items_below(20).map(item => rest.count(each => each == item))
    scores = plain.scores(items, times, settings.boost)
    profile = plain_vector(model.user_profile(users[at]))
    for item, score in scores {
      expect plain.score(profile, items[item]).is_near(score, 1e-4)
    }

    for each in list { expect scores[Int(each.item)].is_near(each.score, 1e-4) }
  }
}

// User 5,000's own choices are of two items that nobody else chose.
test "a present sways a list after retraining, unless it's left out of the history" {
  (loner, present, available) = (UserId(5000), choice(5000, 30), items_below(40))
  history = clubs() + [choice(5000, 100), choice(5000, 101)]

  var model = tastes.train(history + [present], Settings { rank: 4 })
  model.disregard(present)
  swayed = model.suggest(loner, available, 3)
  expect all_score(swayed, 3, 0.009) and ids(swayed).all(item => 31 <= item <= 39)

  model = tastes.train(history, Settings { rank: 4 })
  model.record(present)
  model.disregard(present)
  expect model.suggest(loner, available, 3) == unscored([0, 1, 2])

  whole = ids(model.suggest(loner, available, 40))
  expect whole.size == 39 and not whole.has(30)
}

test "a choice of an item that training never saw moves nothing, disregarded or not" {
  var model = tastes.train(nine_choices(), Settings { rank: 2 })
  model.record(choice(7, 99))
  if each(false, true) { model.disregard(choice(7, 99)) }

  expect model.users().map(user => Int(user)) == [1, 2, 3, 4, 7]
  expect model.history(UserId(7)) == [ItemId(99)]
  expect model.user_profile(UserId(7)) == [0, 0] and model.item_profile(ItemId(99)) is none
  expect model.suggest(UserId(7), items_below(100), 9) == unscored([10, 11, 20, 21, 12])
}

// The figures are the textbook method's, to five places.
test "a whole set can be disregarded, where the model was trained in 64 bits" {
  settings = Settings { rank: 4, boost: 40, regularization: 0.1 }
  var model = tastes.train(history_of(boxed_sets(49)), settings)
  (user, available) = (UserId(10), items_below(70).filter(item => Int(item) % 10 == 0))
  before = model.suggest(user, available, 7)
  expect ids(before) == [50, 20, 0, 40, 60]
  for at, score in [0.70340, 0.35455, 0.02041, -0.17369, -0.32514] {
    expect score.is_near(before[at].score, 1e-4)
  }

  for item in 30..40 { model.disregard(choice(10, item)) }
  list = model.suggest(user, available, 7)
  expect ids(list) == [50, 0, 60, 20, 40]
  for at, score in [0.80015, -0.00416, -0.02836, -0.13407, -0.18908] {
    expect score.is_near(list[at].score, 1e-4)
  }

  at = model.users().find(user) else panic("user 10 chose two sets")
  expect model.suggest_for_each(model.users(), available, 7)[at] == list
}
