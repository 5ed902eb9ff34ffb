import random
import tastes { Choice, ItemId, Recommender, Settings, Split, Suggestion, UserId }
import ./helpers { choice, ids, items_below, reasons_of }
import ./plain
import ./samples { three_tastes }

// The bestsellers are 12, 11, 13, 10 and 30. User 99 chose item 30, which nobody else did.
fn chain_and_loner() -> List<Choice> {
  var history = List.filled(1, choice(99, 30))
  for user in 1..=65 {
    first = if user <= 20 { 10 } else if user <= 40 { 11 } else { 12 }
    history.extend([choice(user, first), choice(user, first + 1)])
  }

  history
}

fn settings_with(seed: Int) -> Settings { Settings { rank: 2, sweeps: 20, seed } }

fn trained(seed: Int) -> Recommender { tastes.train(chain_and_loner(), settings_with(seed)) }

// A score of 0 has to be exact, and have no sign.
fn has_scores(list: [Suggestion], scores: [F32]) -> Bool {
  list.size == scores.size and every at, score in scores {
    if score == 0 { list[at].score.bits() == 0 } else { list[at].score.is_near(score, 0.01) }
  }
}

test "someone who only chose what nobody else did gets the bestsellers" {
  model = trained(each(0, 1, 2))
  list = model.suggest(UserId(99), items_below(31), 4)
  expect ids(list) == [12, 11, 13, 10] and has_scores(list, [0, 0, 0, 0])
  expect list.map(reasons_of) == [[], [], [], []]
  expect model.suggest_for_newcomer([ItemId(30)], items_below(31), 4) == list
  expect model.users()[0] == UserId(99)
  expect model.suggest_for_each(model.users(), items_below(31), 4)[0] == list

  in_stock = items_below(31).filter(item => item != ItemId(12))
  expect ids(model.suggest(UserId(99), in_stock, 2)) == [11, 13]
}

test "a score of 0 comes after the positive ones and before the negative ones" {
  model = trained(each(0, 1, 2))
  newcomer = model.suggest_for_newcomer([ItemId(13)], items_below(31), 4)
  expect ids(newcomer) == [12, 30, 11, 10] and has_scores(newcomer, [0.72, 0, -0.06, -0.36])
  expect newcomer.map(reasons_of) == [[13], [], [], []]

  regular = model.suggest(UserId(1), items_below(31), 4)
  expect ids(regular) == [12, 30, 13] and has_scores(regular, [0.2, 0, -0.3])
  expect regular.map(reasons_of) == [[11], [], [11]]
}

test "a choice that nobody shares isn't a reason" {
  var model = trained(each(0, 1, 2))
  model.record(choice(99, 13))
  list = model.suggest(UserId(99), items_below(31), 4, each(3, 9))
  expect ids(list) == [12, 11, 10] and has_scores(list, [0.72, -0.06, -0.36])
  expect list.map(reasons_of) == [[13], [], []]
}

test "a comparison counts the bestsellers as the list of someone whose scores are all 0" {
  split = Split.by_time(chain_and_loner(), [choice(99, 12)])
  result = tastes.compare(split, items_below(31), 1, settings_with(each(0, 1, 2)))
  expect result.personal.hits == 1 and result.bestsellers.hits == 1
}

// Users 30 to 39 each chose an item of their own. Their scores shrink with each sweep, so these
// draws have noise on both sides of the cutoff.
test "every call gives the start of one list, which has no tiny score or reason" (seed: Int) {
  var rng = random.new(seed)
  history = three_tastes(seed, 30, 30) + List.filled_by(10, at => choice(30 + at, 30 + at))
  model = tastes.train(history, Settings { rank: 3, sweeps: rng.between(1, 8), seed })
  users = [0, 30, 35].map(user => UserId(user))
  (count, limit) = ([1, 2, 5, 17, 30][rng.below(5)], [3, 9][rng.below(2)])
  available = Set.of(rng.sample(items_below(40).keys(), [2, 20, 40][rng.below(3)]))
  for at, list in model.suggest_for_each(users, available, count, limit) {
    everything = model.suggest(users[at], available, 40, limit)
    expect list == everything.first_items(count)
    expect list == model.suggest(users[at], available, count, limit)
    for each in everything {
      expect each.score == 0 or each.score.abs() >= plain.cutoff
      expect each.reasons.all(reason => reason.contribution >= plain.cutoff)
    }
  }
}
