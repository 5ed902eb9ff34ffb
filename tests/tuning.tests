import random
import tastes {
  CannotTune, Choice, ItemId, NothingToTest, Report, Settings, Split, TooLittleRegularization,
  UserId,
}
import ./helpers { choice, ids, items_below, unscored }
import ./samples { cafe, clubs, primes, three_tastes }

const defaults = Settings {}
const rank_4 = Settings { rank: 4 }
const broken = Settings { rank: 64, regularization: 1e-300 }
const quick: List<Settings> = [Settings { rank: 3, sweeps: 2 }, Settings { rank: 9, sweeps: 1 }]

fn recall(report: Report, at: Int) -> F64 {
  report.candidates[at].accuracy?.recall else panic("the candidate was trained")
}

expect clubs().size == 5040 and primes().size == 9004

test "the candidate with the most hits wins, and is trained on the whole history" {
  (seed, all, candidates) = (each(0..3), items_below(40), [defaults, broken, rank_4])
  (model, report) = tastes.train_tuned(clubs(), all, 10, seed, candidates)
  expect 900 <= report.pairs <= 1120
  expect report.candidates.map(entry => entry.settings) == candidates
  expect 0.45 <= recall(report, 0) <= 0.6 and report.candidates[1].accuracy is none
  expect recall(report, 2) > 0.97 and report.bestsellers.recall < 0.3
  expect report.winner == :candidate(2) and report.settings() == some(rank_4)

  by_hand = tastes.train(clubs(), rank_4)
  users = by_hand.users()
  for item in all {
    expect model.item_profile(item) == by_hand.item_profile(item)
  }

  for user in users {
    expect model.user_profile(user) == by_hand.user_profile(user)
  }

  expect model.suggest_for_each(users, all, 10) == by_hand.suggest_for_each(users, all, 10)

  first = model.suggest(UserId(0), all, 5)
  expect ids(first).sorted() == [5, 6, 7, 8, 9]
  expect first.all(each => each.score.is_near(0.81, 0.01))
  expect tastes.train_tuned(clubs().reversed(), all, 10, seed, candidates).1 == report
}

test "the earlier candidate wins a tie" {
  (_, report) =
    tastes.train_tuned(clubs(), items_below(40), 10, each(0..3), [defaults, rank_4, rank_4])
  expect report.candidates[1] == report.candidates[2] and report.winner == :candidate(1)
}

test "the package's own candidates begin with the defaults, and find the clubs" {
  set_time_limit(120s)
  (_, report) = tastes.train_tuned(clubs(), items_below(40), 10, each(0..3))
  expect report.candidates.map(entry => entry.settings) == tastes.usual_candidates
  expect report.candidates.size <= 12 and report.candidates[0].settings == defaults
  expect report.winner is :candidate(at) and recall(report, at) > 0.95
}

test "in a café, the chosen settings beat the bestsellers, though the defaults don't" {
  set_time_limit(120s)
  (split, all) = (Split.at_random(cafe(), 0.2), items_below(30))
  (usual, (_, tuned)) = (tastes.compare(split, all, 3), tastes.compare_tuned(split, all, 3))
  expect usual.personal.hits < usual.bestsellers.hits
  expect tuned.personal.hits > tuned.bestsellers.hits
}

test "the bestsellers win a tie" {
  (_, report) = tastes.train_tuned(clubs(), items_below(40), 40, each(0..3), [defaults, rank_4])
  expect recall(report, 0) == 1 and recall(report, 1) == 1 and report.bestsellers.recall == 1
  expect report.winner == :bestsellers and report.settings() is none
}

test "if the bestsellers win, everyone gets them" {
  all = items_below(100)
  var (model, report) = tastes.train_tuned(primes(), all, 3, each(0..3), [defaults])
  expect recall(report, 0) < 0.56 and report.bestsellers.recall > 0.58
  expect report.winner == :bestsellers

  expect model.suggest(UserId(6), all, 3) == unscored([5, 7, 11])
  at = model.users().find(UserId(6)) else panic("user 6 chose 2 and 3")
  expect model.suggest_for_each(model.users(), all, 3)[at] == unscored([5, 7, 11])
  expect model.suggest_for_newcomer([ItemId(3)], all, 3) == unscored([2, 5, 7])
  expect model.user_profile(UserId(6)) == [0] and model.item_profile(ItemId(2)) == some([0])

  model.record(choice(6, 5))
  expect model.suggest(UserId(6), all, 3) == unscored([7, 11, 13])
}

fn refusal(history: [Choice], items: Int, seed: Int, candidates: [Settings]) -> CannotTune? {
  _ = tastes.train_tuned(history, items_below(items), 10, seed, candidates) catch CannotTune(why) {
    return why
  }

  none
}

test "a refusal says why, and the reasons are checked in order" {
  seed = each(0..3)
  expect refusal(clubs(), 40, seed, []) == some(:no_candidates)
  expect refusal(clubs(), 1, seed, [rank_4]) is some(:too_few_pairs(pairs)) and 8 <= pairs <= 50
  expect refusal([], 40, seed, [rank_4]) == some(:too_few_pairs(0))
  expect refusal(clubs(), 40, seed, [broken]) == some(:none_trained)

  expect refusal([], 40, seed, []) == some(:no_candidates)
  expect refusal(clubs(), 1, seed, [broken]) == refusal(clubs(), 1, seed, [rank_4])
  expect "{CannotTune.too_few_pairs(31)}" == "a trial needs 100 pairs to count, and has 31"
  expect "{CannotTune.no_candidates}" == "there are no candidate settings"
  expect "{CannotTune.none_trained}"
    == "no candidate can be trained: each has too little regularization"
}

test "a winner that can't be trained on the whole history fails as training does" {
  // There are only four kinds of user, which is too few for this rank until pairs are set aside.
  history = List.filled_by(1000, at => choice(at / 10, at % 40))
  fragile = Settings { rank: 6, regularization: 1e-300 }
  expect tastes.train(history, fragile) fails TooLittleRegularization {}
  (seed, all, split) = (each(0..3), items_below(40), Split.by_time(history, [choice(0, 39)]))
  expect tastes.train_tuned(history, all, 3, seed, [fragile]) fails TooLittleRegularization {}
  expect tastes.compare_tuned(split, all, 3, seed, [fragile]) fails TooLittleRegularization {}
}

test "a hundred pairs are enough, and repeats don't count toward them" {
  // Each pair has an item of its own, so the stock says how many can be counted.
  once = List.filled_by(1000, item => choice(item % 50, item))
  history = once + once
  split_seed = tastes.train_tuned(history, items_below(1000), 1, candidates: quick).1.split_seed
  items = Split.at_random(once, 0.2, split_seed).held_back.map(each => each.item)
  expect tastes.train_tuned(history, Set.of(items[..100]), 1, candidates: quick).1.pairs == 100
  expect tastes.train_tuned(
    history,
    Set.of(items[..99]),
    1,
    candidates: quick,
  ) fails CannotTune.too_few_pairs(99)
}

test "the existing calls repeat each row of a report" (seed: Int) {
  (history, available) = (three_tastes(seed, 200, 30), items_below(27))
  (_, report) = tastes.train_tuned(history, available, 4, seed, quick)
  split = Split.at_random(history, 0.2, report.split_seed)
  for entry in report.candidates {
    by_hand = tastes.compare(split, available, 4, entry.settings)
    expect entry.accuracy == some(by_hand.personal) and report.bestsellers == by_hand.bestsellers
    expect report.users == by_hand.users and report.pairs == by_hand.choices
  }
}

test "the order of the history changes neither the report nor the model" (seed: Int) {
  (history, all) = (three_tastes(seed, 200, 30), items_below(30))
  var shuffled = copy history, rng = random.new(seed)
  rng.shuffle(edit shuffled)
  (model, report) = tastes.train_tuned(history, all, 4, seed, quick)
  (other, other_report) = tastes.train_tuned(shuffled, all, 4, seed, quick)
  expect other_report == report
  for item in all { expect other.item_profile(item) == model.item_profile(item) }
}

test "a fifth is set aside from what a split left, even if it had the trial's own seed" {
  (seed, all) = (each(0..3), items_below(40))
  earlier = tastes.train_tuned(clubs(), all, 10, seed, quick).1.split_seed
  split = Split.at_random(clubs(), each(0.1, 0.5), each(0, 1, 2, earlier))
  (_, report) = tastes.train_tuned(split.training, all, 10, seed, quick)
  expect (F64(report.pairs) / F64(split.training.size)).is_near(0.2, 0.03)
}

test "another seed sets aside other pairs" {
  reports = [0, 1].map(seed => tastes.train_tuned(clubs(), items_below(40), 10, seed, quick).1)
  expect reports[0].candidates != reports[1].candidates
}

test "a comparison with chosen settings is the usual one with the winner's" {
  (split, all) = (Split.at_random(clubs(), 0.2), items_below(40))
  (report, result) = tastes.compare_tuned(split, all, 10, each(0..3), [defaults, rank_4])
  expect 720 <= report.pairs <= 920 and report.winner == :candidate(1)
  expect result == tastes.compare(split, all, 10, rank_4)
  expect result.choices == 946 and result.personal.hits == 946
}

test "the held-back choices change the comparison, and never the report" {
  (seed, all, candidates) = (each(0..3), items_below(40), [defaults, rank_4])
  (_, alone) = tastes.train_tuned(clubs(), all, 5, seed, candidates)
  expect alone.winner == :candidate(1)
  for (item, hits) in [(5, 1), (39, 0)] {
    split = Split.by_time(clubs(), [choice(0, item)])
    (report, result) = tastes.compare_tuned(split, all, 5, seed, candidates)
    expect report == alone and result.personal.hits == hits
  }
}

test "if the bestsellers win, both rows of the comparison are theirs" {
  (split, all) = (Split.at_random(primes(), 0.2), items_below(100))
  (report, result) = tastes.compare_tuned(split, all, 3, each(0..3), [defaults])
  expect report.winner == :bestsellers and result.personal == result.bestsellers
  expect result.bestsellers == tastes.compare(split, all, 3).bestsellers
}

test "comparing refuses what a comparison does, and then what a trial does" {
  (seed, all, later) = (each(0..3), items_below(40), [choice(0, 5)])
  for untested in [Split.by_time(clubs(), []), Split.by_time(clubs(), [choice(0, 40)])] {
    expect tastes.compare_tuned(untested, all, 5, seed, [defaults, rank_4]) fails NothingToTest {}
    expect tastes.compare_tuned(untested, all, 5, seed, []) fails NothingToTest {}
  }

  (split, empty) = (Split.by_time(clubs(), later), Split.by_time([], later))
  expect tastes.compare_tuned(split, all, 5, seed, []) fails CannotTune.no_candidates
  expect tastes.compare_tuned(empty, all, 5, seed) fails CannotTune.too_few_pairs(0)
  expect tastes.compare_tuned(split, all, 5, seed, [broken]) fails CannotTune.none_trained
}
