import tastes { Choice, ItemId, Recommender, Settings, Suggestion, UserId }
import ./samples { choice, ids, items_below }

// The bestsellers are 12, 11, 13, 10 and 30. User 99 chose item 30, which nobody else did.
fn chain_and_loner() -> List<Choice> {
  var history = [choice(99, 30)] + List<Choice>()
  for user in 1..=65 {
    first = if user <= 20 { 10 } else if user <= 40 { 11 } else { 12 }
    history.extend([choice(user, first), choice(user, first + 1)])
  }

  history
}

fn settings_with(seed: Int) -> Settings { Settings { rank: 2, sweeps: 20, seed } }

fn trained(seed: Int) -> Recommender { tastes.train(chain_and_loner(), settings_with(seed)) }

fn reasons_of(list: [Suggestion]) -> List<List<Int>> {
  list.map(suggestion => suggestion.reasons.map(reason => Int(reason.item)))
}

// A score of 0 has to be exact, and have no sign.
fn has_scores(list: [Suggestion], scores: [F32]) -> Bool {
  list.size == scores.size and every at, score in scores {
    if score == 0 { list[at].score.bits() == 0 } else { list[at].score.is_near(score, 0.01) }
  }
}

test "a choice that nobody shares isn't a reason" {
  var model = trained(each(0, 1, 2))
  model.record(choice(99, 13))
  list = model.suggest(UserId(99), items_below(31), 4, each(3, 9))
  expect ids(list) == [12, 11, 10] and has_scores(list, [0.72, -0.06, -0.36])
  expect reasons_of(list) == [[13], [], []]
}
