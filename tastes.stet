// Suggests what each person might choose next, from a history of who chose what.
//
//     (model, report) = tastes.train_tuned(history, in_stock, 10)
//     for suggestion in model.suggest(user, in_stock, 10) { … }

pub module

import ./choices
import ./numeric/profiles
import ./numeric/settings
import ./numeric/whitening
import ./serving/catalog
import ./serving/model
import ./serving/reasons
import ./serving/recommender
import ./testing/comparison
import ./testing/report
import ./testing/splitting
import ./testing/tester { Tester }
import ./testing/tuning

pub type UserId = choices.UserId
pub type ItemId = choices.ItemId
pub type Choice = choices.Choice

pub type Settings = settings.Settings
pub type Rank = profiles.Rank
pub type Sweeps = settings.Sweeps
pub type Boost = settings.Boost
pub type Regularization = settings.Regularization
pub type TooLittleRegularization = whitening.TooLittleRegularization

pub type Recommender = recommender.Recommender
pub type Suggestion = catalog.Suggestion
pub type Reason = reasons.Reason

pub type Split = splitting.Split
pub type Share = splitting.Share
pub type Comparison = comparison.Comparison
pub type Accuracy = comparison.Accuracy
pub type NothingToTest = comparison.NothingToTest

pub type ListLength = tuning.ListLength
pub type CannotTune = tuning.CannotTune
pub type Report = report.Report
pub type Entry = report.Entry
pub type Winner = report.Winner

// The settings that are tried unless you give others. The first are the defaults.
pub const usual_candidates: List<Settings> = tuning.usual_candidates

// Learns from a history, in any order. Fails only if the regularization is far too small for it.
pub fn train(history: [Choice], settings: Settings = Settings {}) -> Recommender
    fails TooLittleRegularization {
  // No choice is forgotten, so none can be offered back to the user who made it.
  claim if succeeds {
    every choice in history { result.history(choice.user).has(choice.item) }
  }

  // Nor is any made up, given to someone else or put out of order.
  claim if succeeds {
    every user: UserId { result.history(user) == choices.chosen_by(history, user) }
  }

  // They all count, until one is disregarded.
  claim if succeeds {
    every user: UserId { result.counted(user) == result.history(user) }
  }

  // The bestsellers are the items that were chosen, by how many different users chose each.
  claim if succeeds { choices.are_bestsellers_of(result.ranking(), history) }

  recommender.train(history, settings)
}

// Trains on one part of a split, and then counts how many of the other part's choices are among
// each user's top `count` suggestions, and how many are among as many bestsellers.
pub fn compare(
  split: Split,
  available: Set<ItemId>,
  count: Size,
  settings: Settings = Settings {},
) -> Comparison fails TooLittleRegularization | NothingToTest {
  // Held-back choices reach training neither as choices nor through its settings.
  claim before model.learn(trained_on, used) {
    trained_on == split.training and identical(used, some(settings))
  }

  // Both kinds of list are proved fair and full for what their tester is given, which is just this.
  claim before Tester.new(_, parts, stock, size) {
    parts.training == split.training and identical(stock, available) and size == count
  }

  comparison.compare(split, available, count, settings)
}

// Tries each candidate on about a fifth of the history, with lists of `count`, and then learns from
// all of it with the one that had the most hits. If none had more than the bestsellers, the model
// gives everyone those.
pub fn train_tuned(
  history: [Choice],
  available: Set<ItemId>,
  count: ListLength,
  seed: Int = 0,
  candidates: [Settings] = usual_candidates,
) -> (Recommender, Report) fails CannotTune | TooLittleRegularization {
  // As with `train`, the model knows everyone's choices and the whole history's bestsellers.
  claim if succeeds {
    every user: UserId { result.0.history(user) == choices.chosen_by(history, user) }
  }

  claim if succeeds { choices.are_bestsellers_of(result.0.ranking(), history) }

  // The report is that of a trial on the caller's terms, and the model is just what its winner
  // learns from the whole history.
  claim if succeeds {
    chosen = result.1
    tuning.choose(history, available, count, seed, candidates) returned chosen
  }

  claim if succeeds {
    any recommender.train(trained_on, used) returned learned {
      trained_on == history
        and identical(used, result.1.settings())
        and identical(learned, result.0)
    }
  }

  found = tuning.choose(history, available, count, seed, candidates)
  (recommender.train(history, found.settings()), found)
}

// Chooses settings as `train_tuned` would from the split's training part, and then compares with
// them. The trial never sees the held-back choices, so the comparison doesn't flatter the winner.
pub fn compare_tuned(
  split: Split,
  available: Set<ItemId>,
  count: ListLength,
  seed: Int = 0,
  candidates: [Settings] = usual_candidates,
) -> (Report, Comparison) fails CannotTune | TooLittleRegularization | NothingToTest {
  // The report is that of a trial on the training part, whatever is held back.
  claim if succeeds {
    chosen = result.0
    tuning.choose(split.training, available, count, seed, candidates) returned chosen
  }

  // The comparison is the usual one, so its model has the training part and the winner's settings.
  claim if succeeds {
    figures = result.1
    comparison.compare(split, available, count, result.0.settings()) returned figures
  }

  // The comparison would refuse this too, but only after the whole trial.
  if not comparison.can_test(split, available) { fail NothingToTest {} }

  found = tuning.choose(split.training, available, count, seed, candidates)
  (found, comparison.compare(split, available, count, found.settings()))
}
