// Checks a whole run, from the choices to the scores, against the plain version. The two share only
// the random profiles that they start from.

import random
import tastes { Choice, ItemId, Recommender, Settings, UserId }
import ../numeric/training
import ./plain

// The tolerance that README.md states for a whole run.
pub const tolerance = 1e-4

pub data OutOfTolerance { user: Int, item: Int, difference: F64 }

// `times[user][item]` says how often a pair was chosen. Every user and every item has a choice, and
// the rest are skewed, so that each side has rows both shorter and far longer than the rank.
pub fn made_up_times(user_count: Int, item_count: Int) -> List<List<Int>> {
  var rng = random.new(1), times = List.filled(user_count, List.filled(item_count, 0))
  for user in 0..user_count {
    times[user][user % item_count] = 1
    for _ in 0..(20 * (1.2 * rng.normal()).exp()).to_int_clamped() {
      genre = if rng.chance(0.7) { user % 20 } else { rng.below(20) }
      place = (F64(item_count / 20) * rng.float().powi(3)).to_int_clamped()
      times[user][place * 20 + genre] += 1
    }
  }

  times
}

pub fn history_of(times: [List<Int>]) -> List<Choice> {
  var history = List<Choice>(), rng = random.new(2)
  for user, row in times {
    for item, n in row {
      history.grow_by(n, Choice { user: UserId(user), item: ItemId(item) })
    }
  }

  rng.shuffle(edit history)
  history
}

// The package deals its first profiles to the items in the bestsellers' order.
fn first_profiles(times: [List<Int>], settings: Settings) -> List<plain.Vector> {
  choosers = List.filled_by(times[0].size, item => times.count(row => row[item] > 0))
  order = List.filled_by(choosers.size, item => item).sorted_by(item => (-choosers[item], item))
  dealt = training.first_profiles(order.size, settings)
  var profiles = List.filled(order.size, plain.Vector())
  for row, item in order { profiles[item] = dealt.numbers(row).map(x => F64(x)) }
  profiles
}

// Returns the model that it checked.
pub fn check(times: [List<Int>], settings: Settings) -> Recommender {
  (user_count, item_count) = (times.size, times[0].size)
  Settings { sweeps, boost, regularization, .. } = settings
  items = plain.trained_items(times, first_profiles(times, settings), sweeps, boost, regularization)
  users = plain.best_profiles(items, times, boost, regularization)

  model = tastes.train(history_of(times), settings)
  everyone = List.filled_by(user_count, user => UserId(user))
  everything = Set.of(List.filled_by(item_count, item => ItemId(item)))
  var largest = 0.0
  for user, list in model.suggest_for_each(everyone, everything, item_count, 0) {
    if list.size != times[user].count(n => n == 0) { panic("every unchosen item has a score") }
    for suggestion in list {
      item = Int(suggestion.item)
      difference = (plain.score(users[user], items[item]) - suggestion.score).abs()
      if not (difference <= tolerance) { fail OutOfTolerance { user, item, difference } }
      largest = max(largest, difference)
    }
  }

  Console.print("{user_count} users, {item_count} items, {settings}: {largest}")
  model
}

// Returns how far the plain version's own scores move, if it stores its profiles in 32 bits.
pub fn rounding_drift(times: [List<Int>], settings: Settings) -> F64 {
  Settings { sweeps, boost, regularization, .. } = settings
  by_item = List.filled_by(times[0].size, item => times.map(row => row[item]))
  var items = first_profiles(times, settings)
  exact_items = plain.trained_items(times, items, sweeps, boost, regularization)
  for _ in 0..sweeps {
    users = rounded(plain.best_profiles(items, times, boost, regularization))
    items = rounded(plain.best_profiles(users, by_item, boost, regularization))
  }

  exact_users = plain.best_profiles(exact_items, times, boost, regularization)
  var largest = 0.0
  for user, profile in plain.best_profiles(items, times, boost, regularization) {
    for item in 0..items.size {
      exact = plain.dot(exact_users[user], exact_items[item])
      largest = max(largest, (plain.dot(profile, items[item]) - exact).abs())
    }
  }

  largest
}

fn rounded(profiles: [plain.Vector]) -> List<plain.Vector> {
  profiles.map(profile => profile.map(x => F64(F32(x))))
}

// A few regulars are joined by a crowd, who each choose one of the same few items and no more. So
// some profiles are far longer than the rest, and some rows add up thousands of like ones.
fn check_with_crowd(seed: Int) {
  var rng = random.new(seed), times = made_up_times([40, 100][rng.below(2)], 20)
  (hits, repeats) = (rng.between(1, 3), [1, 3][rng.below(2)])
  for at in 0..[3000, 20_000, 100_000][seed % 3] {
    times.push(List.filled_by(20, item => if item == at % hits { repeats } else { 0 }))
  }

  settings = Settings {
    rank: [4, 12, 24][rng.below(3)],
    sweeps: 3,
    boost: [F32(4), 40, 100][rng.below(3)],
    regularization: [0.01, 0.1, 2.0][rng.below(3)],
    seed,
  }

  _ = check(times, settings)
}

fn main() {
  // Both sides are large enough to be cut into parts at every stage of training.
  _ = check(made_up_times(4000, 2200), Settings {})

  // These ranks take one, three and five vectors, which are summed by other code.
  times = made_up_times(600, 400)
  _ = check(times, Settings { rank: 8, boost: 100, regularization: 0.1 })
  _ = check(times, Settings { rank: 40, boost: 0, seed: 5 })
  _ = check(times, Settings { rank: 70, boost: 40, sweeps: 4 })

  for seed in 0..12 { check_with_crowd(seed) }

  // With fewer items than the rank, only the regularization holds the spare numbers down.
  _ = check(made_up_times(100, 20), Settings { regularization: 0.0001 })
}
