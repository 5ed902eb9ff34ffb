// Checks a whole run, from the choices to the scores, against the plain version. The two share only
// the random profiles that they start from.

import tastes { Recommender, Settings, UserId }
import ../numeric/settings { first_profiles }
import ./helpers { items_below, plain_vector }
import ./plain
import ./tables { Times, history_of, transposed }

// The tolerance that README.md states for a whole run.
pub const tolerance = 1e-4

pub data OutOfTolerance { user: Int, item: Int, difference: F64 }

// The package deals its first profiles to the items in the bestsellers' order.
fn dealt_profiles(times: Times, settings: Settings) -> List<plain.Vector> {
  choosers = List.filled_by(times[0].size, item => times.count(row => row[item] > 0))
  order = List.filled_by(choosers.size, item => item).sorted_by(item => (-choosers[item], item))
  dealt = first_profiles(order.size, settings)
  var profiles = List.filled(order.size, plain.Vector())
  for row, item in order { profiles[item] = plain_vector(dealt.numbers(row)) }
  profiles
}

// Returns the model that it checked.
pub fn check(times: Times, settings: Settings) -> Recommender {
  (user_count, item_count) = (times.size, times[0].size)
  Settings { sweeps, boost, regularization, .. } = settings
  items = plain.trained_items(times, dealt_profiles(times, settings), sweeps, boost, regularization)
  users = plain.best_profiles(items, times, boost, regularization)

  model = tastes.train(history_of(times), settings)
  everyone = List.filled_by(user_count, user => UserId(user))
  everything = items_below(item_count)
  var largest = 0.0
  for user, list in model.suggest_for_each(everyone, everything, item_count, 0) {
    if list.size != times[user].count(n => n == 0) { panic("every unchosen item has a score") }
    for suggestion in list {
      item = Int(suggestion.item)
      difference = (plain.score(users[user], items[item]) - suggestion.score).abs()
      if not (difference <= tolerance) { fail OutOfTolerance { user, item, difference } }
      largest = max(largest, difference)
    }
  }

  Console.print("{user_count} users, {item_count} items, {settings}: {largest}")
  model
}

// Returns how far the plain version's own scores move, if it stores its profiles in 32 bits.
pub fn rounding_drift(times: Times, settings: Settings) -> F64 {
  Settings { sweeps, boost, regularization, .. } = settings
  by_item = transposed(times)
  var items = dealt_profiles(times, settings)
  exact_items = plain.trained_items(times, items, sweeps, boost, regularization)
  for _ in 0..sweeps {
    users = rounded(plain.best_profiles(items, times, boost, regularization))
    items = rounded(plain.best_profiles(users, by_item, boost, regularization))
  }

  exact_users = plain.best_profiles(exact_items, times, boost, regularization)
  var largest = 0.0
  for user, profile in plain.best_profiles(items, times, boost, regularization) {
    for item in 0..items.size {
      exact = plain.dot(exact_users[user], exact_items[item])
      largest = max(largest, (plain.dot(profile, items[item]) - exact).abs())
    }
  }

  largest
}

fn rounded(profiles: [plain.Vector]) -> List<plain.Vector> {
  profiles.map(profile => profile.map(x => F64(F32(x))))
}
