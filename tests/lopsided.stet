// Checks scores and reasons on drawn histories in which a few users have most of the choices. Their
// rows add up thousands of like profiles, whose rounding errors don't cancel.

import random
import tastes { Choice, Settings, UserId }
import ./helpers { choice, item_table, items_below }
import ./plain

// At a fifth of the tolerance that README.md states, a drift that grows with the rows shows in
// time.
const tolerance = 2e-4

data OutOfTolerance { seed: Int, what: Text, difference: F64 }

fn checked(seed: Int, what: Str, expected: F64, actual: F32) -> F64 {
  difference = (expected - actual).abs()
  if not (difference <= tolerance) { fail OutOfTolerance { seed, what, difference } }
  difference
}

// Users 0 to 2 choose from a long tail, and the rest only among the items before it. User 0 has all
// of the tail, and a few of the others.
fn made_up_history(edit rng: random.Rng, head: Int, tail: Int) -> List<Choice> {
  var history = List.filled_by(head, item => choice(3, item))
  for at in 0..5000 { history.push(choice(4 + at / 5, rng.below(head))) }
  for _ in 0..rng.below(4) { history.push(choice(0, rng.below(head))) }

  (times, share) = ([1, 1, 3, 20][rng.below(4)], [0.0, 0.01, 0.5][rng.below(3)])
  for item in head..head + tail {
    history.grow_by(times, choice(0, item))
    for user in 1..3 {
      if rng.chance(share) { history.push(choice(user, item)) }
    }
  }

  history
}

// Returns the largest difference from the plain version's scores and contributions.
fn largest_difference(seed: Int) -> F64 {
  var rng = random.new(seed)
  (head, tail) = ([8, 30, 200][rng.below(3)], [300, 1500, 10_000, 60_000, 200_000][seed % 5])
  settings = Settings {
    rank: [3, 16, 32, 40][rng.below(4)],
    sweeps: 4,
    boost: [F32(4), 40, 100][rng.below(3)],
    regularization: [0.01, 2.0][rng.below(2)],
  }

  model = tastes.train(made_up_history(edit rng, head, tail), settings)
  items = item_table(model, head + tail)

  // These are enough users to be served together. Each must get what they would alone.
  users = List.filled_by(1000, user => UserId(user))
  available = items_below(head)
  lists = model.suggest_for_each(users, available, head)
  var largest = 0.0
  for user, list in lists[..3] {
    if list != model.suggest(users[user], available, head) { panic("the two calls agree") }

    var times = List.filled(head + tail, 0)
    for item in model.history(users[user]) { times[Int(item)] += 1 }
    scores = plain.scores(items, times, settings.boost)
    for each in list {
      largest = max(largest, checked(seed, "a score", scores[Int(each.item)], each.score))
    }

    parts = plain.contributions(items, times, settings.boost, Int(list[0].item))
    for each in list[0].reasons {
      largest = max(largest, checked(seed, "a reason", parts[Int(each.item)], each.contribution))
    }
  }

  largest
}

fn main() {
  var largest = 0.0
  for seed in 0..40 { largest = max(largest, largest_difference(seed)) }
  Console.print("the largest difference is {largest}")
}
