import random
import ../tests/helpers { plain_vector }
import ../tests/plain
import ./links { links_from }
import ./settings { first_profiles }
import ./solver { Solver }

test "training gives the scores of the textbook method" {
  settings = each(
    Settings { rank: 1 },
    Settings { rank: 4, boost: 0, regularization: 0.1 },
    Settings { rank: 5, boost: 100, regularization: 20, seed: -3 },
    Settings { rank: 17, sweeps: 3 },
  )
  (user_count, item_count) = (35, 21)
  var rng = random.new(3), rows = List<List<u32>>()
  var times = List.filled(user_count, List.filled(item_count, 0))
  for user in 0..user_count {
    chosen = List.filled_by(user % 9, _ => u32(rng.below(7) + rng.below(2) * 7 * (user % 3)))
    for item in chosen { times[user][item] += 1 }
    rows.push(chosen)
  }

  by_user = links_from(rows)
  items = learn_items(by_user, item_count, settings)
  start = first_profiles(item_count, settings)
  plain_items = plain.trained_items(
    times,
    List.filled_by(item_count, item => plain_vector(start.numbers(item))),
    settings.sweeps,
    settings.boost,
    settings.regularization,
  )

  for user in 0..user_count {
    var solver = Solver.for_serving(settings.boost), solved = Profiles.zeros(1, settings.rank)
    solver.solve(items, by_user, user, 1, edit solved.row(0))
    profile = plain_vector(solved.numbers(0))
    plain_profile =
      plain.best_profile(plain_items, times[user], settings.boost, settings.regularization)
    for item in 0..item_count {
      score = plain.dot(profile, plain_vector(items.numbers(item)))
      expect score.is_near(plain.dot(plain_profile, plain_items[item]), 1e-4)
    }
  }
}

test "sharing part of the matrix doesn't change the plain version's profiles" {
  fixed: List<plain.Vector> = [[1, 2], [-3, 0.5], [0.25, 4]]
  times: List<List<Int>> = [[0, 0, 0], [1, 0, 0], [3, 1, 70]]
  for at, profile in plain.best_profiles(fixed, times, 4, 2) {
    for p, number in plain.best_profile(fixed, times[at], 4, 2) {
      expect profile[p].is_near(number, 1e-12)
    }
  }
}

// Each of 49 users chose one or two whole sets of three items.
fn sets_of_three() -> Links {
  items = List.filled_by(21, item => u32(item))
  links_from(List.filled_by(49, user => items.filter(item => [user % 7, user / 7].has(item / 3))))
}

// Users 0 to 39 each chose all of 21 items but one.
fn all_but_one() -> Links {
  items = List.filled_by(21, item => u32(item))
  links_from(List.filled_by(40, user => items.filter(item => item != user % 21)))
}

fn varied() -> Links {
  var rng = random.new(1)
  links_from(List.filled_by(60, _ => List.filled_by(rng.between(1, 6), _ => u32(rng.below(21)))))
}

fn both_ways(by_user: Links, settings: Settings) -> (Profiles, Profiles) {
  by_item = by_user.transposed(21)
  (users, items) = (Side.of(by_user), Side.of(by_item))
  (quick.learn(users, items, settings).0, precise.learn(users, items, settings))
}

test "whole sets, and a dense history with a high boost, are trained again in 64 bits" {
  (by_user, boost) =
    each((sets_of_three(), F32(0)), (sets_of_three(), F32(4)), (all_but_one(), F32(40)))
  settings = Settings { rank: each(2, 8), sweeps: 3, boost }
  expect learn_items(by_user, 21, settings).vectors == both_ways(by_user, settings).1.vectors
}

test "a varied history isn't trained again" {
  settings = Settings { rank: each(2, 8), sweeps: 3 }
  expect learn_items(varied(), 21, settings).vectors == both_ways(varied(), settings).0.vectors
}

test "profiles that shrank to nothing aren't taken for whole sets" {
  expect risk.is_acceptable(0, 10, Profiles.zeros(21, 4), varied().transposed(21))
}

// At the two higher ranks, a tenth of this is refused.
test "whole sets can be trained with as little regularization as 32 bits allow" {
  (rank, regularization) = each((4, 1e-30), (8, 1e-8), (16, 1e-8))
  expect learn_items(sets_of_three(), 21, Settings { rank, regularization }).count == 21
}
