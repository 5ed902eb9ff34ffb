import ../tests/plain

test "training gives the scores of the textbook method" {
  settings = each(
    Settings { rank: 1 },
    Settings { rank: 4, boost: 0, regularization: 0.1 },
    Settings { rank: 5, boost: 100, regularization: 20, seed: -3 },
    Settings { rank: 17, sweeps: 3 },
  )
  (user_count, item_count) = (35, 21)
  var rng = random.new(3), rows = List<List<u32>>()
  var times = List.filled(user_count, List.filled(item_count, 0))
  for user in 0..user_count {
    chosen = List.filled_by(user % 9, _ => u32(rng.below(7) + rng.below(2) * 7 * (user % 3)))
    for item in chosen { times[user][item] += 1 }
    rows.push(chosen)
  }

  by_user = Links.of(rows)
  items = learn_items(by_user, item_count, settings)
  start = first_profiles(item_count, settings)
  plain_items = plain.trained_items(
    times,
    List.filled_by(item_count, item => start.numbers(item).map(x => F64(x))),
    settings.sweeps,
    settings.boost,
    settings.regularization,
  )

  for user in 0..user_count {
    var solver = Solver.new(settings.boost), solved = Profiles.zeros(1, settings.rank)
    solver.solve(items, by_user, user, 1, edit solved.row(0))
    profile = solved.numbers(0).map(x => F64(x))
    plain_profile =
      plain.best_profile(plain_items, times[user], settings.boost, settings.regularization)
    for item in 0..item_count {
      score = plain.dot(profile, items.numbers(item).map(x => F64(x)))
      expect score.is_near(plain.dot(plain_profile, plain_items[item]), 1e-4)
    }
  }
}

test "sharing part of the matrix doesn't change the plain version's profiles" {
  fixed: List<plain.Vector> = [[1, 2], [-3, 0.5], [0.25, 4]]
  times: List<List<Int>> = [[0, 0, 0], [1, 0, 0], [3, 1, 70]]
  for at, profile in plain.best_profiles(fixed, times, 4, 2) {
    for p, number in plain.best_profile(fixed, times[at], 4, 2) {
      expect profile[p].is_near(number, 1e-12)
    }
  }
}
