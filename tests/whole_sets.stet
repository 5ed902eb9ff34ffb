// Checks whole runs on histories in which many profiles are nearly alike, as where items are chosen
// in whole sets, or most people chose most items. Those magnify rounding errors most. With any
// argument, it only prints some models.

import random
import tastes { ItemId, Recommender, Settings, UserId }
import ./helpers { ids, items_below }
import ./run_check { OutOfTolerance, check, rounding_drift, tolerance }
import ./tables { Times, boxed_sets, history_of, made_up_times, table, transposed, without_unseen }

data WrongList { user: Int, items: List<Int> }
data DependsOnOrder { item: ItemId }

// Each user chose all but about `k` of a hundred items.
fn nearly_all(user_count: Int, k: Int) -> Times {
  table(user_count, 100, (u, i) => (u * u + 7 * i * i + u * i + 3 * i) % 101 >= k)
}

fn check_scores(model: Recommender, user: Int, scores: [(Int, F64)]) {
  for (item, score) in scores {
    [offered] = model.suggest(UserId(user), Set.of([ItemId(item)]), 1) else panic("it's unchosen")
    difference = (offered.score - score).abs()
    if not (difference <= tolerance) { fail OutOfTolerance { user, item, difference } }
  }
}

fn check_best_set(model: Recommender, user: Int, first: Int) {
  items = ids(model.suggest(UserId(user), items_below(70), 10))
  if items.sorted() != List.filled_by(10, at => first + at) { fail WrongList { user, items } }
}

// The figures are the textbook method's, to five places.
fn check_known_runs() {
  var model = check(boxed_sets(4900), Settings { rank: 8, boost: 100, regularization: 0.1 })
  check_scores(model, 10, [
    (20, 0.06689),
    (60, 0.02583),
    (40, 0.02432),
    (0, -0.12506),
    (50, -0.15166),
  ])
  check_scores(model, 17, [(50, -0.18092)])
  check_best_set(model, 10, 20)

  model = check(boxed_sets(4900), Settings { rank: 8, boost: 40, regularization: 0.1 })
  check_scores(model, 21, [(20, 0.03727), (50, -0.03009)])
  check_best_set(model, 21, 20)

  check_scores(check(boxed_sets(49_000), Settings { rank: 16, boost: 40 }), 17, [(60, -0.17176)])
  check_scores(check(nearly_all(500, 5), Settings { rank: 16, boost: 40 }), 66, [(30, 0.38258)])
  check_scores(check(nearly_all(4000, 1), Settings {}), 15, [(25, 0.32497)])

  model = check(boxed_sets(4900), Settings {})
  check_scores(model, 10, [
    (50, 0.00369),
    (40, 0.00333),
    (0, 0.00311),
    (60, -0.00309),
    (20, -0.00422),
  ])
}

// Each user chose a few sets at random. They may have chosen one twice, or strayed by an item.
fn drawn_sets(edit rng: random.Rng, user_count: Int) -> Times {
  (set_count, set_size) = (rng.between(3, 16), [2, 5, 10][rng.below(3)])
  (most, straying) = (rng.between(1, 5), [0.0, 0, 0.001, 0.01][rng.below(4)])
  most_repeats = rng.between(1, 2)
  List.filled_by(user_count, _ => {
    var sets = List.filled(set_count, 0)
    for _ in 0..rng.between(1, most) { sets[rng.below(set_count)] += 1 }
    List.filled_by(set_count * set_size, item => {
      if rng.chance(straying) { rng.below(2) } else { min(most_repeats, sets[item / set_size]) }
    })
  })
}

type Kind = boxed | drawn_sets | nearly_all | dense | ring | mixed

// What a run is drawn from.
data Draws { kinds: List<Kind>, ranks: List<Int>, sweeps: List<Int> }

const any_runs = Draws {
  kinds: [:boxed, :drawn_sets, :drawn_sets, :nearly_all, :dense, :ring, :mixed],
  ranks: [2, 4, 8, 8, 12, 16, 20, 32],
  sweeps: [1, 3, 10, 10, 10, 20],
}

// More sets compete than there are numbers in a profile, and they take many sweeps to settle.
const close_runs = Draws {
  kinds: [
    :boxed,
    :drawn_sets,
    :drawn_sets,
    :drawn_sets,
    :drawn_sets,
    :drawn_sets,
    :dense,
    :ring,
    :mixed,
    :mixed,
  ],
  ranks: [2, 2, 2, 3, 3, 4, 4, 5, 6, 8],
  sweeps: [10, 10, 14, 20, 30, 50],
}

fn drawn_times(edit rng: random.Rng, kinds: [Kind]) -> Times {
  (user_count, item_count) = ([100, 300, 1000][rng.below(3)], [40, 100][rng.below(2)])
  match kinds[rng.below(kinds.size)] {
    :boxed => boxed_sets(user_count, rng.between(3, 12), rng.between(2, 12))
    :drawn_sets => drawn_sets(edit rng, user_count)
    :nearly_all => nearly_all(user_count, [1, 2, 5, 10, 30][rng.below(5)])
    :dense => {
      share = [0.5, 0.8, 0.9, 0.97, 0.99][rng.below(5)]
      table(user_count, item_count, (_, _) => rng.chance(share))
    }

    // Tastes overlap, around a ring.
    :ring => {
      span = rng.between(3, item_count - 3)
      table(user_count, item_count, (user, item) => (user + item) % item_count < span)
    }

    // An ordinary shop also sells sets, to some of its users.
    :mixed => {
      (sets, share) = (drawn_sets(edit rng, user_count), [0.05, 0.3, 1][rng.below(3)])
      var times = made_up_times(user_count, item_count)
      for user, edit row in times {
        row.extend(if rng.chance(share) { sets[user] } else { sets[user].map(_ => 0) })
      }

      times
    }
  }
}

// README.md makes two exceptions: a rank above the number of items, which isn't drawn, and a run in
// which the textbook method itself magnifies rounding.
fn check_drawn_run(draws: Draws, seed: Int) {
  var rng = random.new(seed)
  drawn = without_unseen(drawn_times(edit rng, draws.kinds))

  // In one history in six, the users and the items change places.
  times = if rng.below(6) == 0 { transposed(drawn) } else { drawn }
  settings = Settings {
    rank: min(times[0].size, draws.ranks[rng.below(draws.ranks.size)]),
    sweeps: draws.sweeps[rng.below(draws.sweeps.size)],
    boost: [F32(0), 4, 10, 20, 40, 40, 100, 100][rng.below(8)],
    regularization: [0.001, 0.01, 0.1, 0.5, 2, 2, 10, 50][rng.below(8)],
    seed,
  }

  _ = check(times, settings) catch OutOfTolerance(miss) {
    drift = rounding_drift(times, settings)
    Console.print("draw {seed}, {settings}: {miss}, with a drift of {drift}")
    if not (drift > 0.00001) { fail miss }
    return
  }
}

// Prints the items' profiles, so that the script can compare them on different numbers of cores.
// Both sides are large enough to be cut into parts.
fn print_models() {
  settings = Settings { rank: 20, sweeps: 3, boost: 40, regularization: 0.1 }
  for times in [boxed_sets(4900), nearly_all(3000, 5), transposed(boxed_sets(4900))] {
    history = history_of(times)
    (model, reversed) =
      (tastes.train(history, settings), tastes.train(history.reversed(), settings))
    for item in items_below(times[0].size) {
      profile = model.item_profile(item) else panic("every item was chosen")
      if reversed.item_profile(item) != profile { fail DependsOnOrder { item } }
      Console.print("{profile}")
    }
  }
}

fn main() {
  if Env.args().size > 0 { return print_models() }

  check_known_runs()
  for seed in 0..300 { check_drawn_run(any_runs, seed) }
  for seed in 0..100 { check_drawn_run(close_runs, seed) }

  // A search of thousands found these, in which errors build up slowly.
  for seed in [101_083, 102_456, 107_635, 108_182, 409_911, 420_829] {
    check_drawn_run(close_runs, seed)
  }
}
