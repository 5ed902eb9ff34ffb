// Checks whole runs on histories in which many profiles are nearly alike, as where items are chosen
// in whole sets, or most people chose most items. Those magnify rounding errors most.

import tastes { ItemId, Recommender, Settings, UserId }
import ./whole_run { OutOfTolerance, check, tolerance }

// `times[user][item]` says how often a pair was chosen.
type Times = List<List<Int>>

data WrongList { user: Int, items: List<Int> }

fn table(user_count: Int, item_count: Int, is_chosen: fn(Int, Int) -> Bool) -> Times {
  List.filled_by(user_count, user => {
    List.filled_by(item_count, item => if is_chosen(user, item) { 1 } else { 0 })
  })
}

// Each user chose one or two whole sets.
fn boxed_sets(user_count: Int, set_count: Int = 7, set_size: Int = 10) -> Times {
  table(user_count, set_count * set_size, (user, item) => {
    item / set_size == user % set_count or item / set_size == user / set_count % set_count
  })
}

// Each user chose all but about `k` of a hundred items.
fn nearly_all(user_count: Int, k: Int) -> Times {
  table(user_count, 100, (u, i) => (u * u + 7 * i * i + u * i + 3 * i) % 101 >= k)
}

fn items_from(first: Int, end: Int) -> List<ItemId> {
  List.filled_by(end - first, at => ItemId(first + at))
}

fn check_scores(model: Recommender, user: Int, scores: [(Int, F64)]) {
  for (item, score) in scores {
    [offered] = model.suggest(UserId(user), Set.of([ItemId(item)]), 1) else panic("it's unchosen")
    difference = (offered.score - score).abs()
    if not (difference <= tolerance) { fail OutOfTolerance { user, item, difference } }
  }
}

fn check_best_set(model: Recommender, user: Int, first: Int) {
  items = model.suggest(UserId(user), Set.of(items_from(0, 70)), 10).map(each => Int(each.item))
  if items.sorted() != List.filled_by(10, at => first + at) { fail WrongList { user, items } }
}

// The figures are the textbook method's, to five places.
fn check_known_runs() {
  var model = check(boxed_sets(4900), Settings { rank: 8, boost: 100, regularization: 0.1 })
  check_scores(model, 10, [
    (20, 0.06689),
    (60, 0.02583),
    (40, 0.02432),
    (0, -0.12506),
    (50, -0.15166),
  ])
  check_scores(model, 17, [(50, -0.18092)])
  check_best_set(model, 10, 20)

  model = check(boxed_sets(4900), Settings { rank: 8, boost: 40, regularization: 0.1 })
  check_scores(model, 21, [(20, 0.03727), (50, -0.03009)])
  check_best_set(model, 21, 20)

  check_scores(check(boxed_sets(49_000), Settings { rank: 16, boost: 40 }), 17, [(60, -0.17176)])
  check_scores(check(nearly_all(500, 5), Settings { rank: 16, boost: 40 }), 66, [(30, 0.38258)])
  check_scores(check(nearly_all(4000, 1), Settings {}), 15, [(25, 0.32497)])

  model = check(boxed_sets(4900), Settings {})
  check_scores(model, 10, [
    (50, 0.00369),
    (40, 0.00333),
    (0, 0.00311),
    (60, -0.00309),
    (20, -0.00422),
  ])
}

fn main() { check_known_runs() }
