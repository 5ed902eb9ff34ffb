// Checks that no argument makes a call take far longer than it does with the usual ones. Only
// ratios of times are checked, so the machine's speed doesn't matter.

import random
import tastes { Choice, ItemId, Recommender, Settings, Split, UserId }

const item_count = 20_000

data TooSlow { what: Text, ratio: F64 }

fn seconds<T: Owned, E>(work: fn() -> T fails E) -> F64 fails E {
  start = Clock.monotonic()
  _ = work()
  (Clock.monotonic() - start).float_seconds()
}

// The machine may be busy, so the two take turns, and each gets the best of a few tries.
fn check<T: Owned, E>(what: Str, most: F64, usual: fn() -> T fails E, odd: fn() -> T fails E) {
  var usual_time = F64.infinity(), odd_time = F64.infinity()
  for _ in 0..4 {
    usual_time = min(usual_time, seconds(usual))
    odd_time = min(odd_time, seconds(odd))
  }

  check_ratio(what, most, usual_time, odd_time)
}

fn check_ratio(what: Str, most: F64, usual_time: F64, odd_time: F64) {
  ratio = odd_time / usual_time
  Console.print("{what}: {ratio.to_fixed(1)} times as long")
  if ratio > most { fail TooSlow { what, ratio } }
}

fn made_up_history() -> List<Choice> {
  var rng = random.new(1)
  List.filled_by(300_000, at => Choice {
    user: UserId(at / 15),
    item: ItemId((F64(item_count) * rng.float().powi(4)).to_int_clamped()),
  })
}

fn check_settings(history: [Choice], settings: Settings) {
  check(
    "training with {settings}",
    5,
    () => tastes.train(history, Settings { sweeps: settings.sweeps }),
    () => tastes.train(history, settings),
  )

  (usual, odd) = (tastes.train(history), tastes.train(history, settings))
  available = Set.of(history.map(choice => choice.item))
  check(
    "listing with {settings}",
    10,
    () => usual.suggest_for_each(usual.users(), available, 10),
    () => odd.suggest_for_each(odd.users(), available, 10),
  )
}

// One large request should take about as long as sixteen that are a sixteenth of its size.
fn check_growth(history: [Choice]) {
  items = List.filled_by(400_000, item => ItemId(item))
  spread = items.map(item => Choice { user: UserId(Int(item) % 20_000), item })
  model = tastes.train(history + spread, Settings { rank: 8, sweeps: 2 })
  (few, many, all) = (Set.of(items[..3]), Set.of(items[..25_000]), Set.of(items))
  for limit in [3, 4, 1000, 100_000, 1_000_000] {
    check(
      "{limit} reasons from one long history",
      5,
      () => List.filled_by(16, _ => model.suggest_for_newcomer(items[3..25_000], few, 3, limit)),
      () => List.filled_by(1, _ => model.suggest_for_newcomer(items[3..], few, 3, limit)),
    )
  }

  check(
    "one long list",
    5,
    () => List.filled_by(16, _ => model.suggest_for_newcomer(items[..3], many, many.size)),
    () => List.filled_by(1, _ => model.suggest_for_newcomer(items[..3], all, all.size)),
  )
}

// Each loner chose one item that nobody else did, so all of their scores are 0. Their lists should
// be no slower than other people's, even if only the worst sellers are available.
fn check_loners(history: [Choice]) {
  own = List.filled_by(20_000, at => Choice {
    user: UserId(-1 - at),
    item: ItemId(item_count + at),
  })

  model = tastes.train(history + own, Settings { sweeps: 5 })
  (regulars, loners) = (model.users()[..5000], own[..5000].map(choice => choice.user))
  everything = Set.of((history + own).map(choice => choice.item))
  for available in [everything, Set.of(own[19_500..].map(choice => choice.item))] {
    for count in [10, 40] {
      lists = model.suggest_for_each(loners, available, count)
      if lists.any(list => list.any(each => each.score != 0)) { panic("a loner's scores are 0") }

      check(
        "loners' lists of {count} from {available.size} items",
        2,
        () => model.suggest_for_each(regulars, everything, count),
        () => model.suggest_for_each(loners, available, count),
      )
    }
  }
}

// A club's members all chose the same three items, and nothing else. Their profiles are long, so
// every other item has to be scored before it's known to tie at 0.
fn check_club(history: [Choice]) {
  own = List.filled_by(15_000, at => Choice {
    user: UserId(-1 - at / 3),
    item: ItemId(item_count + at % 3),
  })

  model = tastes.train(history + own, Settings { sweeps: 15 })
  (regulars, members) = (model.users()[..5000], Set.of(own.map(choice => choice.user)).keys())
  available = Set.of(List.filled_by(2000, at => ItemId(15_000 + at)))
  for count in [10, 40] {
    lists = model.suggest_for_each(members, available, count)
    if lists.any(list => list.any(each => each.score != 0)) { panic("a member's scores are 0") }

    check(
      "a club's lists of {count}",
      2,
      () => model.suggest_for_each(regulars, available, count),
      () => model.suggest_for_each(members, available, count),
    )
  }
}

// A trial does less than its steps by hand. The ratio that's allowed is for a busy machine.
fn check_tuning(history: [Choice]) {
  available = Set.of(history.map(choice => choice.item))
  candidates = [Settings { rank: 4, sweeps: 2 }, Settings { rank: 8, sweeps: 2 }]
  (_, report) = tastes.train_tuned(history, available, 10, 0, candidates)
  check(
    "training with chosen settings",
    1.5,
    () => {
      split = Split.at_random(history, 0.2, report.split_seed)
      for settings in candidates { _ = tastes.compare(split, available, 10, settings) }
      tastes.train(history, report.settings() else candidates[0])
    },
    () => tastes.train_tuned(history, available, 10, 0, candidates).0,
  )
}

// Returns the time for each user to record and disregard an item, many times over. The call changes
// the model, so each try gets a copy.
fn disregarding_time(model: Recommender, users: [UserId], rounds: Int) -> F64 {
  var best = F64.infinity()
  for _ in 0..4 {
    var own = copy model
    start = Clock.monotonic()
    for round in 0..rounds {
      for user in users {
        own.record(Choice { user, item: ItemId(round) })
        own.disregard(Choice { user, item: ItemId(round) })
      }
    }

    best = min(best, (Clock.monotonic() - start).float_seconds())
  }

  best
}

// Disregarding takes time for the user's own choices, and none for the rest of the shop.
fn check_disregarding(history: [Choice]) {
  own = List.filled_by(400_000, at => Choice { user: UserId(-1 - at % 2), item: ItemId(at) })
  short = List.filled_by(400_000, at => Choice { user: UserId(-3 - at % 32), item: ItemId(at) })
  settings = Settings { rank: 2, sweeps: 1 }
  (small, large) =
    (tastes.train(history[..1500], settings), tastes.train(history + own + short, settings))
  users = small.users()
  check_ratio(
    "disregarding in a large shop",
    3,
    disregarding_time(small, users, 200),
    disregarding_time(large, users, 200),
  )
  check_ratio(
    "disregarding from two long histories",
    5,
    disregarding_time(large, List.filled_by(32, at => UserId(-3 - at)), 20),
    disregarding_time(large, [UserId(-1), UserId(-2)], 20),
  )

  usual = tastes.train(history)
  var changed = copy usual
  for at in 0..history.size by 15 { changed.disregard(history[at]) }
  available = Set.of(history.map(choice => choice.item))
  check(
    "listing when everyone has disregarded a choice",
    3,
    () => usual.suggest_for_each(usual.users(), available, 10),
    () => changed.suggest_for_each(changed.users(), available, 10),
  )
}

fn main() {
  history = made_up_history()

  // Somewhere along here, the profiles shrink through every size that an F32 has.
  for regularization in [100.0, 1e3, 3e3, 1e4, 3e4, 1e5, 1e9] {
    check_settings(history, Settings { regularization })
  }

  check_settings(history, Settings { regularization: 500, boost: 0, sweeps: 20 })
  check_growth(history)
  check_loners(history)
  check_club(history)
  check_tuning(history)
  check_disregarding(history)
}
