// Times what README.md says of histories and calls that the demos don't have. Its argument picks
// one, so that speeds.sh can see each one's memory.

import random
import tastes { Choice, ItemId, Settings, UserId }
import ../demo/shop { Shop, list_for_everyone, list_size }
import ../demo/timing { timed }
import ../history/histories { Histories }
import ../history/table { Table }
import ../numeric/quick
import ../numeric/side { Side }
import ../tests/helpers { choice, items_below }
import ../tests/tables { boxed_sets, history_of }

type Part =
  | disregarding
  | even_lists
  | tuning
  | many_candidates
  | spread
  | wide_spread
  | even_spread
  | sets

// Ten million choices among 50,000 equally popular items.
fn even_history(user_count: Int) -> List<Choice> {
  var rng = random.new(1)
  List.filled_by(10_000_000, at => choice(at % user_count, rng.below(50_000)))
}

fn time_tuning(history: [Choice], available: Set<ItemId>, candidates: [Settings]) {
  (model, _) =
    timed("train_tuned", () => tastes.train_tuned(history, available, list_size, 0, candidates))
  Console.print("{model.users().size} users")
}

// The large shop, with each user's choices dealt out among so many users.
fn time_spread_shop(ways: Int, candidates: [Settings]) {
  var shop = Shop.new(300_000), history = shop.made_up_history(), rng = random.new(1)
  for edit made in history { made.user = UserId(Int(made.user) +% rng.below(ways)) }
  time_tuning(history, shop.in_stock(), candidates)
}

// Each user of the large shop disregards their first choice.
fn time_disregarding() {
  var shop = Shop.new(300_000), model = tastes.train(shop.made_up_history()), slowest = 0ms
  (users, in_stock) = (model.users(), shop.in_stock())
  _ = timed("lists before", () => list_for_everyone(model, in_stock))
  timed("{users.size} calls", () => {
    for user in users {
      start = Clock.monotonic()
      model.disregard(Choice { user, item: model.history(user)[0] })
      slowest = max(slowest, Clock.monotonic() - start)
    }
  })

  Console.print("the slowest call: {slowest.ms()} ms")
  _ = timed("lists after", () => list_for_everyone(model, in_stock))
}

fn time_even_lists() {
  model = tastes.train(even_history(300_000))
  in_stock = items_below(50_000).filter(item => Int(item) % 10 != 0)
  _ = timed("lists, nine in ten", () => list_for_everyone(model, in_stock))
}

fn time_sets() {
  (history, settings) = (history_of(boxed_sets(49_000)), Settings { rank: 16 })
  _ = timed("train", () => tastes.train(history, settings))
  _ = timed("in 32 bits alone", () => {
    Table { items, by_user, .. } = Table.of(Histories.of(history))
    by_item = by_user.transposed(items.ids.size)
    quick.learn(Side.of(by_user), Side.of(by_item), settings)
  })
}

fn main() {
  [name] = Env.args() else panic("there's one argument")
  match Part.from_name(name) else panic("the argument names a part") {
    :disregarding => time_disregarding()
    :even_lists => time_even_lists()
    :tuning => time_spread_shop(1, tastes.usual_candidates)
    :many_candidates =>
      time_spread_shop(1, List.filled_by(150, seed => Settings { sweeps: 1, seed }))
    :spread => time_spread_shop(4, tastes.usual_candidates)
    :wide_spread => time_spread_shop(20, tastes.usual_candidates)
    :even_spread =>
      time_tuning(even_history(1_000_000), items_below(50_000), tastes.usual_candidates)
    :sets => time_sets()
  }
}
