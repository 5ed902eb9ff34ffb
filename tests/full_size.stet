// Checks the rules on five million choices, and prints how long each part takes.
// Its optional arguments are the numbers of users and items, and the rank.

import random
import tastes { Choice, ItemId, Rank, Recommender, Settings, Split, Suggestion, UserId }
import ../demo/timing { timed }
import ./helpers { item_table_with_gaps, items_below }
import ./plain

const genre_count = 40
const list_size = 10

// Ordinary histories are held to a tenth of the tolerance that README.md states.
const tolerance = 1e-4

data Broken { rule: Text }

fn check(holds: Bool, rule: Str) {
  if not holds { fail Broken { rule } }
}

// Each user likes two genres, and makes about 50 choices. As in a real shop, a few users and a few
// items account for many of them.
fn made_up_history(user_count: Int, item_count: Int) -> List<Choice> {
  var rng = random.new(1), history = List<Choice>()
  for user in 0..user_count {
    likes = [rng.below(genre_count), rng.below(genre_count)]
    for _ in 0..1 + (30 * rng.normal().exp()).to_int_clamped(0, item_count) {
      genre = if rng.chance(0.8) { likes[rng.below(2)] } else { rng.below(genre_count) }
      place = (F64(item_count / genre_count) * rng.float().powi(3)).to_int_clamped()
      history.push(Choice { user: UserId(user), item: ItemId(place * genre_count + genre) })
    }
  }

  rng.shuffle(edit history)
  history
}

fn check_list(list: [Suggestion], chosen: Set<ItemId>, available: Set<ItemId>) {
  check(list.size == list_size, "every list is full")
  check(Set.of(list.map(each => each.item)).size == list.size, "no list repeats an item")
  for suggestion in list {
    check(available.has(suggestion.item), "only available items are offered")
    check(not chosen.has(suggestion.item), "nobody is offered what they chose")
    check(suggestion.reasons.all(each => chosen.has(each.item)), "reasons are past choices")
  }
}

// Returns the largest difference from the plain version's scores, for a sample of the users.
fn largest_error(
  model: Recommender,
  lists: [List<Suggestion>],
  available: Set<ItemId>,
  item_count: Int,
  settings: Settings,
) -> F64 {
  items = item_table_with_gaps(model, item_count, settings.rank)
  users = model.users()
  var largest = 0.0
  for at in 0..users.size by users.size.ceil_div(200) {
    var times = List.filled(item_count, 0)
    for item in model.history(users[at]) { times[Int(item)] += 1 }
    scores = plain.scores(items, times, settings.boost)
    for each in lists[at] {
      largest = max(largest, (scores[Int(each.item)] - each.score).abs())
    }

    for item in available {
      is_left_out = times[Int(item)] == 0 and not lists[at].any(each => each.item == item)
      is_better = scores[Int(item)] > lists[at][list_size - 1].score + tolerance
      check(not (is_left_out and is_better), "no better item is left out")
    }
  }

  largest
}

fn argument(at: Int, usual: Int) -> Int {
  arguments = Env.args()
  word = arguments.get(at) else return usual
  word.to_int() else fail Broken { rule: "the arguments are numbers" }
}

fn main() {
  (user_count, item_count) = (argument(0, 100_000), argument(1, 20_000))
  settings = Settings {
    rank: Rank.of(argument(2, 32)) else fail Broken { rule: "the rank is in range" },
  }

  history = made_up_history(user_count, item_count)
  available = items_below(item_count).filter(item => Int(item) % 7 != 0)
  Console.print("{history.size} choices, {user_count} users, {item_count} items")

  model = timed("train", () => tastes.train(history, settings))
  users = model.users()
  lists = timed("suggest for everyone", () => model.suggest_for_each(users, available, list_size))
  singles = timed("suggest for 1,000 newcomers, one at a time", () => {
    users.first_items(1000)
      .map(user => model.suggest_for_newcomer(model.history(user), available, list_size))
  })

  check(singles == lists.first_items(1000), "a newcomer gets what a known user would")

  for at, list in lists {
    check_list(list, Set.of(model.history(users[at])), available)
  }

  error = timed(
    "plain scores for 200 users",
    () => largest_error(model, lists, available, item_count, settings),
  )
  Console.print("largest difference from the plain scores: {error}")
  check(error <= tolerance, "scores match the plain version")

  comparison = timed("split and compare", () => {
    tastes.compare(Split.at_random(history, 0.2), available, list_size, settings)
  })

  Console.print("{comparison}")
  check(comparison.personal.hits > 2 * comparison.bestsellers.hits, "it beats the bestsellers")
}
