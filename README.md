# tastes
A Stet package that suggests what each person might choose next, from a history of who chose what. It learns a short profile for each item and user by alternating least squares, serves newcomers without retraining, and says which past choices led to each suggestion.

Add it to your project with `stet add PATH/TO/tastes shop/tastes`, and then:

```stet
import shop/tastes { Choice, ItemId, Settings, UserId }

fn main() {
  // Users 1 and 2 like items 10 to 12, and users 3 and 4 like items 20 and 21.
  pairs = [(1, 10), (1, 11), (1, 12), (2, 10), (2, 11), (3, 20), (3, 21), (4, 20), (4, 21)]
  history = pairs.map(((user, item)) => Choice { user: UserId(user), item: ItemId(item) })
  model = tastes.train(history, Settings { rank: 2 })

  in_stock = Set.of([ItemId(10), ItemId(12), ItemId(20), ItemId(21)])
  for each in model.suggest(UserId(2), in_stock, 1) {
    Console.print("{each.item}, because of {each.reasons.map(reason => reason.item)}")
  }
}
```
```text
12, because of [10, 11]
```

For a fuller example, run `stet build demo/bookshop.stet -o tmp/bookshop && tmp/bookshop`.

## Calls
Ids are your own numbers. `available` is a `Set<ItemId>` that you pass on each call, so a change in stock needs no retraining.

| Call | What it does |
|-|-|
| `tastes.train(history, settings)` | Returns a model. It fails only if the regularization is far too small for the history. |
| `model.suggest(user, available, count)` | Returns the best items, each with a score and its three main reasons. Pass `reason_count` for more or fewer. |
| `model.suggest_for_each(users, available, count)` | Does that for many users, on all cores. Pass `model.users()` for everyone. |
| `model.suggest_for_newcomer(chosen, available, count)` | Does it for someone who has chosen these items, and has no id. |
| `model.record(choice)` | Adds a choice that was made since training, by an old user or a new one. It counts at once. |
| `model.bestsellers(user, available, count)` | Returns the items that most people chose, apart from the user's own. |
| `model.history(user)`, `user_profile(user)`, `item_profile(item)` | Show what the model holds. A score is the dot product of two profiles. |
| `Split.at_random(history, share)`, `Split.by_time(earlier, later)` | Hold choices back for testing. |
| `tastes.compare(split, available, count, settings)` | Trains on the rest, and says how many held-back choices the suggestions find, and how many the bestsellers do. The result prints as a table. |

Someone with no history gets the bestsellers. An item that nobody had chosen when the model was trained isn't offered until it's trained again.

| Setting | Default | Meaning |
|-|-|-|
| `rank` | 32 | How many numbers a profile has, up to 1,024. Keep it well below the number of items. |
| `sweeps` | 10 | How many times each side is solved for. |
| `boost` | 4 | How much more a choice counts than the lack of one, from 0 to 100. |
| `regularization` | 2 | How strongly profiles are pulled toward zero. |
| `seed` | 0 | Picks the first profiles. |

The best settings depend on your data, so try a few with `compare`.

## What's proved
- No list from `model.bestsellers` has an unavailable item, an item in the person's history, or the same item twice.
- A choice that's given to `record` is added to its user's history, and nobody else's history changes.
- A split's training part has no held-back pair of a user and an item, even as a repeat. Adding a held-back choice anywhere in a history leaves the training part as it was.
- `compare` makes one model, and trains it on the training part alone.

## What's only tested
- **No list of suggestions has an unavailable item, an item that the person has chosen, or the same item twice.** That's a `tested claim`, and test/full_size.sh also checks every list of the benchmark.
- **Every choice that's given to `train` is in its user's history,** which is what the lists are held to. That's a `tested claim` too.
- **Scores and the reasons' contributions are within 0.001 of a plain version's,** which works from the same item profiles in 64 bits (tests/plain.stet). A score is usually between 0 and 1. The largest difference that was seen is under 0.000001 on the benchmark, and under 0.0002 on histories that were made to be hard.
- On a small history, a whole training run gives the scores of the textbook method, to within 0.0001.
- Lists are full while items are left, have the best items, and are in order. The reasons are the past choices that added most.
- The bestsellers' order, and the figures in a comparison, which match those worked out from `suggest` and `bestsellers`.

Indexes and sums in the vector code are checked at run time where they aren't proved.

## Speed
`stet build demo/large_shop.stet -o tmp/shop && tmp/shop` makes up 10 million choices by 300,000 users among 50,000 items. With the default settings, lists of ten and three reasons each, on a shared Xeon with AVX-512:

| | Four cores | One core |
|-|-:|-:|
| Training | 1.3 s | 4.5 s |
| Everyone's suggestions, with nine items in ten available | 0.4 s | 1.5 s |
| The same, with 500 items available | 0.3 s | 1.2 s |
| Splitting and comparing | 1.4 s | 5.1 s |
| One request | 0.011 ms | 0.011 ms |

It takes 610 MB at most, of which the caller's own history and split are about half. With only AVX2, training and listing take about twice as long. Lists are slower where the items are about equally popular, since fewer can be ruled out without a score. Time an optimized build, since a development build is dozens of times slower.

history/ groups and counts the choices, numeric/ has the training and the vector code, serving/ picks and explains the suggestions, and testing/ has the splits and the comparison.
